// Generated data, and patterns that nest the real matchers in one another to check it.
import matchers {
  Outcome, absent, all_of, any_of, at_least, contains, element, ends_with, entry, equals,
  every_element, every_entry, field, has_matching, has_size, in_any_order, in_case, in_order,
  includes, includes_in_order, includes_run, lined_up, negate, none_of, present, some_element,
  some_entry, starts_with,
}
import random { Rng }

pub type Value =
  | number(Int)
  | text(Text)
  | list(List<Value>)
  | map(Map<Text, Value>)
  | record(Record)
  | optional(Value?)

pub data Record { left: Value, right: Value }

pub type Pattern =
  | denied(Pattern)
  | all(List<Pattern>)
  | any(List<Pattern>)
  | neither(List<Pattern>)
  | named(Pattern)
  | number(NumberPattern)
  | text(TextPattern)
  | list(ListPattern)
  | map(MapPattern)
  | record(Side, Pattern)
  | present(Pattern)
  | absent

pub type NumberPattern = equal(Int) | at_least(Int)
pub type TextPattern = contains(Text) | starts_with(Text) | ends_with(Text)
pub type Side = left | right
pub type MapPattern = entry(Text, Pattern) | every_entry(Pattern) | some_entry(Pattern)

pub type ListPattern =
  | size(Int)
  | element(Size, Pattern)
  | every_element(Pattern)
  | some_element(Pattern)
  | matching(Int, Int, Pattern)
  | in_order(List<Pattern>)
  | in_any_order(List<Pattern>)
  | includes(List<Pattern>)
  | lined_up(List<Pattern>)
  | includes_in_order(List<Pattern>)
  | includes_run(List<Pattern>)

// Tells values apart well enough to notice if the wrong one is shown.
pub fn sketch(value: Value) -> Text {
  match value {
    :number(n) => "#{n}"
    :text(text) => "'{text}'"
    :list(items) => "[{items.map(sketch).join(" ")}]"
    :map(entries) => "<{entries.map((key, inner) => "{key}={sketch(inner)}").join(" ")}>"
    :record(record) => "({sketch(record.left)} {sketch(record.right)})"
    :optional(optional) => if optional is some(inner) { "{sketch(inner)}?" } else { "nothing" }
  }
}

pub fn run(value: Value, pattern: Pattern) -> Outcome {
  match pattern {
    :denied(inner) => negate(run(value, inner))
    :all(parts) => all_of(parts.map(part => run(value, part)))
    :any(parts) => any_of(parts.map(part => run(value, part)))
    :neither(parts) => none_of(parts.map(part => run(value, part)))
    :named(inner) => run(value, inner).described_as("be fine")
    :number(inner) => in_case(value, "number", as_number, n => run_number(n, inner), sketch)
    :text(inner) => in_case(value, "text", as_text, text => run_text(text, inner), sketch)
    :list(inner) => in_case(value, "list", as_list, items => run_list(items, inner), sketch)
    :map(inner) => in_case(value, "map", as_map, entries => run_map(entries, inner), sketch)
    :record(side, inner) =>
      in_case(value, "record", as_record, record => run_record(record, side, inner), sketch)
    :present(inner) =>
      in_case(value, "optional", as_optional, slot => run_present(slot, inner), sketch)
    :absent => in_case(value, "optional", as_optional, slot => absent(slot.held, sketch), sketch)
  }
}

fn run_number(n: Int, pattern: NumberPattern) -> Outcome {
  match pattern {
    :equal(other) => equals(n, other)
    :at_least(bound) => at_least(n, bound)
  }
}

fn run_text(text: Str, pattern: TextPattern) -> Outcome {
  match pattern {
    :contains(part) => contains(text, part)
    :starts_with(prefix) => starts_with(text, prefix)
    :ends_with(suffix) => ends_with(text, suffix)
  }
}

fn run_list(items: [Value], pattern: ListPattern) -> Outcome {
  match pattern {
    :size(size) => has_size(items, size)
    :element(index, inner) => element(items, index, item => run(item, inner))
    :every_element(inner) => every_element(items, item => run(item, inner))
    :some_element(inner) => some_element(items, item => run(item, inner))
    :matching(least, most, inner) => has_matching(items, least, most, item => run(item, inner))
    :in_order(patterns) => in_order(items, patterns, run, sketch, _ => "it")
    :in_any_order(patterns) => in_any_order(items, patterns, run, sketch, _ => "it")
    :includes(patterns) => includes(items, patterns, run, _ => "it")
    :lined_up(patterns) => lined_up(items, patterns, run, sketch, _ => "it")
    :includes_in_order(patterns) => includes_in_order(items, patterns, run, _ => "it")
    :includes_run(patterns) => includes_run(items, patterns, run, _ => "it")
  }
}

fn run_map(entries: Map<Text, Value>, pattern: MapPattern) -> Outcome {
  match pattern {
    :entry(key, inner) => entry(entries, key, value => run(value, inner))
    :every_entry(inner) => every_entry(entries, (_, value) => run(value, inner))
    :some_entry(inner) => some_entry(entries, (_, value) => run(value, inner))
  }
}

fn run_record(record: Record, side: Side, pattern: Pattern) -> Outcome {
  match side {
    :left => field(record, "left", left_of, value => run(value, pattern))
    :right => field(record, "right", right_of, value => run(value, pattern))
  }
}

fn run_present(slot: Slot, pattern: Pattern) -> Outcome {
  present(slot.held, value => run(value, pattern))
}

// An accessor returns none for another case, so an optional that the case holds is wrapped.
data Slot { held: Value? }

fn left_of(record: Record) -> read Value { record.left }
fn right_of(record: Record) -> read Value { record.right }

fn as_number(value: Value) -> Int? {
  if value is :number(n) { n } else { none }
}

fn as_text(value: Value) -> Str? {
  if value is :text(text) { text } else { none }
}

fn as_list(value: Value) -> [Value]? {
  if value is :list(items) { items } else { none }
}

fn as_map(value: Value) -> read Map<Text, Value>? {
  if value is :map(map) { map } else { none }
}

fn as_record(value: Value) -> read Record? {
  if value is :record(record) { record } else { none }
}

fn as_optional(value: Value) -> Slot? {
  if value is :optional(held) { Slot { held } } else { none }
}

// There are few numbers, letters and keys, so that about half of the checks pass.
pub fn random_value(edit rng: Rng, depth: Int) -> Value {
  match rng.below(if depth == 0 { 2 } else { 8 }) {
    0 => :number(rng.below(3))
    1 => :text(random_text(edit rng, 4))
    2..=4 => :list(List.filled_by(rng.below(4), _ => random_value(edit rng, depth - 1)))
    5 => {
      var entries = Map<Text, Value>()
      for _ in 0..rng.below(4) {
        entries.put(random_text(edit rng, 1), random_value(edit rng, depth - 1))
      }

      :map(entries)
    }
    6 => :record(Record {
      left: random_value(edit rng, depth - 1),
      right: random_value(edit rng, depth - 1),
    })
    else => if rng.chance(0.3) {
      :optional(none)
    } else {
      :optional(random_value(edit rng, depth - 1))
    }
  }
}

fn random_text(edit rng: Rng, longest: Int) -> Text {
  var text = ""
  for _ in 0..rng.below(longest + 1) {
    text.add(if rng.chance(0.5) { "a" } else { "b" })
  }

  text
}

// The pattern mostly has the value's shape, since otherwise it would fail at the first case.
pub fn random_pattern(edit rng: Rng, value: Value, depth: Int) -> Pattern {
  if depth == 0 {
    return if rng.chance(0.8) { :all([]) } else { :any([]) }
  }

  below = depth - 1
  match rng.below(16) {
    0..=2 => :denied(random_pattern(edit rng, value, below))
    3 => :all(List.filled_by(rng.below(3), _ => random_pattern(edit rng, value, below)))
    4 => :any(List.filled_by(rng.below(3), _ => random_pattern(edit rng, value, below)))
    5 => :neither(List.filled_by(rng.below(3), _ => random_pattern(edit rng, value, below)))
    6 => :named(random_pattern(edit rng, value, below))
    7 => shaped_pattern(edit rng, random_value(edit rng, 1), below)
    else => shaped_pattern(edit rng, value, below)
  }
}

fn shaped_pattern(edit rng: Rng, value: Value, depth: Int) -> Pattern {
  match value {
    :number(_) =>
      :number(if rng.chance(0.5) { :equal(rng.below(3)) } else { :at_least(rng.below(3)) })
    :text(_) => :text(match rng.below(3) {
      0 => :contains(random_text(edit rng, 2))
      1 => :starts_with(random_text(edit rng, 2))
      else => :ends_with(random_text(edit rng, 2))
    })
    :list(items) => :list(list_pattern(edit rng, items, depth))
    :map(entries) => {
      inner = pattern_for_one(edit rng, entries.values(), depth)
      :map(match rng.below(3) {
        0 => :entry(random_text(edit rng, 1), inner)
        1 => :every_entry(inner)
        else => :some_entry(inner)
      })
    }
    :record(record) => if rng.chance(0.5) {
      :record(:left, random_pattern(edit rng, record.left, depth))
    } else {
      :record(:right, random_pattern(edit rng, record.right, depth))
    }
    :optional(held) => if rng.chance(0.3) {
      :absent
    } else {
      :present(random_pattern(edit rng, held else :number(0), depth))
    }
  }
}

fn list_pattern(edit rng: Rng, items: [Value], depth: Int) -> ListPattern {
  match rng.below(13) {
    0 => :size(rng.below(4))
    1 => :element(rng.below(3), pattern_for_one(edit rng, items, depth))
    2 => :every_element(pattern_for_one(edit rng, items, depth))
    3 => :some_element(pattern_for_one(edit rng, items, depth))
    4 => :in_order(patterns_for_most(edit rng, items, depth))
    5 => :includes(patterns_for_most(edit rng, rng.sample(items, items.size), depth))
    6 => :lined_up(patterns_for_most(edit rng, items.filter(_ => rng.chance(0.8)), depth))
    7 => :includes_in_order(patterns_for_most(edit rng, items.filter(_ => rng.chance(0.7)), depth))
    8 => :includes_run(patterns_for_most(edit rng, items.last_items(1 + rng.below(2)), depth))
    9 | 10 => :matching(rng.below(3), rng.below(3), pattern_for_one(edit rng, items, depth))
    else => :in_any_order(patterns_for_most(edit rng, rng.sample(items, items.size), depth))
  }
}

fn pattern_for_one(edit rng: Rng, values: [Value], depth: Int) -> Pattern {
  value = rng.choice(values) else :number(0)
  random_pattern(edit rng, value, depth)
}

// There's a pattern for each value, though sometimes one too few or too many.
fn patterns_for_most(edit rng: Rng, values: [Value], depth: Int) -> List<Pattern> {
  var patterns = values.map(value => random_pattern(edit rng, value, depth))
  if rng.chance(0.2) { _ = patterns.pop() }
  if rng.chance(0.2) { patterns.push(pattern_for_one(edit rng, values, depth)) }
  patterns
}
