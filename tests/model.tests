// A plain model of what a pattern's failures should be, worked out from SPEC.md and NOTES.md. It
// calls no matcher and builds no tree.
import matchers { Expectation, Failure, Position, Step }
import ./patterns { ListPattern, MapPattern, NumberPattern, Pattern, TextPattern, Value, sketch }

// `reasons` explains the verdict, whichever it is: they're the failures of the pattern if it's
// false, and of its denial if it's true. They aren't exact if a list can be paired in several ways,
// since the spec lets a matcher name any of them.
pub data Ruling { is_true: Bool, reasons: List<Failure>, is_exact: Bool = true }

fn fact(is_true: Bool, phrase: Str, found: Str) -> Ruling {
  expected = Expectation { phrase, is_negated: is_true }
  Ruling { is_true, reasons: [Failure { path: [], expected, found }] }
}

// The parts that agree with the verdict are the reasons for it.
fn combined(is_true: Bool, parts: [Ruling]) -> Ruling {
  Ruling {
    is_true,
    reasons: parts.filter(part => part.is_true == is_true).flat_map(part => part.reasons),
    is_exact: parts.all(part => part.is_exact),
  }
}

fn all(parts: [Ruling]) -> Ruling { combined(parts.all(part => part.is_true), parts) }
fn any(parts: [Ruling]) -> Ruling { combined(parts.any(part => part.is_true), parts) }
fn denied(ruling: Ruling) -> Ruling { Ruling { ..ruling, is_true: not ruling.is_true } }

fn under(step: Step, ruling: Ruling) -> Ruling {
  Ruling {
    ..ruling,
    reasons: ruling.reasons.map(reason => Failure { ..reason, path: [step] + reason.path }),
  }
}

pub fn judge(value: Value, pattern: Pattern) -> Ruling {
  match pattern {
    :all([]) | :neither([]) => fact(true, "be anything", "a value")
    :any([]) => fact(false, "match an alternative", "no alternatives")
    :all(parts) => all(parts.map(part => judge(value, part)))
    :any(parts) => any(parts.map(part => judge(value, part)))
    :neither(parts) => denied(any(parts.map(part => judge(value, part))))
    :denied(inner) => denied(judge(value, inner))
    :named(inner) => judge(value, inner)
    :number(inner) => {
      :number(n) = value else return wrong_case(value, "number")
      under(:case("number"), judge_number(n, inner))
    }
    :text(inner) => {
      :text(text) = value else return wrong_case(value, "text")
      under(:case("text"), judge_text(text, inner))
    }
    :list(inner) => {
      :list(items) = value else return wrong_case(value, "list")
      under(:case("list"), judge_list(items, inner))
    }
    :map(inner) => {
      :map(map) = value else return wrong_case(value, "map")
      under(:case("map"), judge_map(map, inner))
    }
    :record(side, inner) => {
      :record(record) = value else return wrong_case(value, "record")
      part = if side == :left { record.left } else { record.right }
      under(:case("record"), under(:field(side.name), judge(part, inner)))
    }
    :present(inner) => {
      :optional(held) = value else return wrong_case(value, "optional")
      under(:case("optional"), judge_held(held, inner))
    }
    :absent => {
      :optional(held) = value else return wrong_case(value, "optional")
      under(:case("optional"), fact(held is none, "be absent", held.map(sketch) else "none"))
    }
  }
}

fn wrong_case(value: Value, name: Str) -> Ruling {
  fact(false, "be the case {name}", sketch(value))
}

fn judge_number(n: Int, pattern: NumberPattern) -> Ruling {
  match pattern {
    :equal(other) => fact(n == other, "equal {other}", "{n}")
    :at_least(bound) => fact(n >= bound, "be at least {bound}", "{n}")
  }
}

fn judge_held(held: read Value?, pattern: Pattern) -> Ruling {
  value = held else return fact(false, "be present", "none")
  if asks_nothing(pattern) { fact(true, "be present", "a value") } else { judge(value, pattern) }
}

fn asks_nothing(pattern: Pattern, is_denied: Bool = false) -> Bool {
  match pattern {
    :all([]) | :neither([]) => not is_denied
    :denied(inner) => asks_nothing(inner, not is_denied)
    else => false
  }
}

// The texts are short, and each is one line of ASCII.
fn judge_text(text: Str, pattern: TextPattern) -> Ruling {
  found = "\"{text}\""
  match pattern {
    :contains(part) => {
      first = List.filled_by(text.size + 1, i => shared(text.bytes[i..], part)).find(part.size)
      ruling = fact(first is not none, "contain \"{part}\"", found)
      if first is some(offset) { at_offset(offset, ruling) } else { ruling }
    }
    :starts_with(prefix) => {
      count = shared(text, prefix)
      is_true = count == prefix.size
      at_offset(if is_true { 0 } else { count }, fact(is_true, "start with \"{prefix}\"", found))
    }
    :ends_with(suffix) => {
      count = shared(text.bytes.reversed(), suffix.bytes.reversed())
      is_true = count == suffix.size
      offset = if is_true { text.size - count } else { max(text.size - count - 1, 0) }
      at_offset(offset, fact(is_true, "end with \"{suffix}\"", found))
    }
  }
}

fn shared(a: [u8], b: [u8]) -> Int {
  var count = 0
  while count < a.size and count < b.size and a[count] == b[count] { count += 1 }
  count
}

fn at_offset(offset: Size, ruling: Ruling) -> Ruling {
  under(:position(Position { offset, line: 1, column: offset + 1 }), ruling)
}

fn judge_map(map: Map<Text, Value>, pattern: MapPattern) -> Ruling {
  match pattern {
    :entry(key, inner) => under(:key("\"{key}\""), judge_held(map.get(key), inner))
    :every_entry(inner) => of_every(judge_entries(map, inner))
    :some_entry(inner) => of_some(judge_entries(map, inner))
  }
}

fn judge_entries(map: Map<Text, Value>, pattern: Pattern) -> List<Ruling> {
  map.map((key, value) => under(:key("\"{key}\""), judge(value, pattern)))
}

fn judge_elements(items: [Value], pattern: Pattern) -> List<Ruling> {
  List.filled_by(items.size, i => under(:index(i), judge(items[i], pattern)))
}

fn of_every(parts: [Ruling]) -> Ruling {
  if parts.is_empty() {
    fact(true, "have only matching elements", "no elements")
  } else {
    all(parts)
  }
}

fn of_some(parts: [Ruling]) -> Ruling {
  if parts.is_empty() { fact(false, "have a matching element", "no elements") } else { any(parts) }
}

fn elements(count: Int) -> Text {
  if count == 1 { "1 element" } else { "{count} elements" }
}

fn judge_size(items: [Value], size: Int) -> Ruling {
  fact(items.size == size, "have {elements(size)}", elements(items.size))
}

fn judge_list(items: [Value], pattern: ListPattern) -> Ruling {
  match pattern {
    :size(size) => judge_size(items, size)
    :element(index, inner) => under(:index(index), judge_held(items.get(index), inner))
    :every_element(inner) => of_every(judge_elements(items, inner))
    :some_element(inner) => of_some(judge_elements(items, inner))
    :matching(least, most, inner) => judge_count(judge_elements(items, inner), least, most)
    :in_order(patterns) => judge_in_order(items, patterns)
    :in_any_order(patterns) => judge_pairing(items, patterns, allows_others: false)
    :includes(patterns) => judge_pairing(items, patterns, allows_others: true)
    :lined_up(patterns) => judge_lined_up(items, patterns)
    :includes_in_order([]) | :includes_run([]) =>
      fact(true, "have at least 0 elements", elements(items.size))
    :includes_in_order(patterns) => judge_with_gaps(items, patterns)
    :includes_run(patterns) => judge_run(items, patterns)
  }
}

fn judge_count(rulings: [Ruling], least: Int, most: Int) -> Ruling {
  count = rulings.count(ruling => ruling.is_true)
  is_true = least <= count and count <= most
  named = if count < least { combined(false, rulings) } else { combined(true, rulings) }
  if not named.reasons.is_empty() { return Ruling { ..named, is_true } }

  wanted = if least == most {
    "exactly {matching_elements(least)}"
  } else {
    "between {least} and {most} matching elements"
  }

  fact(is_true, "have {wanted}", matching_elements(count))
}

fn matching_elements(count: Int) -> Text {
  if count == 1 { "1 matching element" } else { "{count} matching elements" }
}

fn judge_in_order(items: [Value], patterns: [Pattern]) -> Ruling {
  var parts: List<Ruling> = [judge_size(items, patterns.size)]
  for i, item in items {
    ruling = if patterns.get(i) is some(pattern) { judge(item, pattern) } else { stray(item) }
    parts.push(under(:index(i), ruling))
  }

  for i in items.size..patterns.size {
    parts.push(under(:index(i), fact(false, "match it", "no element")))
  }

  all(parts)
}

fn stray(item: Value) -> Ruling { fact(false, "be absent", sketch(item)) }

// The lists are too short to reach the limit of 100 differences.
fn judge_lined_up(items: [Value], patterns: [Pattern]) -> Ruling {
  rulings = patterns.map(pattern => judge_elements(items, pattern))
  ways = line_ups(items, rulings, 0)
    .sorted_by(way => (way.count(step => not step.is_true), all(way).reasons.size))
  chosen_among(rulings, all([judge_size(items, patterns.size)] + ways[0]))
}

// Every way to line the items from `index` on up with the rows, in the order that breaks a tie.
fn line_ups(items: [Value], rulings: [List<Ruling>], index: Size) -> List<List<Ruling>> {
  (has_item, has_row) = (index < items.size, not rulings.is_empty())
  if not has_item and not has_row { return [[]] }

  var ways = List<List<Ruling>>()
  if has_item and has_row {
    ways.append(line_ups(items, rulings[1..], index + 1).map(rest => [rulings[0][index]] + rest))
  }

  if has_item {
    extra = under(:index(index), stray(items[index]))
    ways.append(line_ups(items, rulings, index + 1).map(rest => [extra] + rest))
  }

  if has_row {
    place = if has_item { "before index {index}" } else { "at the end" }
    missing = fact(false, "have an element that matches it {place}", "none")
    ways.append(line_ups(items, rulings[1..], index).map(rest => [missing] + rest))
  }

  ways
}

// A choice by the number of failures is only exact if all those that were counted are.
fn chosen_among(rulings: [List<Ruling>], chosen: Ruling) -> Ruling {
  Ruling { ..chosen, is_exact: rulings.all(row => all(row).is_exact) }
}

fn judge_with_gaps(items: [Value], patterns: [Pattern]) -> Ruling {
  var taken = List<Ruling>(), next = 0
  for pattern in patterns {
    rulings = judge_elements(items, pattern)
    gap = rulings[next..].find_where(ruling => ruling.is_true) else {
      place = if next > 0 { " after index {next - 1}" } else { "" }
      return fact(false, "have an element that matches it{place}", "none")
    }

    taken.push(rulings[next + gap])
    next += gap + 1
  }

  all(taken)
}

fn judge_run(items: [Value], patterns: [Pattern]) -> Ruling {
  rulings = patterns.map(pattern => judge_elements(items, pattern))
  var runs = List<List<Ruling>>()
  for start in 0..=items.size - patterns.size {
    runs.push(List.filled_by(patterns.size, row => rulings[row][start + row]))
  }

  if not runs.any(run => any(run).is_true) {
    return fact(false, "have a run that matches [{patterns.map(_ => "it").join(", ")}]", "none")
  }

  runs.sort_by(
    run => (
      run.count(pair => not pair.is_true),
      if all(run).is_true { 0 } else { all(run).reasons.size },
    )
  )
  chosen_among(rulings, all(runs[0]))
}

// Every way to give some of the rows a column of their own that's true.
fn pairings(rulings: [List<Ruling>]) -> List<List<Int?>> {
  var ways: List<List<Int?>> = [[]]
  for row in rulings {
    var longer = List<List<Int?>>()
    for way in ways {
      longer.push(way + [none])
      for i, ruling in row {
        if ruling.is_true and not way.has(i) { longer.push(way + [some(i)]) }
      }
    }

    ways = longer
  }

  ways
}

fn judge_pairing(items: [Value], patterns: [Pattern], allows_others: Bool) -> Ruling {
  rulings = patterns.map(pattern => judge_elements(items, pattern))
  ways = pairings(rulings).sorted_by(way => way.count(partner => partner is none))
  best = ways[0]

  var parts = List<Ruling>(), free = List<Int>()
  if not allows_others {
    parts.push(judge_size(items, patterns.size))
  } else if patterns.is_empty() or best.has(none) {
    // A denial names only the paired elements, if there are any.
    phrase = "have at least {elements(patterns.size)}"
    parts.push(fact(items.size >= patterns.size, phrase, elements(items.size)))
  }

  for row, partner in best {
    if partner is some(i) {
      parts.push(rulings[row][i])
    } else {
      is_taken = rulings[row].any(ruling => ruling.is_true)
      found = if is_taken { "only ones that other expectations need" } else { "none" }
      parts.push(fact(false, "have an element that matches it", found))
      free.push(row)
    }
  }

  if not allows_others { parts.append(judge_leftovers(items, rulings, best, free)) }
  is_only_best = ways.size == 1 or ways[1].count(partner => partner is none) > free.size
  Ruling { ..all(parts), is_exact: is_only_best and rulings.all(row => all(row).is_exact) }
}

// Of the elements and the `free` rows that the pairing left over, the closest two go together
// first.
fn judge_leftovers(
  items: [Value],
  rulings: [List<Ruling>],
  pairing: [Int?],
  free: [Int],
) -> List<Ruling> {
  indexes = List.filled_by(items.size, i => i).filter(i => not pairing.has(i))
  var pairs = indexes.flat_map(i => free.map(row => (rulings[row][i].reasons.size, i, row)))
  var explained = List.filled_by(items.size, i => under(:index(i), stray(items[i])))
  while pairs.sorted() is [(_, i, row), ..] {
    explained[i] = rulings[row][i]
    pairs.retain(other => other.1 != i and other.2 != row)
  }

  indexes.map(i => explained[i])
}
