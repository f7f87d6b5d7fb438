// Data of a shape that could make the work grow much faster than the data does.
import matchers {
  Outcome, all_of, any_of, at, check, equals, every_element, in_any_order, includes, negate,
  some_element,
}
import random { Rng }
import ./list_matchers { ListMatcher, match_by }
import ./patterns { ListPattern, Pattern, Record, Value, run }

// Puts a value one level deeper, and its pattern inside a matcher that reaches it there. The
// verdict stays the same.
fn wrapped(edit rng: Rng, take value: Value, take pattern: Pattern) -> (Value, Pattern) {
  match rng.below(14) {
    0 => (:record(Record { left: value, right: :number(0) }), :record(:left, pattern))
    1 => (:optional(value), :present(pattern))
    2 => (:map(Map.of_pairs([("a", value)])), :map(:entry("a", pattern)))
    3 => (:map(Map.of_pairs([("a", value)])), :map(:every_entry(pattern)))
    4 => (:list([value]), :list(:every_element(pattern)))
    5 => (:list([value]), :list(:matching(1, 1, pattern)))
    6 => (:list([value]), :list(:matching(0, 0, :denied(pattern))))
    else => among_numbers(edit rng, value, pattern)
  }
}

// The list may be short or long, and the value may be anywhere in it.
fn among_numbers(edit rng: Rng, take value: Value, take pattern: Pattern) -> (Value, Pattern) {
  count = rng.below(12)
  var items = List<Value>.filled_by(count, n => :number(n))
  var patterns = List<Pattern>.filled_by(count, n => :number(:equal(n)))
  place = rng.below(count + 1)
  items.insert(place, value)
  patterns.insert(place, pattern)

  kind = rng.below(9)
  if kind > 3 { rng.shuffle(edit patterns) }
  list_pattern: ListPattern = match kind {
    0 => :in_order(patterns)
    1 => :lined_up(patterns)
    2 => :includes_in_order(patterns)
    3 => :includes_run(patterns)
    4 => :includes(patterns)
    else => :in_any_order(patterns)
  }

  (:list(items), :list(list_pattern))
}

// If each level did its work twice, this would never finish.
test "however matchers are nested, deep data is matched in good time" (seed: u64, is_same: Bool) {
  var rng = random.new(seed)
  var nested: (Value, Pattern) = (:number(0), :number(:equal(if is_same { 0 } else { -1 })))
  for _ in 0..60 { nested = wrapped(edit rng, nested.0, nested.1) }

  outcome = run(nested.0, nested.1)
  expect outcome.passed == is_same
  expect negate(outcome).failures().is_empty() != is_same
}

// What a matcher does with the outcome of the level inside it.
type Use = returns | denies | keeps_verdict | keeps_opposite | passes_anyway | fails_anyway

fn used(use: Use, take inner: Outcome) -> Outcome {
  match use {
    :returns => inner
    :denies => negate(inner)
    :keeps_verdict => check(inner.passed, "be fine", "it")
    :keeps_opposite => check(not inner.passed, "be fine", "it")
    :passes_anyway => check(true, "be fine", inner.description())
    :fails_anyway => check(false, "be fine", inner.description())
  }
}

// The element at `index` and the expectation at `row` lead to the next level, and fit nothing else.
// All the other elements and expectations fit one another.
data Level { size: Size, expected_size: Size, index: Int, row: Int, allows_others: Bool, use: Use }

fn random_level(edit rng: Rng, size: Size) -> Level {
  require size > 0

  expected_size = if rng.chance(0.7) { size } else { 1 + rng.below(size) }
  (index, row) = (rng.below(size), rng.below(expected_size))
  use = Use.all[rng.below(Use.all.size)]
  Level { size, expected_size, index, row, allows_others: rng.chance(0.5), use }
}

fn run_levels(levels: [Level]) -> Outcome {
  [level, ..] = levels else return check(true, "be the last", "the last")
  actual = List.filled_by(level.size, i => i == level.index)
  expected = List.filled_by(level.expected_size, i => i == level.row)
  if level.allows_others {
    includes(actual, expected, (a, b) => run_pair(a, b, levels))
  } else {
    in_any_order(actual, expected, (a, b) => run_pair(a, b, levels))
  }
}

// A pair that leads nowhere is cheap, but has more checks than one that keeps only a verdict.
fn run_pair(is_deep: Bool, expects_deep: Bool, levels: [Level]) -> Outcome {
  if is_deep and expects_deep { return used(levels[0].use, run_levels(levels[1..])) }
  all_of([check(is_deep == expects_deep, "be alike", "it"), check(true, "be fine", "it")])
}

// No level takes more than 10,000 comparisons. If even half of them did their work twice, this
// would never finish.
fn is_right_when_nested(seed: u64, longest: Size) -> Bool {
  var rng = random.new(seed)
  levels = List.filled_by(80, _ => {
    random_level(edit rng, if rng.chance(0.5) { longest } else { 1 + rng.below(longest) })
  })

  var is_true = true
  for level in reverse levels {
    is_true = used(level.use, check(is_true, "be fine", "it")).passed
      and (level.allows_others or level.size == level.expected_size)
  }

  run_levels(levels).passed == is_true
}

test "whatever a matcher does with inner outcomes, short lists nest in good time" (seed: u64) {
  expect is_right_when_nested(seed, 12)
}

test "whatever a matcher does with inner outcomes, lists of 100 nest in good time" {
  expect is_right_when_nested(u64(each(0..10)), 100)
}

test "longer lists nest in good time if the matcher returns the inner outcome" {
  level = Level {
    size: 101,
    expected_size: 101,
    index: 100,
    row: 50,
    allows_others: false,
    use: :returns,
  }

  levels = List.filled(40, level)
  expect run_levels(levels).passed
  expect run_levels(levels + [Level { ..level, use: :fails_anyway }])
    .report()
    .ends_with("[100]".repeat(41) + ": expected to be fine, found it should be the last")
}

data Folder { name: Text, children: List<Folder> }

fn nested_folders(depth: Int, innermost: Str) -> Folder {
  var folder = Folder { name: innermost, children: [] }
  for _ in 0..depth { folder = Folder { name: "src", children: [folder] } }
  folder
}

fn is_same_folder(folder: Folder, other: Folder) -> Outcome {
  all_of([
    at(:field("name"), equals(folder.name, other.name)),
    at(:field("children"), in_any_order(folder.children, other.children, is_same_folder)),
  ])
}

test "folders nested 40 deep are compared in any order in good time" {
  expect is_same_folder(nested_folders(40, "a"), nested_folders(40, "a")).passed
  expect is_same_folder(nested_folders(40, "a"), nested_folders(40, "b"))
    .report()
    .ends_with("children[0].".repeat(40) + `name: expected to equal "b", found "a"`)
}

// At each level there are `sibling_count` empty folders, and then the next level.
fn folders_with_siblings(sibling_count: Size, innermost: Str) -> Folder {
  var folder = Folder { name: innermost, children: [] }
  for _ in 0..40 {
    siblings = List.filled_by(sibling_count, i => Folder { name: "{i + 1}", children: [] })
    folder = Folder { name: "dir", children: siblings + [folder] }
  }

  folder
}

fn equals_folder(folder: Folder, other: Folder, allows_others: Bool) -> Outcome {
  equals(folder, other, (a, b) => are_alike(a, b, allows_others), name_of)
}

fn are_alike(a: Folder, b: Folder, allows_others: Bool) -> Bool {
  a.name == b.name
    and if allows_others {
      includes(a.children, b.children, (x, y) => equals_folder(x, y, true), name_of).passed
    } else {
      in_any_order(a.children, b.children, (x, y) => equals_folder(x, y, false)).passed
    }
}

fn name_of(folder: Folder) -> Text { folder.name }

test "folders are compared in good time by a function that keeps only the inner verdict" {
  (sibling_count, allows_others, innermost) = (each(4, 99), each(false, true), each("end", "other"))
  folder = folders_with_siblings(sibling_count, "end")
  other = folders_with_siblings(sibling_count, innermost)
  expect equals_folder(folder, other, allows_others).passed == (innermost == "end")
}

fn equals_shifted(folder: Folder, other: Folder, how: ListMatcher) -> Outcome {
  equals(folder, other, (a, b) => match_children(a, b, how).passed and a.name == b.name, name_of)
}

fn match_children(a: Folder, b: Folder, how: ListMatcher) -> Outcome {
  match_by(how, a.children, b.children, (x, y) => equals_shifted(x, y, how), name_of)
}

test "so they are when lined up, with gaps or as a run" {
  how = each(ListMatcher.lined_up, :includes_in_order, :includes_run)
  (sibling_count, innermost) = (each(4, 99), each("end", "other"))
  folder = folders_with_siblings(sibling_count, "end")
  other = folders_with_siblings(sibling_count, innermost)
  expect equals_shifted(folder, other, how).passed == (innermost == "end")
}

type Grouping = all_of | any_of | only_element | every_of_two | some_of_two

fn nested_in(grouping: Grouping, take inner: Outcome) -> Outcome {
  var parts: List<Outcome> = [check(true, "be fine", "it"), inner]
  match grouping {
    :all_of => all_of(parts)
    :any_of => any_of(parts)
    :only_element => every_element([1], i => parts.remove(i))
    :every_of_two => every_element([1, 0], i => parts.remove(i))
    :some_of_two => some_element([0, 0], i => parts.remove(i))
  }
}

// If each level copied the words of those inside it, that would come to hundreds of gigabytes.
test "however groups are nested, a description takes time in proportion to its size" {
  grouping = each(Grouping.all)
  phrase = "be {"very ".repeat(2_000_000)}long"
  var outcome = check(true, phrase, "it")
  for _ in 0..30_000 { outcome = nested_in(grouping, outcome) }
  expect outcome.description().count(phrase) == 1
}

fn lopsided_tree(depth: Int) -> Outcome {
  every_element([0, depth], n => if n == 0 { equals(n, 0) } else { lopsided_tree(n - 1) })
}

test "a deep tree whose elements differ is described in good time" {
  expect lopsided_tree(100).description().count("should equal 0") == 101
}

test "a pass is reported in good time, even for a thread of replies that's 50,000 deep" {
  var outcome = check(true, "be the last", "the last")
  for _ in 0..50_000 {
    author = at(:field("author"), check(true, "be a member who has confirmed their address", "Ann"))
    replies = at(:field("replies"), every_element([1], _ => replace(edit outcome, all_of([]))))
    outcome = all_of([author, replies])
  }

  expect outcome.report().count("for every element of replies") == 50_000
}
