// The real matchers, nested in one another and denied, on generated data.
import matchers { Step }
import random
import ./helpers { failing, lines, reported_lines }
import ./model { judge }
import ./patterns { Pattern, Value, random_pattern, random_value, run, sketch }

fn samples(seed: u64) -> List<(Value, Pattern)> {
  var rng = random.new(seed)
  List.filled_by(40, _ => {
    value = random_value(edit rng, 3)
    pattern = random_pattern(edit rng, value, 6)
    (value, pattern)
  })
}

// Follows `path` through the data, and says whether `found` is true of what's at its end. It knows
// nothing of the pattern.
fn is_there(value: Value, path: [Step], found: Str) -> Bool {
  [first, ..] =
    path else return found == sketch(value) or found == "a value" or found == "no alternatives"
  :case(name) = first else return false
  rest = path[1..]
  match value {
    :number(n) => name == "number" and rest.is_empty() and found == "{n}"
    :text(text) => name == "text"
      and found == "\"{text}\""
      and (rest.is_empty() or rest is [:position(position)] and position.offset <= text.size)
    :list(items) => name == "list" and is_in_list(items, rest, found)
    :map(entries) => name == "map" and is_in_map(entries, rest, found)
    :record(record) => name == "record" and match rest {
      [:field("left"), ..] => is_there(record.left, rest[1..], found)
      [:field("right"), ..] => is_there(record.right, rest[1..], found)
      else => false
    }
    :optional(held) => name == "optional" and is_in_optional(held, rest, found)
  }
}

fn is_in_list(items: [Value], path: [Step], found: Str) -> Bool {
  match path {
    [] => found == items.size.with_noun("element")
      or found == "none"
      // A count only names the list if none of its elements match, or all do.
      or found == "0 matching elements"
      or found == items.size.with_noun("matching element")
      or found
        == if items.is_empty() { "no elements" } else { "only ones that other expectations need" }
    [:index(index), ..] => is_in_optional(items.get(index), path[1..], found)
    else => false
  }
}

fn is_in_map(entries: Map<Text, Value>, path: [Step], found: Str) -> Bool {
  match path {
    [] => entries.is_empty() and found == "no elements"
    [:key(key), ..] => is_in_optional(entries.get(key.trim_chars("\"")), path[1..], found)
    else => false
  }
}

fn is_in_optional(held: read Value?, path: [Step], found: Str) -> Bool {
  value = held else return path.is_empty() and (found == "none" or found == "no element")
  is_there(value, path, found)
}

test "a failure's path leads to a part of the data, and it found what's there" (seed: u64) {
  for (value, pattern) in samples(seed) {
    failures = failing(run(value, pattern)).failures()
    expect not failures.is_empty()
    expect failures.filter(failure => not is_there(value, failure.path, failure.found)) == []
  }
}

test "a report has each failure on a line, and a description is one line" (seed: u64) {
  for (value, pattern) in samples(seed) {
    outcome = failing(run(value, pattern))
    expect reported_lines(outcome) == lines(outcome)
    expect outcome.description().lines().size == 1
  }
}

test "the verdict and the failures are exactly the model's" (seed: u64) {
  for (value, pattern) in samples(seed) {
    (outcome, ruling) = (run(value, pattern), judge(value, pattern))
    expect outcome.passed == ruling.is_true
    if ruling.is_exact { expect failing(outcome).failures() == ruling.reasons }
  }
}

// Otherwise a change to the generator could leave the tests above with little to look at.
test "the samples pass and fail, go deep, and mostly have one right answer" {
  rulings = List
    .filled_by(25, seed => samples(u64(seed)))
    .flat_map(batch => batch.map(((value, pattern)) => judge(value, pattern)))
  expect 300 <= rulings.count(ruling => ruling.is_true) <= 700
  expect rulings.count(ruling => ruling.is_exact) >= 900
  expect rulings.count(ruling => ruling.reasons.any(reason => reason.path.size >= 5)) >= 50
}
