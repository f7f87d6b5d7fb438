// Data of a shape that could make the work grow much faster than the data does.
import matchers { negate }
import random { Rng }
import ./patterns { ListPattern, Pattern, Record, Value, run }

// Puts a value one level deeper, and its pattern inside a matcher that reaches it there. The
// verdict stays the same.
fn wrapped(edit rng: Rng, take value: Value, take pattern: Pattern) -> (Value, Pattern) {
  match rng.below(12) {
    0 => (:record(Record { left: value, right: :number(0) }), :record(:left, pattern))
    1 => (:optional(value), :present(pattern))
    2 => (:map(Map.of_pairs([("a", value)])), :map(:entry("a", pattern)))
    3 => (:map(Map.of_pairs([("a", value)])), :map(:every_entry(pattern)))
    4 => (:list([value]), :list(:every_element(pattern)))
    else => among_numbers(edit rng, value, pattern)
  }
}

// The list may be short or long, and the value may be anywhere in it.
fn among_numbers(edit rng: Rng, take value: Value, take pattern: Pattern) -> (Value, Pattern) {
  count = rng.below(12)
  var items = List<Value>.filled_by(count, n => :number(n))
  var patterns = List<Pattern>.filled_by(count, n => :number(:equal(n)))
  place = rng.below(count + 1)
  items.insert(place, value)
  patterns.insert(place, pattern)

  kind = rng.below(6)
  if kind > 0 { rng.shuffle(edit patterns) }
  list_pattern: ListPattern = match kind {
    0 => :in_order(patterns)
    1 => :includes(patterns)
    else => :in_any_order(patterns)
  }

  (:list(items), :list(list_pattern))
}

// If each level did its work twice, this would never finish.
test "however matchers are nested, deep data is matched in good time" (seed: u64, is_same: Bool) {
  var rng = random.new(seed)
  var nested: (Value, Pattern) = (:number(0), :number(:equal(if is_same { 0 } else { -1 })))
  for _ in 0..60 { nested = wrapped(edit rng, nested.0, nested.1) }

  outcome = run(nested.0, nested.1)
  expect outcome.passed == is_same
  expect negate(outcome).failures().is_empty() != is_same
}
