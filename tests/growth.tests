// Data of a shape that could make the work grow much faster than the data does.
import matchers { Outcome, all_of, any_of, check, every_element, negate, some_element }
import random { Rng }
import ./patterns { ListPattern, Pattern, Record, Value, run }

// Puts a value one level deeper, and its pattern inside a matcher that reaches it there. The
// verdict stays the same.
fn wrapped(edit rng: Rng, take value: Value, take pattern: Pattern) -> (Value, Pattern) {
  match rng.below(12) {
    0 => (:record(Record { left: value, right: :number(0) }), :record(:left, pattern))
    1 => (:optional(value), :present(pattern))
    2 => (:map(Map.of_pairs([("a", value)])), :map(:entry("a", pattern)))
    3 => (:map(Map.of_pairs([("a", value)])), :map(:every_entry(pattern)))
    4 => (:list([value]), :list(:every_element(pattern)))
    else => among_numbers(edit rng, value, pattern)
  }
}

// The list may be short or long, and the value may be anywhere in it.
fn among_numbers(edit rng: Rng, take value: Value, take pattern: Pattern) -> (Value, Pattern) {
  count = rng.below(12)
  var items = List<Value>.filled_by(count, n => :number(n))
  var patterns = List<Pattern>.filled_by(count, n => :number(:equal(n)))
  place = rng.below(count + 1)
  items.insert(place, value)
  patterns.insert(place, pattern)

  kind = rng.below(6)
  if kind > 0 { rng.shuffle(edit patterns) }
  list_pattern: ListPattern = match kind {
    0 => :in_order(patterns)
    1 => :includes(patterns)
    else => :in_any_order(patterns)
  }

  (:list(items), :list(list_pattern))
}

// If each level did its work twice, this would never finish.
test "however matchers are nested, deep data is matched in good time" (seed: u64, is_same: Bool) {
  var rng = random.new(seed)
  var nested: (Value, Pattern) = (:number(0), :number(:equal(if is_same { 0 } else { -1 })))
  for _ in 0..60 { nested = wrapped(edit rng, nested.0, nested.1) }

  outcome = run(nested.0, nested.1)
  expect outcome.passed == is_same
  expect negate(outcome).failures().is_empty() != is_same
}

fn depth(outcome: Outcome) -> Int {
  match outcome.node {
    :check(_) => 1
    :group(_, parts) => 1 + (parts.map(depth).max() else 0)
    :at(_, inner) | :described(_, inner) => 1 + depth(inner)
  }
}

// A link of a chain is one check, or a group of them of the chain's own kind.
data Link { is_at_front: Bool, extra_count: Extra }
type Extra = Int where 0 <= it <= 3

// The checks are numbered outward from the first, so that their order can be seen.
test "a chain stays shallow and in order, whichever end it grows at" (
  first: Link,
  others: List<Link>,
  is_and: Bool,
) {
  links = [first] + others
  var chain = check(false, "be right", "0"), low = 0, high = 1
  for round in 0..2_000 {
    link = links[round % links.size]
    size = 1 + link.extra_count
    start = if link.is_at_front { low - size } else { high }
    low = min(low, start)
    high = max(high, start + size)

    checks = List.filled_by(size, i => check(false, "be right", "{start + i}"))
    var part = if size == 1 { checks[0] } else if is_and { all_of(checks) } else { any_of(checks) }
    if link.is_at_front { swap(edit chain, edit part) }
    chain = if is_and { chain.and(part) } else { chain.or(part) }
  }

  expect depth(chain) <= 20
  expect chain.failures().map(failure => failure.found)
    == List.filled_by(high - low, i => "{low + i}")
}

type Nesting = all_of | any_of | only_element | every_of_two | some_of_two

fn nested_in(nesting: Nesting, take inner: Outcome) -> Outcome {
  var parts: List<Outcome> = [check(true, "be fine", "it"), inner]
  match nesting {
    :all_of => all_of(parts)
    :any_of => any_of(parts)
    :only_element => every_element([1], i => parts.remove(i))
    :every_of_two => every_element([1, 0], i => parts.remove(i))
    :some_of_two => some_element([0, 0], i => parts.remove(i))
  }
}

// If each level copied the words of those inside it, that would come to hundreds of gigabytes.
test "however groups are nested, a description takes time in proportion to its size" {
  nesting = each(Nesting.all)
  phrase = "be {"very ".repeat(2_000_000)}long"
  var outcome = check(true, phrase, "it")
  for _ in 0..30_000 { outcome = nested_in(nesting, outcome) }
  expect outcome.description().count(phrase) == 1
}
