// The laws that relate several calls. This file is only here for its proofs, and the package's
// users can't import it.
import ./matchers {
  Outcome, all_of, any_of, are_opposites, at_least, at_most, between, check, equals, every_element,
  greater_than, in_any_order, includes, less_than, negate, some_element,
}

pub proof fn negating_twice_changes_nothing(outcome: Outcome) {
  claim negate(negate(outcome)) == outcome

  opposite_of_opposite(outcome, negate(outcome), negate(negate(outcome)))
}

proof fn opposite_of_opposite(a: Outcome, b: Outcome, c: Outcome) {
  require are_opposites(a, b), are_opposites(b, c)

  claim a == c

  if a.node is :at(_, x) and b.node is :at(_, y) and c.node is :at(_, z) {
    opposite_of_opposite(x, y, z)
  }

  if a.node is :described(_, x) and b.node is :described(_, y) and c.node is :described(_, z) {
    opposite_of_opposite(x, y, z)
  }

  if a.node is :group(_, xs) and b.node is :group(_, ys) and c.node is :group(_, zs) {
    prove every i in 0..xs.size { xs[i] == zs[i] } by { opposite_of_opposite(xs[i], ys[i], zs[i]) }
  }
}

pub proof fn de_morgan(parts: List<Outcome>, denials: List<Outcome>) {
  require denials.size == parts.size, every i, part in parts { denials[i] == negate(part) }

  claim negate(all_of(parts)).passed == any_of(denials).passed
  claim negate(any_of(parts)).passed == all_of(denials).passed
}

pub proof fn order_is_ignored(parts: List<Outcome>, reordered: List<Outcome>) {
  require is_permutation(parts, reordered)

  claim any_of(parts).passed == any_of(reordered).passed
  claim all_of(parts).passed == all_of(reordered).passed
}

pub proof fn comparisons_mean_what_they_say(n: Int, a: Int, b: Int) {
  claim equals(n, a).passed == (n == a)
  claim less_than(n, a).passed == (n < a) and at_most(n, a).passed == (n <= a)
  claim greater_than(n, a).passed == (n > a) and at_least(n, a).passed == (n >= a)
  claim between(n, a, b).passed == (a <= n <= b)
}

// A function that takes a matcher is proved for the matchers that the package gives it. This one
// looks its answer up in a table, so it stands for any matcher at all.
fn looked_up(accepted: Set<(Int, Int)>, a: Int, b: Int) -> Outcome {
  check(accepted.has((a, b)), "be accepted", "")
}

pub proof fn every_and_some(actual: [Int], n: Int, accepted: Set<(Int, Int)>) {
  claim every_element(actual, a => looked_up(accepted, a, n)).passed
    == every a in actual { accepted.has((a, n)) }
  claim some_element(actual, a => looked_up(accepted, a, n)).passed
    == any a in actual { accepted.has((a, n)) }
}

// These two have their claims on themselves.
pub fn in_any_order_by_table(actual: [Int], expected: [Int], accepted: Set<(Int, Int)>) -> Outcome {
  in_any_order(actual, expected, (a, b) => looked_up(accepted, a, b))
}

pub fn includes_by_table(actual: [Int], expected: [Int], accepted: Set<(Int, Int)>) -> Outcome {
  includes(actual, expected, (a, b) => looked_up(accepted, a, b))
}
