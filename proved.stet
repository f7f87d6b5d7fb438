// The laws that relate several calls. This file is only here for its proofs, and the package's
// users can't import it.
import ./matchers {
  Expectation, Failure, Outcome, Step, all_of, any_of, are_opposites, at_least, at_most, between,
  check, equals, every_element, greater_than, in_any_order, includes, is_blamed, less_than, negate,
  some_element,
}

pub proof fn negating_twice_changes_nothing(outcome: Outcome) {
  claim negate(negate(outcome)) == outcome

  opposite_of_opposite(outcome, negate(outcome), negate(negate(outcome)))
}

proof fn opposite_of_opposite(a: Outcome, b: Outcome, c: Outcome) {
  require are_opposites(a, b), are_opposites(b, c)

  claim a == c

  if a.node is :at(_, x) and b.node is :at(_, y) and c.node is :at(_, z) {
    opposite_of_opposite(x, y, z)
  }

  if a.node is :described(_, x) and b.node is :described(_, y) and c.node is :described(_, z) {
    opposite_of_opposite(x, y, z)
  }

  if a.node is :group(_, xs) and b.node is :group(_, ys) and c.node is :group(_, zs) {
    prove every i in 0..xs.size { xs[i] == zs[i] } by { opposite_of_opposite(xs[i], ys[i], zs[i]) }
  }
}

// Whether `path` leads through nothing but nodes that passed to a check that did, which found
// `found`, and which asked for the opposite of `denial`.
pub spec fn has_matched(outcome: Outcome, path: [Step], denial: Expectation, found: Str) -> Bool {
  outcome.passed and match outcome.node {
    :check(leaf) => path.size == 0 and denial.denies(leaf.expectation) and found == leaf.found
    :group(_, parts) => any part in parts { has_matched(part, path, denial, found) }
    :at(step, inner) =>
      path.size > 0 and path[0] == step and has_matched(inner, path[1..], denial, found)
    :described(_, inner) => has_matched(inner, path, denial, found)
  }
}

pub proof fn a_denial_names_what_matched(outcome: Outcome, failure: Failure) {
  claim negate(outcome).failures().has(failure)
    == has_matched(outcome, failure.path, failure.expected, failure.found)

  blame_of_opposite(outcome, negate(outcome), failure.path, failure.expected, failure.found)
}

proof fn blame_of_opposite(a: Outcome, b: Outcome, path: [Step], denial: Expectation, found: Str) {
  require are_opposites(a, b)

  claim b.passed == not a.passed
  claim is_blamed(b, path, denial, found) == has_matched(a, path, denial, found)

  if a.node is :at(_, x) and b.node is :at(_, y) {
    blame_of_opposite(x, y, path[min(1, path.size)..], denial, found)
  }

  if a.node is :described(_, x) and b.node is :described(_, y) {
    blame_of_opposite(x, y, path, denial, found)
  }

  if a.node is :group(_, xs) and b.node is :group(_, ys) {
    prove every i in 0..xs.size {
      ys[i].passed == not xs[i].passed
        and is_blamed(ys[i], path, denial, found) == has_matched(xs[i], path, denial, found)
    } by {
      blame_of_opposite(xs[i], ys[i], path, denial, found)
    }
  }
}

pub proof fn de_morgan(parts: List<Outcome>, denials: List<Outcome>) {
  require denials.size == parts.size, every i, part in parts { denials[i] == negate(part) }

  claim negate(all_of(parts)).passed == any_of(denials).passed
  claim negate(any_of(parts)).passed == all_of(denials).passed
}

pub proof fn order_is_ignored(parts: List<Outcome>, reordered: List<Outcome>) {
  require is_permutation(parts, reordered)

  claim any_of(parts).passed == any_of(reordered).passed
  claim all_of(parts).passed == all_of(reordered).passed
}

pub proof fn comparisons_mean_what_they_say(n: Int, a: Int, b: Int) {
  claim equals(n, a).passed == (n == a)
  claim less_than(n, a).passed == (n < a) and at_most(n, a).passed == (n <= a)
  claim greater_than(n, a).passed == (n > a) and at_least(n, a).passed == (n >= a)
  claim between(n, a, b).passed == (a <= n <= b)
}

// A function that takes a matcher is proved for the matchers that the package gives it. This one
// looks its answer up in a table, so it stands for any matcher at all.
fn looked_up(accepted: Set<(Int, Int)>, a: Int, b: Int) -> Outcome {
  check(accepted.has((a, b)), "be accepted", "")
}

pub proof fn every_and_some(actual: [Int], n: Int, accepted: Set<(Int, Int)>) {
  claim every_element(actual, a => looked_up(accepted, a, n)).passed
    == every a in actual { accepted.has((a, n)) }
  claim some_element(actual, a => looked_up(accepted, a, n)).passed
    == any a in actual { accepted.has((a, n)) }
}

// These two have their claims on themselves.
pub fn in_any_order_by_table(actual: [Int], expected: [Int], accepted: Set<(Int, Int)>) -> Outcome {
  in_any_order(actual, expected, (a, b) => looked_up(accepted, a, b))
}

pub fn includes_by_table(actual: [Int], expected: [Int], accepted: Set<(Int, Int)>) -> Outcome {
  includes(actual, expected, (a, b) => looked_up(accepted, a, b))
}
