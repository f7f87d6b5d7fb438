// Matching in order, with failures that say how to repair the list in the fewest changes.

part of matchers

// With more differences than this, `lined_up` gives the failures of `in_order`.
const difference_limit = 100

// This is `in_order` with other failures. It lines the elements up with the expectations so as to
// leave the fewest differences, each of which is a pair that fails, an extra element or a missing
// one. If there are over 100, it gives the failures of `in_order`. No pair is compared twice.
pub fn lined_up<T, E>(
  actual: [T],
  expected: [E],
  matcher: fn(T, E) -> Outcome,
  show: fn(T) -> Text = shown,
  show_expected: fn(E) -> Text = shown,
) -> Outcome {
  spec grid = grid_of(actual, expected, matcher)

  claim result.passed
    == (actual.size == expected.size
      and every i in 0..actual.size { matcher(actual[i], expected[i]).passed })

  // Users are promised a limit of 100, and 101 is the first count past it. If these said
  // `difference_limit`, a change to that would go unnoticed.
  claim if result.passed or grid.needs_at_least(101) {
    result == in_order(actual, expected, matcher, show, show_expected)
  }

  claim result.passed
    or grid.needs_at_least(101)
    or (result.node is :described(_, inner)
      and inner.node is :group(:all_of, named)
      and any differences: List<Difference> {
        grid.is_shortest_repair(differences)
          and explains(named, differences, actual, expected, matcher)
      })

  var parts = match_in_place(actual, expected, matcher, show, show_expected)
  if parts.any(part => not part.passed)
      and shortest_repair(actual, expected, matcher, parts[1..]) is some(repair) {
    parts = explain_repair(actual, expected, parts[1..], repair, show, show_expected)
    prove every i in 0..min(actual.size, expected.size) {
      grid.passes(i, i) == matcher(actual[i], expected[i]).passed
    }

    prove repair.differences.size > 0 and grid.has(repair.differences[0])
    prove explains(parts, repair.differences, actual, expected, matcher)
    prove not parts[1].passed
  }

  all_in_order(parts, expected, show_expected)
}

spec fn grid_of<T, E>(actual: [T], expected: [E], matcher: fn(T, E) -> Outcome) -> Grid {
  fits = actual.map(element => expected.map(expectation => matcher(element, expectation).passed))
  Grid { size: actual.size, expected_size: expected.size, fits }
}

// `failed_pairs` has the outcome of each shifted pair that was compared and failed, by index and
// row.
data Repair { differences: List<Difference>, failed_pairs: Map<(Size, Size), Outcome> }

// Returns none if there are too many differences. `in_place` has each element's outcome against the
// expectation at its own index.
fn shortest_repair<T, E>(
  actual: [T],
  expected: [E],
  matcher: fn(T, E) -> Outcome,
  in_place: [Outcome],
) -> Repair? {
  spec grid = grid_of(actual, expected, matcher)

  // This isn't a `proved require`, which importers would have to prove for their own matchers.
  spec is_consistent = are_in_place(in_place, actual, expected, matcher)

  claim not is_consistent
    or if result is some(repair) {
      grid.is_shortest_repair(repair.differences)
        and repair.differences.size <= difference_limit
        and are_outcomes_of(repair.failed_pairs, actual, expected, matcher)
    } else {
      grid.needs_at_least(difference_limit + 1)
    }

  var search = Search.new(actual.size, expected.size, difference_limit)
  var failed_pairs = Map<(Size, Size), Outcome>()
  while search.next_pair() is some((index, row)) {
    invariant search.limit == difference_limit and if is_consistent { search.is_sound(grid) }
    invariant are_outcomes_of(failed_pairs, actual, expected, matcher)

    prove grid.passes(index, row) == matcher(actual[index], expected[row]).passed
    if index == row {
      search.answer(failure_count(in_place[index]))
      continue
    }

    outcome = matcher(actual[index], expected[row])
    search.answer(failure_count(outcome))
    if not outcome.passed { failed_pairs[(index, row)] = outcome }
  }

  Repair { differences: try search.differences(), failed_pairs }
}

// Returns the check of the sizes, and then an outcome for each difference.
fn explain_repair<T, E>(
  actual: [T],
  expected: [E],
  in_place: [Outcome],
  repair: Repair,
  show: fn(T) -> Text,
  show_expected: fn(E) -> Text,
) -> List<Outcome> {
  [has_size(actual, expected.size)] + repair.differences.map((Difference { kind, index, row }) => {
    match kind {
      :failed_pair if index == row => in_place[index]
      :failed_pair => at(:index(index), repair.failed_pairs[(index, row)])
      :extra => at(:index(index), surplus(show(actual[index])))
      :missing => {
        place = if index < actual.size { "before index {index}" } else { "at the end" }
        lacking("{show_expected(expected[row])} {place}")
      }
    }
  })
}

// After the check of the sizes, `parts` has an outcome for each difference. That's a failed pair's
// own, or one failed check: under the index of an extra element, or at the list for a missing one.
spec fn explains<T, E>(
  parts: [Outcome],
  differences: [Difference],
  actual: [T],
  expected: [E],
  matcher: fn(T, E) -> Outcome,
) -> Bool {
  parts.size == differences.size + 1
    and parts[0].node is :check(_)
    and parts[0].passed == (actual.size == expected.size)
    and every i, difference in differences {
      stands_for(parts[i + 1], difference, actual, expected, matcher)
    }
}

spec fn stands_for<T, E>(
  part: Outcome,
  difference: Difference,
  actual: [T],
  expected: [E],
  matcher: fn(T, E) -> Outcome,
) -> Bool {
  (index, row) = (difference.index, difference.row)
  match difference.kind {
    :failed_pair => index < actual.size
      and row < expected.size
      and is_under(part, index, matcher(actual[index], expected[row]))
    :extra => not part.passed
      and part.node is :at(step, inner)
      and step == :index(index)
      and inner.node is :check(_)
    :missing => not part.passed and part.node is :check(_)
  }
}

spec fn are_in_place<T, E>(
  in_place: [Outcome],
  actual: [T],
  expected: [E],
  matcher: fn(T, E) -> Outcome,
) -> Bool {
  in_place.size == max(actual.size, expected.size)
    and every i in 0..min(actual.size, expected.size) {
      is_under(in_place[i], i, matcher(actual[i], expected[i]))
    }
}

spec fn are_outcomes_of<T, E>(
  outcomes: Map<(Size, Size), Outcome>,
  actual: [T],
  expected: [E],
  matcher: fn(T, E) -> Outcome,
) -> Bool {
  every pair, outcome in outcomes {
    pair.0 < actual.size
      and pair.1 < expected.size
      and outcome == matcher(actual[pair.0], expected[pair.1])
  }
}
