// Matchers that pair a list's elements with expectations, in any order. Their arguments are
// explained in lists.stet.

part of matchers

// Passes if the elements can be paired off with the expectations, one to one, so that each meets
// its own. It compares every pair. If a list has over 100 elements it may compare some again, which
// is why `matcher` has to be pure.
//
// A failure names each expectation that's left over. The elements that are left over are set
// against those, the closest pair first, which points to the part of each that's wrong.
pub fn in_any_order<T, E>(
  actual: [T],
  expected: [E],
  matcher: pure fn(T, E) -> Outcome,
  show: fn(T) -> Text = shown,
  show_expected: fn(E) -> Text = shown,
) -> Outcome {
  claim result.passed == (actual.size == expected.size and can_pair(actual, expected, matcher))

  table = compare_all(actual, expected, matcher, names_failures: true)
  (pairs, matches) = pair_up(actual, expected, matcher, table, show_expected)
  var outcome = all_of([has_size(actual, expected.size)] + matches)
  if not outcome.passed {
    outcome = outcome.and(all_of(leftovers(actual, expected, matcher, table, pairs, show)))
  }

  outcome.described_as("match {listed(expected, show_expected)} in any order")
}

// Like `in_any_order`, but the list may have other elements too. If it's negated, it names what
// matched in the paired elements.
pub fn includes<T, E>(
  actual: [T],
  expected: [E],
  matcher: pure fn(T, E) -> Outcome,
  show_expected: fn(E) -> Text = shown,
) -> Outcome {
  claim result.passed == (actual.size >= expected.size and can_pair(actual, expected, matcher))
  claim if result.passed and expected.size > 0 {
    result.node is :described(_, inner) and has_one_for_each(inner, actual, expected, matcher)
  }

  table = compare_all(actual, expected, matcher, names_failures: false)
  (_, matches) = pair_up(actual, expected, matcher, table, show_expected)
  size = has_at_least(actual, expected.size)

  // A denial would name a size that's enough, so that's left out unless there's nothing else.
  parts = if size.passed and not matches.is_empty() { matches } else { [size] + matches }
  all_of(parts).described_as("include {listed(expected, show_expected)}")
}

// Whether each expectation can be given an element of its own that meets it.
pub spec fn can_pair<T, E>(actual: [T], expected: [E], matcher: pure fn(T, E) -> Outcome) -> Bool {
  any chosen: List<Int> { is_pairing(actual, expected, matcher, chosen) }
}

// `chosen` has the index of the element for each expectation.
pub spec fn is_pairing<T, E>(
  actual: [T],
  expected: [E],
  matcher: pure fn(T, E) -> Outcome,
  chosen: [Int],
) -> Bool {
  chosen.size == expected.size
    and chosen.all_distinct(index => index)
    and every i, index in chosen {
      0 <= index < actual.size and matcher(actual[index], expected[i]).passed
    }
}

// Returns a largest pairing, whose rows are the expectations, and an outcome for each of those.
fn pair_up<T, E>(
  actual: [T],
  expected: [E],
  matcher: pure fn(T, E) -> Outcome,
  table: PairTable,
  show_expected: fn(E) -> Text,
) -> (Pairing, List<Outcome>) {
  // This isn't a `proved require`, which importers would have to prove for their own matchers.
  spec is_consistent = table.are_of(actual, expected, matcher)

  claim if is_consistent {
    (every outcome in result.1 { outcome.passed }) == can_pair(actual, expected, matcher)
      and result.0.row_of.size == actual.size
      and result.0.column_of.size == expected.size
  }

  fits = table.fits
  pairs = pairing.largest(fits, actual.size)
  outcomes = List.filled_by(expected.size, row => {
    if pairs.column_of[row] is some(index) {
      at(:index(index), table.outcome(row, index, actual, expected, matcher))
    } else {
      found = if fits[row].has(true) { "only ones that other expectations need" } else { "none" }
      lacking(show_expected(expected[row]), found)
    }
  })

  prove not is_consistent or every row in 0..expected.size {
    every index in 0..actual.size {
      fits[row][index] == matcher(actual[index], expected[row]).passed
    }
  }

  prove not is_consistent
    or every row in 0..expected.size { outcomes[row].passed == (pairs.column_of[row] is not none) }
  spec chosen = pairs.column_of.map(partner => Int(partner else 0))
  prove if is_consistent and every outcome in outcomes { outcome.passed } {
    is_pairing(actual, expected, matcher, chosen)
  }

  prove not is_consistent or every other: List<Int> {
    if is_pairing(actual, expected, matcher, other) { pairing.is_complete(fits, other) }
  }

  (pairs, outcomes)
}
