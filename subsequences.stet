// Matchers that look for expectations, in order, among the other elements of a list. Their
// arguments are like those in sequences.stet.

part of matchers

// Passes if each expectation can have an element of its own, at rising indexes. Other elements may
// lie anywhere. No element is compared twice.
//
// Each expectation takes the earliest element that it can. A failure names the first to go without,
// and a denial names what matched in the elements that were taken.
pub fn includes_in_order<T, E>(
  actual: [T],
  expected: [E],
  matcher: fn(T, E) -> Outcome,
  show_expected: fn(E) -> Text = shown,
) -> Outcome {
  outcome = if expected.is_empty() {
    has_at_least(actual, 0)
  } else {
    match_with_gaps(actual, expected, matcher, show_expected)
  }

  outcome.described_as("include {listed(expected, show_expected)} in order")
}

fn match_with_gaps<T, E>(
  actual: [T],
  expected: [E],
  matcher: fn(T, E) -> Outcome,
  show_expected: fn(E) -> Text,
) -> Outcome {
  proved require expected.size > 0

  var matches = List<Outcome>(), last_taken: Size? = none
  for index, element in actual {
    outcome = matcher(element, expected[matches.size])
    if not outcome.passed { continue }
    matches.push(at(:index(index), outcome))
    if matches.size == expected.size { return all_of(matches) }
    last_taken = index
  }

  place = if last_taken is some(index) { " after index {index}" } else { "" }
  lacking("{show_expected(expected[matches.size])}{place}")
}

fn lacking(wanted: Str) -> Outcome {
  check(false, "have an element that matches {wanted}", "none")
}
