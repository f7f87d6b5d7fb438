// Matching in order, with failures that say how to repair the list in the fewest changes.

part of matchers

// With more differences than this, `lined_up` gives the failures of `in_order`.
const difference_limit = 100

// This is `in_order` with other failures. It lines the elements up with the expectations so as to
// leave the fewest differences, each of which is a pair that fails, an extra element or a missing
// one. If there are over 100, it gives the failures of `in_order`. No pair is compared twice.
pub fn lined_up<T, E>(
  actual: [T],
  expected: [E],
  matcher: fn(T, E) -> Outcome,
  show: fn(T) -> Text = shown,
  show_expected: fn(E) -> Text = shown,
) -> Outcome {
  var parts = match_in_place(actual, expected, matcher, show, show_expected)
  if parts.any(part => not part.passed)
      and shortest_repair(actual, expected, matcher, parts[1..]) is some(repair) {
    parts = explain_repair(actual, expected, parts[1..], repair, show, show_expected)
  }

  all_in_order(parts, expected, show_expected)
}

// `failed_pairs` has the outcome of each shifted pair that was compared and failed, by index and
// row.
data Repair { differences: List<Difference>, failed_pairs: Map<(Size, Size), Outcome> }

// Returns none if there are too many differences. `in_place` has each element's outcome against the
// expectation at its own index.
fn shortest_repair<T, E>(
  actual: [T],
  expected: [E],
  matcher: fn(T, E) -> Outcome,
  in_place: [Outcome],
) -> Repair? {
  var search = Search.new(actual.size, expected.size, difference_limit)
  var failed_pairs = Map<(Size, Size), Outcome>()
  while search.next_pair() is some((index, row)) {
    if index == row {
      search.answer(failure_count(in_place[index]))
      continue
    }

    outcome = matcher(actual[index], expected[row])
    search.answer(failure_count(outcome))
    if not outcome.passed { failed_pairs[(index, row)] = outcome }
  }

  Repair { differences: try search.differences(), failed_pairs }
}

// Returns the check of the sizes, and then an outcome for each difference.
fn explain_repair<T, E>(
  actual: [T],
  expected: [E],
  in_place: [Outcome],
  repair: Repair,
  show: fn(T) -> Text,
  show_expected: fn(E) -> Text,
) -> List<Outcome> {
  var parts: List<Outcome> = [has_size(actual, expected.size)]
  for Difference { kind, index, row } in repair.differences {
    parts.push(match kind {
      :failed_pair if index == row => in_place[index]
      :failed_pair => at(:index(index), repair.failed_pairs[(index, row)])
      :extra => at(:index(index), surplus(show(actual[index])))
      :missing => {
        place = if index < actual.size { "before index {index}" } else { "at the end" }
        lacking("{show_expected(expected[row])} {place}")
      }
    })
  }

  parts
}
