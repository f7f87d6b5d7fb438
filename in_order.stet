// Matching each element against the expectation at its own index. The arguments are explained in
// lists.stet.

part of matchers

// Passes if the lists are the same size, and each element meets the expectation at its index.
pub fn in_order<T, E>(
  actual: [T],
  expected: [E],
  matcher: fn(T, E) -> Outcome,
  show: fn(T) -> Text = shown,
  show_expected: fn(E) -> Text = shown,
) -> Outcome {
  parts = match_in_place(actual, expected, matcher, show, show_expected)
  all_in_order(parts, expected, show_expected)
}

fn all_in_order<E>(
  take parts: List<Outcome>,
  expected: [E],
  show_expected: fn(E) -> Text,
) -> Outcome {
  all_of(parts).described_as("match {listed(expected, show_expected)} in order")
}

// Returns the check of the sizes, and then an outcome for each index of either list.
fn match_in_place<T, E>(
  actual: [T],
  expected: [E],
  matcher: fn(T, E) -> Outcome,
  show: fn(T) -> Text,
  show_expected: fn(E) -> Text,
) -> List<Outcome> {
  var parts: List<Outcome> = [has_size(actual, expected.size)]
  for index in 0..max(actual.size, expected.size) {
    // The check of the sizes comes first, so each element's part is one place later.
    invariant parts.size == index + 1 and parts[0].node is :check(_)
    invariant every i in 0..index {
      parts[i + 1].node is :at(step, inner)
        and step == :index(i)
        and if i < min(actual.size, expected.size) { inner == matcher(actual[i], expected[i]) }
    }

    outcome = if index >= expected.size {
      surplus(show(actual[index]))
    } else if index >= actual.size {
      check(false, "match {show_expected(expected[index])}", "no element")
    } else {
      matcher(actual[index], expected[index])
    }

    parts.push(at(:index(index), outcome))
  }

  parts
}
