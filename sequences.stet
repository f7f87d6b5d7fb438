// Matchers that set the elements of a list against a list of expectations.
//
// An expectation can be of any type, such as a value, a range or a stored function, and `matcher`
// says whether an element meets one, as `equals` does. `show` displays an element, and
// `show_expected` an expectation.

part of matchers

// A description lists this many expectations, and counts the rest.
const listed_count = 8

// Passes if the lists are the same size, and each element meets the expectation at its index.
pub fn in_order<T, E>(
  actual: [T],
  expected: [E],
  matcher: fn(T, E) -> Outcome,
  show: fn(T) -> Text = shown,
  show_expected: fn(E) -> Text = shown,
) -> Outcome {
  var parts: List<Outcome> = [has_size(actual, expected.size)]
  for index in 0..max(actual.size, expected.size) {
    outcome = if index >= expected.size {
      surplus(show(actual[index]))
    } else if index >= actual.size {
      check(false, "match {show_expected(expected[index])}", "no element")
    } else {
      matcher(actual[index], expected[index])
    }

    parts.push(at(:index(index), outcome))
  }

  all_of(parts).described_as("match {listed(expected, show_expected)} in order")
}

fn surplus(take found: Text) -> Outcome { check(false, "be absent", found) }

fn listed<E>(expected: [E], show: fn(E) -> Text) -> Text {
  var items = expected.first_items(listed_count).map(show)
  if expected.size > listed_count { items.push("and {expected.size - listed_count} more") }
  "[{items.join(", ")}]"
}
