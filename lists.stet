// What the matchers that set a list against a list of expectations have in common.
//
// An expectation can be of any type, such as a value, a range or a stored function, and `matcher`
// says whether an element meets one, as `equals` does. `show` displays an element, and
// `show_expected` an expectation.

part of matchers

// A description lists this many expectations, and counts the rest.
const listed_count = 8

// If neither list is longer than this, no matcher compares a pair twice.
const short_size = 100

fn listed<E>(expected: [E], show: fn(E) -> Text) -> Text {
  var items = expected.first_items(listed_count).map(show)
  if expected.size > listed_count { items.push("and {expected.size - listed_count} more") }
  "[{items.join(", ")}]"
}

fn has_at_least<T>(actual: [T], size: Size) -> Outcome {
  check(actual.size >= size, "have at least {element_count(size)}", element_count(actual.size))
}

// The failure of an element that no expectation is left for.
fn surplus(take found: Text) -> Outcome { check(false, "be absent", found) }

// The failure of an expectation that no element is left for.
fn lacking(wanted: Str, found: Str = "none") -> Outcome {
  check(false, "have an element that matches {wanted}", found)
}

// `part` is `outcome`, under that index.
pub spec fn is_under(part: Outcome, index: Int, outcome: Outcome) -> Bool {
  part.node is :at(:index(own), inner) and own == index and inner == outcome
}

// For each expectation, the outcome has that of one element against it, under the element's index.
spec fn has_one_for_each<T, E>(
  outcome: Outcome,
  actual: [T],
  expected: [E],
  matcher: fn(T, E) -> Outcome,
) -> Bool {
  outcome.node is :group(:all_of, parts)
    and parts.size == expected.size
    and every row, part in parts {
      part.node is :at(:index(index), inner)
        and index < actual.size
        and inner == matcher(actual[index], expected[row])
    }
}
