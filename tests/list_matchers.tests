// Lets a test nest any of the list matchers in itself.
//
// test/builds.sh copies this file into a program, so it may have no tests, and import only
// matchers.
import matchers {
  Outcome, every_element, has_matching, in_any_order, in_order, includes, includes_in_order,
  includes_run, lined_up, shown, some_element,
}

pub type ListMatcher =
  | in_order
  | lined_up
  | in_any_order
  | includes
  | includes_in_order
  | includes_run
  | every_element
  | some_element
  | has_matching

// The last three take no list of expectations, so they set every element against the first.
pub fn match_by<T>(
  how: ListMatcher,
  actual: [T],
  expected: [T],
  matcher: pure fn(T, T) -> Outcome,
  show: pure fn(T) -> Text = shown,
) -> Outcome {
  match how {
    :in_order => in_order(actual, expected, matcher, show, show)
    :lined_up => lined_up(actual, expected, matcher, show, show)
    :in_any_order => in_any_order(actual, expected, matcher, show, show)
    :includes => includes(actual, expected, matcher, show)
    :includes_in_order => includes_in_order(actual, expected, matcher, show)
    :includes_run => includes_run(actual, expected, matcher, show)
    :every_element => every_element(actual, element => matcher(element, expected[0]))
    :some_element => some_element(actual, element => matcher(element, expected[0]))
    :has_matching => has_matching(actual, 1, 1, element => matcher(element, expected[0]))
  }
}
