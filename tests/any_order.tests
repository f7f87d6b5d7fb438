import matchers { Outcome, at, at_least, between, check, equals, in_any_order, includes, negate }
import ./helpers { lines }
import ./samples { Digit }

test "any order finds the pairing that a first fit would miss" {
  ranges = [(1, 9), (1, 2)]
  expect in_any_order([2, 7], ranges, (n, (low, high)) => between(n, low, high)).passed
}

test "expectations can be stored matchers" {
  wanted: List<fn(Int) -> Outcome> = [at_least(_, 1), equals(_, 2)]
  expect in_any_order([2, 7], wanted, (n, matcher) => matcher(n)).passed
  expect not in_any_order([2, 0], wanted, (n, matcher) => matcher(n)).passed
}

test "an element isn't used twice" {
  expect in_any_order([1, 2], [1, 1], equals).report() == """
    expected to match [1, 1] in any order:
      expected to have an element that matches 1, found only ones that other expectations need
      [1]: expected to equal 1, found 2
    """
}

test "denying any order names the pairing" {
  expect negate(in_any_order([2, 1], [1, 2], equals)).report() == """
    expected not to match [1, 2] in any order:
      expected at least one of these:
        - expected not to have 2 elements, found 2 elements
        - [1]: expected not to equal 1, found 1
        - [0]: expected not to equal 2, found 2
    """
}

test "includes allows other elements" {
  expect includes([3, 1, 2], [2, 3], equals).passed
  expect includes([3, 1, 2], [2, 4], equals).report() == """
    expected to include [2, 4]:
      expected to have an element that matches 4, found none
    """
}

test "includes can show its expectations another way" {
  expect includes([1], [2], equals, n => "<{n}>").report() == """
    expected to include [<2>]:
      expected to have an element that matches <2>, found none
    """
}

test "includes asks for as many elements as are expected" {
  expect includes([1], [1, 1], equals).report() == """
    expected to include [1, 1]:
      expected to have at least 2 elements, found 1 element
      expected to have an element that matches 1, found only ones that other expectations need
    """
}

test "denying includes names only the element that matched" {
  outcome = at(:field("roles"), negate(includes(["user", "admin"], ["admin"], equals)))
  expect outcome.failures().size == 1
  expect outcome.report() == """
    roles: expected not to include ["admin"]:
      roles[1]: expected not to equal "admin", found "admin"
    """
  expect negate(includes([3, 1, 2], [2], equals)).report() == """
    expected not to include [2]:
      [2]: expected not to equal 2, found 2
    """
}

test "denying includes names an element for each expectation, or the size if there are none" {
  expect lines(negate(includes([1, 2, 3], [3, 1], equals)))
    == ["[2]: expected not to equal 3, found 3", "[0]: expected not to equal 1, found 1"]
  expect lines(negate(includes([1, 2, 3], List<Int>(), equals)))
    == ["expected not to have at least 0 elements, found 3 elements"]
}

test "in any order, equal elements make lists that sort the same" (
  actual: List<Digit>,
  expected: List<Digit>,
) {
  expect in_any_order(actual, expected, equals).passed == (actual.sorted() == expected.sorted())
  expect in_any_order(actual, actual.reversed(), equals).passed
  expect includes(actual, expected, equals).passed
    == expected.all(n => expected.count(other => other == n) <= actual.count(other => other == n))
}

// An element meets an expectation if they share a bit, which can make any relation of a few.
fn shares_bit(a: u8, b: u8) -> Outcome { check((a & b) != 0, "share a bit with {b}", "{a}") }

fn most_pairs(actual: [u8], expected: [u8]) -> Int {
  [first, ..] = expected else return 0
  var most = most_pairs(actual, expected[1..])
  for i, element in actual {
    if (element & first) != 0 {
      most = max(most, 1 + most_pairs(actual[..i] + actual[i + 1..], expected[1..]))
    }
  }

  most
}

type Few = List<u8> where it.size <= 5

test "only what the best pairing leaves over is blamed, each thing once" (
  actual: Few,
  expected: Few,
) {
  most = most_pairs(actual, expected)
  outcome = in_any_order(actual, expected, shares_bit)
  expect outcome.passed == (most == actual.size and most == expected.size)
  expect includes(actual, expected, shares_bit).passed == (most == expected.size)

  failures = outcome.failures()
  expect failures.count(failure => failure.expected.phrase.starts_with("have an element"))
    == expected.size - most
  blamed = failures.filter(failure => not failure.path.is_empty())
  expect blamed.size == actual.size - most
    and Set.of(blamed.map(failure => failure.path)).size == blamed.size
  expect blamed.all(failure => failure.path is [:index(i)] and failure.found == "{actual[i]}")
}
