import matchers {
  Outcome, all_of, at, at_least, between, check, equals, in_any_order, in_order, includes, negate,
  starts_with,
}
import ./helpers { lines }

test "in order, each wrong, extra or missing element is named" {
  expect at(:field("ids"), in_order([1, 5, 3], [1, 2], equals)).report() == """
    ids: expected to match [1, 2] in order:
      ids: expected to have 2 elements, found 3 elements
      ids[1]: expected to equal 2, found 5
      ids[2]: expected to be absent, found 3
    """
  expect in_order([1], [1, 2], equals).report() == """
    expected to match [1, 2] in order:
      expected to have 2 elements, found 1 element
      [1]: expected to match 2, found no element
    """
}

test "denying an order names all that matched" {
  expect negate(in_order([4], [3], at_least)).report() == """
    expected not to match [3] in order:
      expected at least one of these:
        - expected not to have 1 element, found 1 element
        - [0]: expected not to be at least 3, found 4
    """
}

test "elements and expectations can be shown another way" {
  expect in_order([1, 2], [1], equals, n => "#{n}", n => "<{n}>").report() == """
    expected to match [<1>] in order:
      expected to have 1 element, found 2 elements
      [1]: expected to be absent, found #2
    """
  expect in_order([1], [1, 2], equals, n => "#{n}", n => "<{n}>")
    .report()
    .ends_with("[1]: expected to match <2>, found no element")
  expect includes([1], [2], equals, n => "<{n}>").report() == """
    expected to include [<2>]:
      expected to have an element that matches <2>, found none
    """
}

test "in order, every pair is checked once, even after one has failed" {
  var seen = List<Int>()
  outcome = in_order([1, 2, 3], [0, 2, 3], (a, b) => {
    seen.push(a)
    equals(a, b)
  })

  expect not outcome.passed and seen == [1, 2, 3]
}

test "an expectation needn't have the elements' type" {
  names: List<Text> = ["Ann", "Bo"]
  expect in_order(names, ["Ann", "Bo"], equals).passed
  expect in_order(names, ['A', 'B'], (name, initial) => starts_with(name, "{initial}")).passed
}

test "a long list of expectations is described by its start" {
  numbers = List.filled_by(20, n => n)
  expect in_order(numbers, numbers, equals).description()
    == "it should match [0, 1, 2, 3, 4, 5, 6, 7, and 12 more] in order"
}

test "8 expectations are all listed, and a ninth is counted" {
  numbers = List.filled_by(9, n => n)
  expect in_order(numbers, numbers[..8], equals).description()
    == "it should match [0, 1, 2, 3, 4, 5, 6, 7] in order"
  expect in_order(numbers, numbers, equals).description()
    == "it should match [0, 1, 2, 3, 4, 5, 6, 7, and 1 more] in order"
}

// With so few values, lists often share some.
type Digit = Int where 0 <= it <= 2

test "in order, equal elements make equal lists" (actual: List<Digit>, expected: List<Digit>) {
  expect in_order(actual, expected, equals).passed == (actual == expected)
  expect in_order(actual, actual, equals).passed
}

test "any order finds the pairing that a first fit would miss" {
  ranges = [(1, 9), (1, 2)]
  expect in_any_order([2, 7], ranges, (n, (low, high)) => between(n, low, high)).passed
}

test "expectations can be stored matchers" {
  wanted: List<fn(Int) -> Outcome> = [at_least(_, 1), equals(_, 2)]
  expect in_any_order([2, 7], wanted, (n, matcher) => matcher(n)).passed
  expect not in_any_order([2, 0], wanted, (n, matcher) => matcher(n)).passed
}

test "an element isn't used twice" {
  expect in_any_order([1, 2], [1, 1], equals).report() == """
    expected to match [1, 1] in any order:
      expected to have an element that matches 1, found only ones that other expectations need
      [1]: expected to equal 1, found 2
    """
}

data Pet { name: Text, legs: Int }

fn is_like(pet: Pet, other: Pet) -> Outcome {
  all_of([
    at(:field("name"), equals(pet.name, other.name)),
    at(:field("legs"), equals(pet.legs, other.legs)),
  ])
}

test "a near miss points to its field, and a stray is named" {
  (rex, kiwi) = (Pet { name: "Rex", legs: 4 }, Pet { name: "Kiwi", legs: 2 })
  actual = [Pet { name: "Sid", legs: 0 }, kiwi, Pet { name: "Rex", legs: 3 }]
  expect in_any_order(actual, [rex, kiwi], is_like, pet => pet.name, pet => pet.name).report()
    == """
      expected to match [Rex, Kiwi] in any order:
        expected to have 2 elements, found 3 elements
        expected to have an element that matches Rex, found none
        [0]: expected to be absent, found Sid
        [2].legs: expected to equal 4, found 3
      """
}

// The failures that point into an element, without those about the whole list.
fn misses(outcome: Outcome) -> List<Text> {
  outcome.failures().filter(failure => not failure.path.is_empty()).map(failure => "{failure}")
}

test "a leftover element is set against the nearest expectation, and not the first" {
  expected = [Pet { name: "Kiwi", legs: 2 }, Pet { name: "Rex", legs: 4 }]
  expect misses(in_any_order([Pet { name: "Rex", legs: 3 }], expected, is_like))
    == ["[0].legs: expected to equal 4, found 3"]
}

test "two leftover elements aren't set against the same expectation" {
  actual = [Pet { name: "Rex", legs: 3 }, Pet { name: "Rex", legs: 5 }]
  expected = [Pet { name: "Kiwi", legs: 2 }, Pet { name: "Rex", legs: 4 }]
  expect misses(in_any_order(actual, expected, is_like)) == [
    "[0].legs: expected to equal 4, found 3",
    `[1].name: expected to equal "Kiwi", found "Rex"`,
    "[1].legs: expected to equal 2, found 5",
  ]
}

// The first expectation is wrong in one part but three failures, and the second in two of each.
test "nearness counts the failures inside a group's parts" {
  expected: List<(List<Int>, Int)> = [([7, 8, 9], 4), ([1, 2, 9], 5)]
  actual: List<(List<Int>, Int)> = [([1, 2, 3], 4)]
  outcome = in_any_order(actual, expected, (a, b) => {
    all_of([at(:field("marks"), in_order(a.0, b.0, equals)), at(:field("year"), equals(a.1, b.1))])
  })

  expect misses(outcome)
    == ["[0].marks[2]: expected to equal 9, found 3", "[0].year: expected to equal 5, found 4"]
}

fn match_rows(rows: [[Int; 4]]) -> Outcome {
  in_any_order(rows, [[1, 1, 1, 1], [2, 2, 2, 2]], (row, other) => in_order(row, other, equals))
}

test "a leftover whose nearest expectation is taken doesn't take that of a nearer one" {
  expect match_rows([[1, 1, 1, 0], [1, 1, 1, 5], [2, 2, 8, 9]]).report() == """
    expected to match [[1, 1, 1, 1], [2, 2, 2, 2]] in any order:
      expected to have 2 elements, found 3 elements
      expected to have an element that matches [1, 1, 1, 1], found none
      expected to have an element that matches [2, 2, 2, 2], found none
      [0]: expected to match [1, 1, 1, 1] in order:
        [0][3]: expected to equal 1, found 0
      [1]: expected to be absent, found [1, 1, 1, 5]
      [2]: expected to match [2, 2, 2, 2] in order:
        [2][2]: expected to equal 2, found 8
        [2][3]: expected to equal 2, found 9
    """
}

test "of two leftovers that are as near, the earlier is set against the expectation" {
  expect match_rows([[2, 2, 8, 9], [1, 1, 1, 5], [1, 1, 1, 0]]).report() == """
    expected to match [[1, 1, 1, 1], [2, 2, 2, 2]] in any order:
      expected to have 2 elements, found 3 elements
      expected to have an element that matches [1, 1, 1, 1], found none
      expected to have an element that matches [2, 2, 2, 2], found none
      [0]: expected to match [2, 2, 2, 2] in order:
        [0][2]: expected to equal 2, found 8
        [0][3]: expected to equal 2, found 9
      [1]: expected to match [1, 1, 1, 1] in order:
        [1][3]: expected to equal 1, found 5
      [2]: expected to be absent, found [1, 1, 1, 0]
    """
}

test "denying any order names the pairing" {
  expect negate(in_any_order([2, 1], [1, 2], equals)).report() == """
    expected not to match [1, 2] in any order:
      expected at least one of these:
        - expected not to have 2 elements, found 2 elements
        - [1]: expected not to equal 1, found 1
        - [0]: expected not to equal 2, found 2
    """
}

test "includes allows other elements" {
  expect includes([3, 1, 2], [2, 3], equals).passed
  expect includes([3, 1, 2], [2, 4], equals).report() == """
    expected to include [2, 4]:
      expected to have an element that matches 4, found none
    """
}

test "includes asks for as many elements as are expected" {
  expect includes([1], [1, 1], equals).report() == """
    expected to include [1, 1]:
      expected to have at least 2 elements, found 1 element
      expected to have an element that matches 1, found only ones that other expectations need
    """
}

test "denying includes names only the element that matched" {
  outcome = at(:field("roles"), negate(includes(["user", "admin"], ["admin"], equals)))
  expect outcome.failures().size == 1
  expect outcome.report() == """
    roles: expected not to include ["admin"]:
      roles[1]: expected not to equal "admin", found "admin"
    """
  expect negate(includes([3, 1, 2], [2], equals)).report() == """
    expected not to include [2]:
      [2]: expected not to equal 2, found 2
    """
}

test "denying includes names an element for each expectation, or the size if there are none" {
  expect lines(negate(includes([1, 2, 3], [3, 1], equals)))
    == ["[2]: expected not to equal 3, found 3", "[0]: expected not to equal 1, found 1"]
  expect lines(negate(includes([1, 2, 3], List<Int>(), equals)))
    == ["expected not to have at least 0 elements, found 3 elements"]
}

test "in any order, equal elements make lists that sort the same" (
  actual: List<Digit>,
  expected: List<Digit>,
) {
  expect in_any_order(actual, expected, equals).passed == (actual.sorted() == expected.sorted())
  expect in_any_order(actual, actual.reversed(), equals).passed
  expect includes(actual, expected, equals).passed
    == expected.all(n => expected.count(other => other == n) <= actual.count(other => other == n))
}

// An element meets an expectation if they share a bit, which can make any relation of a few.
fn shares_bit(a: u8, b: u8) -> Outcome { check((a & b) != 0, "share a bit with {b}", "{a}") }

fn most_pairs(actual: [u8], expected: [u8]) -> Int {
  [first, ..] = expected else return 0
  var most = most_pairs(actual, expected[1..])
  for i, element in actual {
    if (element & first) != 0 {
      most = max(most, 1 + most_pairs(actual[..i] + actual[i + 1..], expected[1..]))
    }
  }

  most
}

type Few = List<u8> where it.size <= 5

test "only what the best pairing leaves over is blamed, each thing once" (
  actual: Few,
  expected: Few,
) {
  most = most_pairs(actual, expected)
  outcome = in_any_order(actual, expected, shares_bit)
  expect outcome.passed == (most == actual.size and most == expected.size)
  expect includes(actual, expected, shares_bit).passed == (most == expected.size)

  failures = outcome.failures()
  expect failures.count(failure => failure.expected.phrase.starts_with("have an element"))
    == expected.size - most
  blamed = failures.filter(failure => not failure.path.is_empty())
  expect blamed.size == actual.size - most
    and Set.of(blamed.map(failure => failure.path)).size == blamed.size
  expect blamed.all(failure => failure.path is [:index(i)] and failure.found == "{actual[i]}")
}
