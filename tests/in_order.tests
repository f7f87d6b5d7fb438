import matchers { at, at_least, equals, in_order, negate, starts_with }
import ./samples { Digit }

test "in order, each wrong, extra or missing element is named" {
  expect at(:field("ids"), in_order([1, 5, 3], [1, 2], equals)).report() == """
    ids: expected to match [1, 2] in order:
      ids: expected to have 2 elements, found 3 elements
      ids[1]: expected to equal 2, found 5
      ids[2]: expected to be absent, found 3
    """
  expect in_order([1], [1, 2], equals).report() == """
    expected to match [1, 2] in order:
      expected to have 2 elements, found 1 element
      [1]: expected to match 2, found no element
    """
}

test "denying an order names all that matched" {
  expect negate(in_order([4], [3], at_least)).report() == """
    expected not to match [3] in order:
      expected at least one of these:
        - expected not to have 1 element, found 1 element
        - [0]: expected not to be at least 3, found 4
    """
}

test "elements and expectations can be shown another way" {
  expect in_order([1, 2], [1], equals, n => "#{n}", n => "<{n}>").report() == """
    expected to match [<1>] in order:
      expected to have 1 element, found 2 elements
      [1]: expected to be absent, found #2
    """
  expect in_order([1], [1, 2], equals, n => "#{n}", n => "<{n}>")
    .report()
    .ends_with("[1]: expected to match <2>, found no element")
}

test "in order, every pair is checked once, even after one has failed" {
  var seen = List<Int>()
  outcome = in_order([1, 2, 3], [0, 2, 3], (a, b) => {
    seen.push(a)
    equals(a, b)
  })

  expect not outcome.passed and seen == [1, 2, 3]
}

test "an expectation needn't have the elements' type" {
  names: List<Text> = ["Ann", "Bo"]
  expect in_order(names, ["Ann", "Bo"], equals).passed
  expect in_order(names, ['A', 'B'], (name, initial) => starts_with(name, "{initial}")).passed
}

test "a long list of expectations is described by its start" {
  numbers = List.filled_by(20, n => n)
  expect in_order(numbers, numbers, equals).description()
    == "it should match [0, 1, 2, 3, 4, 5, 6, 7, and 12 more] in order"
}

test "8 expectations are all listed, and a ninth is counted" {
  numbers = List.filled_by(9, n => n)
  expect in_order(numbers, numbers[..8], equals).description()
    == "it should match [0, 1, 2, 3, 4, 5, 6, 7] in order"
  expect in_order(numbers, numbers, equals).description()
    == "it should match [0, 1, 2, 3, 4, 5, 6, 7, and 1 more] in order"
}

test "in order, equal elements make equal lists" (actual: List<Digit>, expected: List<Digit>) {
  expect in_order(actual, expected, equals).passed == (actual == expected)
  expect in_order(actual, actual, equals).passed
}
