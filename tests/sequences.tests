import matchers { at, at_least, equals, in_order, negate, starts_with }

test "in order, each wrong, extra or missing element is named" {
  expect at(:field("ids"), in_order([1, 5, 3], [1, 2], equals)).report() == """
    ids: expected to match [1, 2] in order:
      ids: expected to have 2 elements, found 3 elements
      ids[1]: expected to equal 2, found 5
      ids[2]: expected to be absent, found 3
    """
  expect in_order([1], [1, 2], equals).report() == """
    expected to match [1, 2] in order:
      expected to have 2 elements, found 1 element
      [1]: expected to match 2, found no element
    """
}

test "denying an order names all that matched" {
  expect negate(in_order([4], [3], at_least)).report() == """
    expected not to match [3] in order:
      expected at least one of these:
        - expected not to have 1 element, found 1 element
        - [0]: expected not to be at least 3, found 4
    """
}

test "an expectation needn't have the elements' type" {
  names: List<Text> = ["Ann", "Bo"]
  expect in_order(names, ["Ann", "Bo"], equals).passed
  expect in_order(names, ['A', 'B'], (name, initial) => starts_with(name, "{initial}")).passed
}

test "a long list of expectations is described by its start" {
  numbers = List.filled_by(20, n => n)
  expect in_order(numbers, numbers, equals).description()
    == "it should match [0, 1, 2, 3, 4, 5, 6, 7, and 12 more] in order"
}

// With so few values, lists often share some.
type Digit = Int where 0 <= it <= 2

test "in order, equal elements make equal lists" (actual: List<Digit>, expected: List<Digit>) {
  expect in_order(actual, expected, equals).passed == (actual == expected)
  expect in_order(actual, actual, equals).passed
}
