import matchers {
  Outcome, Step, at, at_least, at_most, contains, equals, field, has_matching, negate,
}
import ./helpers { lines }

data Address { kind: Text }
data Customer { addresses: List<Address> }

fn kind_of(address: Address) -> Str { address.kind }
fn addresses_of(customer: Customer) -> [Address] { customer.addresses }

fn is_home(address: Address) -> Outcome {
  field(address, "kind", kind_of, kind => equals(kind, "home"))
}

fn has_one_home(kinds: [Str]) -> Outcome {
  customer = Customer { addresses: kinds.map(kind => Address { kind }) }
  field(customer, "addresses", addresses_of, addresses => has_matching(addresses, 1, 1, is_home))
}

fn has_large(numbers: [Int], least: Int, most: Int) -> Outcome {
  has_matching(numbers, least, most, n => at_least(n, 5))
}

const two_large: List<Int> = [5, 1, 7, 2]

test "a customer with two home addresses has both named" {
  expect has_one_home(["work", "home"]).passed
  expect has_one_home(["home", "work", "home"]).report() == """
    addresses: expected to have exactly 1 matching element:
      addresses[0].kind: expected not to equal "home", found "home"
      addresses[2].kind: expected not to equal "home", found "home"
    """
}

test "both counts are included" {
  (least, most) = each((2, 2), (1, 2), (2, 3), (0, Int.max_value()))
  expect has_large(two_large, least, most).passed
}

test "a description has the counts, written as sizes are" {
  expect has_large(two_large, 2, 3).description()
    == "it should have between 2 and 3 matching elements"
  expect has_large(two_large, 0, 0).description() == "it should have exactly 0 matching elements"
  expect has_large(two_large, 1, 1).description() == "it should have exactly 1 matching element"
  expect has_large([], 1_000, 1_000).description()
    == "it should have exactly 1,000 matching elements"
  expect has_large([], 1_000, 20_000).description()
    == "it should have between 1,000 and 20,000 matching elements"
}

test "if too few match, the others are named" {
  outcome = has_large(two_large, 3, 4)
  expect outcome.report() == """
    expected to have between 3 and 4 matching elements:
      [1]: expected to be at least 5, found 1
      [3]: expected to be at least 5, found 2
    """

  expect negate(outcome).passed
  expect has_large(two_large, 3, 1).failures() == outcome.failures()
}

test "if too many match, they're all named" {
  (least, most) = each((0, 0), (2, 1))
  expect lines(has_large(two_large, least, most)) == [
    "[0]: expected not to be at least 5, found 5",
    "[2]: expected not to be at least 5, found 7",
  ]
}

test "a denied count names every element that matched, and not as alternatives" {
  denial = negate(has_large(two_large, 2, 2))
  expect denial.description() == "it should not have exactly 2 matching elements"
  expect denial.report() == """
    expected not to have exactly 2 matching elements:
      [0]: expected not to be at least 5, found 5
      [2]: expected not to be at least 5, found 7
    """
}

test "a log with too many errors has the position of each" {
  log: List<Text> = ["ok", "a ERROR", "ERROR"]
  expect has_matching(log, 0, 1, line => contains(line, "ERROR")).report() == """
    expected to have between 0 and 1 matching elements:
      [1] at line 1, column 3: expected not to contain "ERROR", found "a ERROR"
      [2] at line 1, column 1: expected not to contain "ERROR", found "ERROR"
    """
}

test "an element that's one too many is explained as its own denial would be" {
  expect has_matching([1, 7], 0, 0, n => equals(n, 0).or(at_least(n, 5))).report() == """
    expected to have exactly 0 matching elements:
      [1]: expected not to be at least 5, found 7
    """

  expect has_matching([1, 7], 0, 0, n => at_least(n, 5).and(at_most(n, 9))).report() == """
    expected to have exactly 0 matching elements:
      [1]: expected at least one of these:
        - [1]: expected not to be at least 5, found 7
        - [1]: expected not to be at most 9, found 7
    """
}

test "if too few match though none fails, the list is named" {
  expect has_one_home([]).report() == """
    addresses: expected to have exactly 1 matching element:
      addresses: expected to have exactly 1 matching element, found 0 matching elements
    """

  expect lines(has_large([5], 2, 3))
    == ["expected to have between 2 and 3 matching elements, found 1 matching element"]
}

test "a list that's too short isn't named if an element can be" {
  expect lines(has_large([5, 1], 3, 3)) == ["[1]: expected to be at least 5, found 1"]
}

test "denying a count that passed with no matches names the list" {
  outcome = at(:field("dice"), has_large([1, 2].first_items(each(0, 2)), 0, 3))
  expect outcome.passed
  expect lines(negate(outcome))
    == ["dice: expected not to have between 0 and 3 matching elements, found 0 matching elements"]
}

test "a count keeps its heading when it's combined" {
  either = has_large(two_large, 0, 1).or(has_large(two_large, 4, 4))
  expect either.and(has_large(two_large, 2, 2)).report() == """
    expected at least one of these:
      - expected to have between 0 and 1 matching elements:
          [0]: expected not to be at least 5, found 5
          [2]: expected not to be at least 5, found 7
      - expected to have exactly 4 matching elements:
          [1]: expected to be at least 5, found 1
          [3]: expected to be at least 5, found 2
    """
}

test "each element is checked once, whatever the verdict" {
  var checked = List<Int>()
  _ = has_matching(two_large, each(0..6), each(0..6), n => {
    checked.push(n)
    at_least(n, 5)
  })

  expect checked == two_large
}

fn blamed_steps(outcome: Outcome) -> List<Step> {
  outcome.failures().flat_map(failure => failure.path)
}

test "in every short list, the count gives the verdict and only one kind of element is blamed" {
  numbers = List.filled_by(each(0..=4), _ => each(1, 5))
  (least, most) = (each(0..=5), each(0..=5))
  var large = List<Step>(), small = List<Step>()
  for index, n in numbers {
    if n == 5 { large.push(:index(index)) } else { small.push(:index(index)) }
  }

  outcome = has_large(numbers, least, most)
  expect outcome.passed == (least <= large.size <= most)
  if large.size < least {
    expect blamed_steps(outcome) == small
  } else if large.size > most {
    expect blamed_steps(outcome) == large
  } else {
    expect blamed_steps(negate(outcome)) == large
  }
}

test "of a million numbers, just the two that match are named" {
  numbers = List.filled_by(1_000_000, n => n)
  expect lines(has_matching(numbers, 1, 1, n => at_least(n, 999_998))) == [
    "[999998]: expected not to be at least 999998, found 999998",
    "[999999]: expected not to be at least 999998, found 999999",
  ]
}

test "a thousand matches are counted among a million numbers" {
  numbers = List.filled_by(1_000_000, n => n)
  outcome = has_matching(numbers, 1_000, 1_000, n => at_least(n, 999_000))
  expect outcome.passed
  expect outcome.description() == "it should have exactly 1,000 matching elements"
}
