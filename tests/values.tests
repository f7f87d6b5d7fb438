import matchers {
  Order, at_least, at_most, between, close_to, equals, greater_than, less_than, negate, order_of,
  satisfies,
}
import ./helpers { failing }

// It has neither `<` nor a text of its own, and its label doesn't count.
type Version { major: Int, minor: Int, label: Text = "" }

fn compare_versions(a: Version, b: Version) -> Order {
  order_of((a.major, a.minor), (b.major, b.minor))
}

fn is_same_version(a: Version, b: Version) -> Bool { compare_versions(a, b) is :equal }
fn show_version(version: Version) -> Text { "v{version.major}.{version.minor}" }

test "each comparison says what it expected and found" {
  expect equals(3, 4).report() == "expected to equal 4, found 3"
  expect negate(equals(3, 3)).report() == "expected not to equal 3, found 3"
  expect less_than(3, 3).report() == "expected to be less than 3, found 3"
  expect at_most(4, 3).report() == "expected to be at most 3, found 4"
  expect at_least(2, 3).report() == "expected to be at least 3, found 2"
  expect greater_than(3, 3).report() == "expected to be greater than 3, found 3"
  expect between(0, 1, 9).report() == "expected to be between 1 and 9, found 0"
  expect close_to(1.5, 1.0, 0.25).report() == "expected to be within 0.25 of 1, found 1.5"
  expect satisfies(3, "be even", n => n % 2 == 0).report() == "expected to be even, found 3"
}

test "satisfies gives its test's verdict, and shows the value either way" (n: Int) {
  is_even = n % 2 == 0
  outcome = satisfies(n, "be even", x => x % 2 == 0, x => "#{x}")
  expect outcome.passed == is_even
  expect failing(outcome).report()
    == "expected {if is_even { "not to" } else { "to" }} be even, found #{n}"
}

test "text is shown in quotes" {
  expect equals("a \"b\"\n", "é").report() == `expected to equal "é", found "a \"b\"\n"`
  expect at_least("", "a").report() == `expected to be at least "a", found ""`
}

test "a type brings its own functions to compare and show it" {
  beta = Version { major: 1, minor: 9, label: "beta" }
  expect equals(beta, Version { major: 1, minor: 9 }, is_same_version, show_version).passed
  expect at_least(beta, Version { major: 1, minor: 10 }, compare_versions, show_version).report()
    == "expected to be at least v1.10, found v1.9"
}

test "every comparison uses the functions that it's given" {
  (low, high) = (Version { major: 1, minor: 9 }, Version { major: 1, minor: 10 })
  outcomes = [
    equals(low, high, is_same_version, show_version),
    less_than(high, low, compare_versions, show_version),
    at_most(high, low, compare_versions, show_version),
    greater_than(low, high, compare_versions, show_version),
    between(low, high, Version { major: 2, minor: 0 }, compare_versions, show_version),
  ]

  expect outcomes.map(outcome => outcome.report()) == [
    "expected to equal v1.10, found v1.9",
    "expected to be less than v1.9, found v1.10",
    "expected to be at most v1.9, found v1.10",
    "expected to be greater than v1.10, found v1.9",
    "expected to be between v1.10 and v2.0, found v1.9",
  ]
}

test "floats compare as their operators do, even NaN" {
  choices = [0.0 / 0.0, -F64.infinity(), -0.0, 0.0, 1.0, F64.infinity()]
  for x in choices {
    for a in choices {
      expect equals(x, a).passed == (x == a)
      expect less_than(x, a).passed == (x < a) and at_most(x, a).passed == (x <= a)
      expect greater_than(x, a).passed == (x > a) and at_least(x, a).passed == (x >= a)
      expect choices.all(b => between(x, a, b).passed == (a <= x <= b))
    }
  }
}

test "close_to includes its tolerance, on both sides" {
  expect close_to(each(0.75, 1.0, 1.25), 1.0, 0.25).passed
  expect not close_to(each(0.7, 1.3, 0.0 / 0.0, F64.infinity()), 1.0, 0.25).passed
  expect close_to(F64.infinity(), F64.infinity(), 0.0).passed
}

test "close_to goes by the floats' own difference" {
  expect close_to(0.9, 1.0, 0.1).passed
  expect close_to(1.1, 1.0, 0.1).report() == "expected to be within 0.1 of 1, found 1.1"
}

test "nothing is within a NaN or a negative tolerance, even of itself" {
  x = each(1.0, F64.infinity())
  expect not close_to(x, x, each(0.0 / 0.0, -1.0)).passed
}

test "bytes and characters are shown too" {
  letter: Ascii = 'a'
  expect equals(u8(7), 8).report() == "expected to equal 8, found 7"
  expect equals(letter, letter).report() == "passed: it should equal 97"
  expect equals('é', 'e').report() == "expected to equal 'e', found 'é'"
}
