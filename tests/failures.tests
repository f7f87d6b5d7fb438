import matchers { Expectation, Failure, all_of, any_of, at, check, negate }
import ./formulas { Formula, is_true, reasons, run }
import ./helpers { lines }

test "a failure has its path, what was expected and what was found" {
  sku = at(:field("sku"), check(false, "be known", "X1"))
  failures = at(:field("lines"), at(:index(2), sku)).failures()
  expect failures == [
    Failure {
      path: [:field("lines"), :index(2), :field("sku")],
      expected: Expectation { phrase: "be known" },
      found: "X1",
    },
  ]

  expect "{failures[0]}" == "lines[2].sku: expected to be known, found X1"
}

test "a denial blames only what matched" {
  outcome = negate(any_of([check(false, "be red", "blue"), check(true, "be blue", "blue")]))
  expect lines(outcome) == ["expected not to be blue, found blue"]
}

test "a choice that something else satisfied isn't blamed" {
  choice = any_of([check(false, "be red", "blue"), check(true, "be blue", "blue")])
  outcome = all_of([choice, check(false, "be dry", "wet")])
  expect lines(outcome) == ["expected to be dry, found wet"]
}

test "the failures are those of the model" (formula: Formula) {
  failures = lines(run(formula))
  expect failures.is_empty() == is_true(formula)
  expect failures == reasons(formula)
}
