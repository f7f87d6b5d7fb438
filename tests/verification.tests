import matchers { Mismatch, check, equals }
import ./formulas { Formula, run }

test "verify fails with the report" {
  expect equals(1, 1).or(equals(1, 2)).verify() succeeds
  expect check(false, "be even", "3").verify() fails Mismatch {
    report: "expected to be even, found 3",
  }
}

expect "{Mismatch { report: "expected to be even, found 3" }}" == "expected to be even, found 3"

test "a test is given the report of a failure, and nothing for a pass" (formula: Formula) {
  outcome = run(formula)
  expect outcome.passed or outcome.test_report().trim_end() == outcome.report()
  expect (outcome.test_report() == "") == outcome.passed
}
