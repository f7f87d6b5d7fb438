// Ways for a test to read an outcome.
import matchers { Outcome, negate }

// Each failure, as it's printed.
pub fn lines(outcome: Outcome) -> List<Text> { outcome.failures().map(failure => "{failure}") }

// The lines of the report, without its headings, indents and bullets.
pub fn reported_lines(outcome: Outcome) -> List<Text> {
  report = outcome.report()
  report.lines()
    .filter(line => not line.ends_with(":"))
    .map(line => "{line.trim().trim_prefix("- ")}")
}

// Whichever of the outcome and its denial failed.
pub fn failing(take outcome: Outcome) -> Outcome {
  if outcome.passed { negate(outcome) } else { outcome }
}
