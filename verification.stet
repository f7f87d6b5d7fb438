// Checking that an outcome passed, in a test or in a program.

part of matchers

// `stet test` lays a text out only if it has a line break and more than this many bytes. Otherwise
// it quotes it, on one line.
const laid_out_size = 120

// For a test, as in `expect outcome.test_report() == ""`. It's empty for a pass, and otherwise has
// the report and then a line of spaces, so that `stet test` shows even a short one line by line.
pub fn Outcome.test_report(self) -> Text {
  claim result.is_empty() == @passed
  claim @passed or result.starts_with(@report())

  if @passed { "" } else { "{@report()}\n{" ".repeat(laid_out_size)}" }
}

// The failure of `verify`.
pub data Mismatch { report: Text }

Mismatch is Shown {
  fn text(self) -> Text { @report }
}

// Fails with the report unless the outcome passed, for a caller to catch.
pub fn Outcome.verify(self) fails Mismatch {
  claim fails == not @passed

  if not @passed { fail Mismatch { report: @report() } }
}
