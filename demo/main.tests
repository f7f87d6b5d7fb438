import system { FakeLog, FakeStdout }

test "the demo explains the rows that it rejects" {
  var stdout = FakeStdout.new()
  with Console = edit stdout, Log = FakeLog.new() { main() }
  expect stdout.out.utf8_lossy() == """
    row 1: imported
    row 2: rejected
      lines[1].sku at line 1, column 5: expected not to contain " ", found "BOLT 4"
      lines[1].quantity: expected to be between 1 and 99, found 0
    row 3: rejected
      customer: expected not to be blank, found " "
      lines: expected not to be empty, found 0 elements
      payment: expected at least one of these:
        - payment(card) at line 1, column 3: expected to have only digits, found "42x2"
        - payment: expected to be the case invoice, found card("42x2")

    """
}
