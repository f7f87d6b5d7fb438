// An import tool that explains the rows that it rejects.
import matchers {
  Outcome, all_of, any_of, between, contains, every_element, field, has_only, in_case, is_blank,
  is_empty, negate,
}

data Line { sku: Text, quantity: Int }
type Payment = card(Text) | invoice(Int) | unpaid
data Order { customer: Text, lines: List<Line>, payment: Payment }

fn customer_of(order: Order) -> Str { order.customer }
fn lines_of(order: Order) -> [Line] { order.lines }
fn payment_of(order: Order) -> Payment { order.payment }
fn sku_of(line: Line) -> Str { line.sku }
fn quantity_of(line: Line) -> Int { line.quantity }

fn as_card(payment: Payment) -> Str? {
  if payment is :card(number) { number } else { none }
}

fn as_invoice(payment: Payment) -> Int? {
  if payment is :invoice(days) { days } else { none }
}

fn valid_line(line: Line) -> Outcome {
  all_of([
    field(line, "sku", sku_of, sku => negate(contains(sku, " "))),
    field(line, "quantity", quantity_of, quantity => between(quantity, 1, 99)),
  ])
}

fn valid_payment(payment: Payment) -> Outcome {
  any_of([
    in_case(
      payment,
      "card",
      as_card,
      number => has_only(number, "digits", char => char.is_digit()),
    ),
    in_case(payment, "invoice", as_invoice, days => between(days, 0, 60)),
  ])
}

fn valid_order(order: Order) -> Outcome {
  all_of([
    field(order, "customer", customer_of, name => negate(is_blank(name))),
    field(
      order,
      "lines",
      lines_of,
      lines => negate(is_empty(lines)).and(every_element(lines, valid_line)),
    ),
    field(order, "payment", payment_of, valid_payment),
  ])
}

fn main() {
  nuts = Line { sku: "NUT-8", quantity: 12 }
  orders = [
    Order { customer: "Ann", lines: [nuts], payment: :invoice(30) },
    Order {
      customer: "Bo",
      lines: [nuts, Line { sku: "BOLT 4", quantity: 0 }],
      payment: :card("4242"),
    },
    Order { customer: " ", lines: [], payment: :card("42x2") },
  ]

  for index, order in orders {
    outcome = valid_order(order)
    Console.print("row {index + 1}: {if outcome.passed { "imported" } else { "rejected" }}")
    if outcome.passed { continue }
    for line in outcome.report().lines() { Console.print("  {line}") }
  }
}
