import matchers {
  Outcome, absent, all_of, at_least, equals, field, in_case, is_case, negate, present,
}

data Card { number: Text, limit: Int }
type Payment = card(Card) | voucher(Text) | cash
data Sale { buyer: Text, payment: Payment, discount: Int? = none }

fn buyer_of(sale: Sale) -> Str { sale.buyer }
fn payment_of(sale: Sale) -> read Payment { sale.payment }
fn discount_of(sale: Sale) -> Int? { sale.discount }
fn limit_of(card: Card) -> Int { card.limit }

fn as_card(payment: Payment) -> read Card? {
  if payment is :card(card) { card } else { none }
}

fn has_credit(sale: Sale) -> Outcome {
  field(sale, "payment", payment_of, payment => {
    in_case(
      payment,
      "card",
      as_card,
      card => field(card, "limit", limit_of, limit => at_least(limit, 100)),
    )
  })
}

fn by_card(limit: Int) -> Sale {
  Sale { buyer: "Ann", payment: :card(Card { number: "42", limit }) }
}

test "the path goes through fields and cases" {
  outcome = has_credit(by_card(5))
  expect outcome.report() == "payment(card).limit: expected to be at least 100, found 5"
  expect outcome.failures()[0].path == [:field("payment"), :case("card"), :field("limit")]
}

test "a denial has the same path, and names what matched" {
  expect has_credit(by_card(500)).passed
  expect negate(has_credit(by_card(500))).report()
    == "payment(card).limit: expected not to be at least 100, found 500"
}

test "the wrong case is blamed on the variant, so its denial passes" {
  outcome = has_credit(Sale { buyer: "Bo", payment: :voucher("X1") })
  expect outcome.report() == `payment: expected to be the case card, found voucher("X1")`
  expect negate(outcome).passed
  expect in_case(Payment.cash, "card", as_card, _ => all_of([]), _ => "coins").report()
    == "expected to be the case card, found coins"
}

test "a case can be matched whatever it holds" {
  expect is_case(Payment.cash, "card", as_card).report()
    == "expected to be the case card, found cash"
  expect negate(is_case(by_card(5).payment, "card", as_card, _ => "a card")).report()
    == "expected not to be the case card, found a card"
}

test "if nothing is asked of a value, a denial names the case or that it's there" {
  sale = Sale { ..by_card(5), discount: 3 }
  expect negate(in_case(sale.payment, "card", as_card, _ => all_of([]), _ => "a card")).report()
    == "expected not to be the case card, found a card"
  expect negate(present(sale.discount, _ => all_of([]))).report()
    == "expected not to be present, found a value"
  expect negate(field(sale, "buyer", buyer_of, _ => all_of([]))).report()
    == "buyer: expected not to be anything, found a value"
}

test "every field that's wrong is reported" {
  sale = by_card(5)
  outcome = all_of([
    field(sale, "buyer", buyer_of, buyer => equals(buyer, "Bo")),
    field(sale, "discount", discount_of, discount => absent(discount)),
    field(sale, "discount", discount_of, discount => present(discount, n => at_least(n, 1))),
  ])

  expect outcome.report() == """
    buyer: expected to equal "Bo", found "Ann"
    discount: expected to be present, found none
    """
}

test "an optional's value is matched, or shown if it shouldn't be there" {
  expect present(some(0), n => at_least(n, 1)).report() == "expected to be at least 1, found 0"
  expect present(some(1), n => at_least(n, 1)).passed
  expect absent(some(7)).report() == "expected to be absent, found 7"
  expect absent(some(7), n => "#{n}").report() == "expected to be absent, found #7"
}

test "denying an absence finds none" {
  expect negate(absent(by_card(5).discount)).report() == "expected not to be absent, found none"
}
