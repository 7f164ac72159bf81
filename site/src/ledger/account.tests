import ../helpers { day, first_of_march }

expect number_key(each("A7", "#a7", " # A7 ")) == "a7"
expect not Details { number: each("", " ", "#") }.has_number()
expect Account().owed() is none and not Account().is_paid()

fn payment(amount: Amount) -> Payment { Payment { amount, day: first_of_march } }

test "what's owed is right to the penny, and nothing may leave more paid than the total" {
  var account = Account(Details { number: "A7", total: 100.30 })
  account.pay(payment(100.10), first_of_march)
  expect account.owed()?.text() == "£0.20"
  before = copy account
  expect account.pay(payment(0.21), first_of_march) fails Refusal.more_than_owed(_)
  expect account.pay(payment(0.1), day("2027-02-28")) fails Refusal.in_future
  expect account.set_details(Details { total: 100 }) fails Refusal.less_than_paid(_)
  expect account.set_details(Details {}) fails Refusal.less_than_paid(_)
  expect account == before and not account.is_paid()
  account.pay(payment(0.20), first_of_march)
  expect account.is_paid()
}

test "a payment needs a total" {
  var account = Account()
  expect account.pay(payment(1), first_of_march) fails Refusal.no_total
}

test "removing one of two payments that are alike leaves the other" {
  var account = Account(Details { total: 850 })
  for _ in 0..2 { account.pay(payment(400), first_of_march) }
  account.remove_payment(payment(400))
  account.remove_payment(payment(50))
  expect account.owed()?.text() == "£450"
}
