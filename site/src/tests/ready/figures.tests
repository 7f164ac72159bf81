// A letter is ready only if its figures match its invoice.
import ../../helpers { first_of_march, review, toms }
import ../../ledger/account { Account, Details, Payment }

const rest_asked = "Please pay £450 for invoice 1042 by 15 March."

test "a letter is ready when it matches, whatever other figures stand outside its request" {
  var account = Account(Details { number: "1042", total: 850 })
  thanks = "Thanks for paying invoice 1040. Please pay £850 for invoice 1042 by 15 March."
  expect review(thanks, account: account).is_ready()
  account.pay(Payment { amount: 400, day: first_of_march }, first_of_march)
  expect not review(thanks, account: account).is_ready()
  fee = "If it isn't paid by then, I will add a £40 late fee."
  text = each(
    "Thanks for the £400. Please pay the remaining £450 of invoice 1042 by 15 March.",
    "Please pay £450 for invoice 1042 by 15 March. {fee}",
  )
  expect review(text, account: account).is_ready()
}

test "a wrong figure outside the request holds a letter back, unless the details are blank" {
  slip = each(
    "£850 is still outstanding.",
    "Amount due: £850.",
    "Payment of £850 is due by 15 March.",
    "The amount outstanding on invoice 1042 is £850.",
    "The £580 is now overdue.",
  )
  expect not review("{slip} {rest_asked}", account: toms(paid: 400)).is_ready()
  expect review("{slip} {rest_asked}").is_ready()
}

test "the total, a payment or an amount for something else leaves a letter ready" {
  text = each(
    "Invoice 1042 for £850 is overdue. {rest_asked}",
    "Thanks for the £400 on invoice 1042. {rest_asked}",
    "Of the £850, £450 is still outstanding. {rest_asked}",
    "Payment of £850 was due by 22 February. {rest_asked}",
    "Invoice 1050 for £300 is also outstanding. {rest_asked}",
    "The covers were £425 each. {rest_asked}",
    "{rest_asked} If the balance isn't paid by then, I will add interest at £2 a day.",
  )
  expect review(text, account: toms(paid: 400)).is_ready()
}
