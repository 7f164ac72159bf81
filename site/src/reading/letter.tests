import ../helpers { day, first_of_march, today }

test "a letter's firmness is the mean of its scored sentences" {
  letter = Letter("Hi Jo,\nSorry! No rush. Could you pay? Please pay by Friday.\nMina", today)
  expect letter.firmness() == 39  // (22 + 20 + 52 + 60) / 4 is 38.5.
  expect letter.scores(:request) == [52, 60]
}

expect Letter("Hi Jo,", today).firmness() is none
expect Letter("Pay by 20 January. Pay by 12 January.", today).due() == day("2027-01-20")

expect Letter("I expect payment within 30 days. Pay by 12 January.", today).due()
  == day("2027-01-12")

test "any text can be read, on any day" (text: Text, sent: Date) {
  expect Letter(text, sent).sentences.is_empty() == text.is_blank()
}

fn score_of(text: Str) -> Int {
  Letter(text, first_of_march).firmness() else panic("it's unscored")
}

const needing = "I need you to pay by 15 March."

test "facts and a warning don't water a request down" {
  facts = "Invoice 1042 is still unpaid. I've attached the invoice again. The total is £850."
  warning = "If it is not paid, I may need to add a late fee."
  expect score_of("{facts} Please pay it by 15 March. {warning}") == 60

  details = "Invoice: 1042\nAmount: £850\nPayment reference: MO1042"
  expect score_of("Invoice 1042 is still unpaid. I need you to pay it by 15 March.\n{details}")
    == 72
  expect score_of("{needing} I may need to add a late fee.") == 72
}

expect score_of("Sorry to bother you again. {needing}") == 47
