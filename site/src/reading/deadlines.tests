import ../helpers { day, pick, today }
import ./calendar { day_and_month, in_full }
import ./dates { find_dates }
import ./letter { Letter }
import ./requests { find_ask }
import ./words { tokenize }

fn due(text: Str) -> List<Text> {
  tokens = tokenize(text)
  found = find_deadlines(tokens, find_dates(tokens, today), find_ask(tokens), today)
  found.filter_map(deadline => deadline.date.day?.text())
}

test "each of these wants payment by 15 January, and by no other day" {
  text = each(
    "Please pay by 15 January.",
    "Please pay on 15 January.",
    "Payment is due by 5pm on Friday.",
    "Due date: 15 January",
    "You have 7 days to pay.",
    "I have extended the deadline to 15 January.",
    "As we agreed please settle up within a week.",
    "Please pay the invoice I sent on 1 December by 15 January.",
    "Invoice 7, which was due on 1 December, must be paid no later than 15 January.",
    "If it is not paid by 15 January, I will stop work.",
  )
  expect due(text) == ["2027-01-15"]
}

test "these dates aren't deadlines for payment" {
  text = each(
    "The invoice was due on 15 January.",
    "I asked for payment by 15 January.",
    "You don't need to pay by 15 January.",
    "Please confirm receipt of the invoice by 15 January.",
    "Please pay, as I have to pay my rent by 15 January.",
    "The sketches are due by 15 January.",
    "I am away until 15 January.",
    "Please pay the invoice, which is 30 days late.",
  )
  expect due(text) == []
}

test "\"on\" and \"until\" set a deadline only after words about paying or waiting" {
  verb = each("sent", "emailed", "drew", "finished", "zzzed")
  expect due("Please pay the invoice, I {verb} it on 15 January.") == []
  expect due("Please pay for what you {verb} me on 15 January.") == []
  absence = each("travelling", "on leave", "in Rome", "out of the studio", "zzzing")
  expect due("Please pay the invoice, as I'm {absence} {each("until", "till")} 15 January.") == []
}

test "these want payment on 15 January, or wait for it until then" {
  text = each(
    "Please pay it on 15 January.",
    "Please pay me on 15 January.",
    "Please settle it on 15 January.",
    "Please pay in full on 15 January.",
    "Please pay, you have until 15 January.",
    "Please pay, I can wait until 15 January.",
    "I will hold the invoice open until 15 January.",
    "I will give you until 15 January to pay.",
    "I have extended the payment deadline until 15 January.",
    "You've got until 15 January to settle the invoice.",
  )
  expect due(text) == ["2027-01-15"]
}

const periods: List<(Text, Int)> = [
  ("30 days", 30), ("a week", 7), ("two weeks", 14), ("10 working days", 14),
]

const invoice_days: List<Text> = [
  "the invoice",
  "the invoice date",
  "invoice 1042",
  "INV-7",
  "the date of my invoice",
  "the date on the invoice",
  "the invoice's date",
  "receipt of the invoice",
  "invoicing",
  "its date",
  "the date of issue",
]

test "a period is counted from the day that it runs from, and from the letter only if none is given" (
  choices: [u8; 4],
  weeks_ago: u8,
) {
  (period, days) = periods[choices[0] % periods.size]
  wanting = pick(["Please pay within", "Payment is due within", "It is due"], choices[1])
  opening = "{wanting} {period} {pick(["of", "from", "after"], choices[2])}"
  expect Letter("{opening} {pick(invoice_days, choices[3])}.", today).due() is none
  expect Letter("{opening} this email.", today).due() == today.plus_days(days)

  from = today.plus_days(14 - 7 * Int(weeks_ago % 20)) else panic("that's in the calendar")
  stated = pick([day_and_month(from), in_full(from), "{from}", "my email of {from}"], choices[3])
  letter = Letter("{opening} {stated}.", today)
  expect letter.due() == from.plus_days(days) and letter.definite_due() is none
}

test "a period in her terms is a deadline only in a request" (choices: [u8; 2]) {
  (period, days) = periods[choices[0] % periods.size]
  terms = pick(
    [
      "Terms: payment due within {period}",
      "My terms are payment within {period}.",
      "Payment is due in {period}, under my usual terms.",
      "Please remember that my TERMS require payment within {period}.",
    ],
    choices[1],
  )
  expect Letter(terms, today).due() is none
  expect Letter("Please pay by tomorrow.\n\nMina\n{terms}", today).due() == today.plus_days(1)
  expect Letter("Under my terms, please pay within {period}.", today).due() == today.plus_days(days)
}

expect Letter("Please pay within 14 days of 30 February.", today).due() is none
expect Letter("Under my terms, it is due by Monday.", today).due() == day("2027-01-11")

test "a period from the invoice unsettles a due date only if it's offered in its place" {
  (join, is_settled) = each((", and", true), (" or", false))
  text = "Please pay by 15 January{join} within 30 days of the invoice date at the latest."
  expect Letter(text, today).due() == day("2027-01-15")
  expect (Letter(text, today).definite_due() is not none) == is_settled
}
