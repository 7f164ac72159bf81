import ../helpers { day, first_of_march, pick, today }
import ../reading/calendar { day_and_month, days_between, in_full }

fn change(before: Str, now: Str) -> Change? {
  find_undoing(Letter(now, today), [
    Letter(before, day("2026-12-28")),
    Letter("Any news?", today),
  ])?.change
}

expect change("Pay by 4 January.", "Pay by 15 January.") == :reset(day("2027-01-15"))
expect change("Pay by 8 January.", "Pay by 15 January.") == :extended(day("2027-01-15"))
expect change("Pay by 20 January.", "Pay by 15 January.") == :shortened(day("2027-01-15"))
expect change("Pay by 4 January.", "No rush!") == :waived
expect change("Pay by 15 January.", "Pay by Friday.") is none
expect change("Please pay.", "Pay by 15 January. No rush!") is none
expect change("Pay by 4 January.", "It was due on 4 January. Pay by 15 January.") is none

// Neither naming the deadline nor keeping to it excuses "no rush".
expect change("Pay by 4 January.", "It was due on 4 January. Pay by 15 January. No rush!")
  == :waived

expect change("Pay by 15 January.", "Pay by 15 January. No rush!") == :waived

// The same words mean a later day in a later letter.
expect change("Pay within 14 days.", "Pay within 14 days.") == :extended(day("2027-01-22"))

// Seven days from today is 15 January, but this doesn't mention that day.
expect change("Pay by 15 January.", "It is 7 days late. Pay by 20 January.")
  == :extended(day("2027-01-20"))

test "a deadline at the end of a named month can be undone" {
  reminder = Letter("Please pay by the end of February.", day("2027-02-08"))
  expect reminder.due() == day("2027-02-28")
  undoing = find_undoing(Letter("Please pay by 15 March.", first_of_march), [reminder])
  expect undoing?.standing.due == day("2027-02-28")
}

test "the end of any month is a deadline on its last day, but not a definite one" (
  days: u16,
  ahead: u8,
  choices: [u8; 3],
) {
  sent = today.plus_days(days) else return
  next_month = sent.plus_months(ahead % 5 + 1)?.with_day(1) else return
  last = next_month.plus_days(-1) else return
  name: Text = day_and_month(last)[3..]
  spelled = pick([name, name[..3], name.upper_ascii(), "the month of {name}"], choices[0])
  has_year = choices[2] % 2 == 0 or days_between(sent, last) > 90
  month = if has_year { "{spelled} {last.year}" } else { spelled }
  lead = pick(
    [
      "Please pay by the",
      "Pay by",
      "I need it before the",
      "It is due at the",
      "Please pay at the",
    ],
    choices[1],
  )
  reminder = Letter("{lead} end of {month}.", sent)
  expect reminder.due() == last
  expect not reminder.sentences[0].deadlines[0].date.is_definite(sent)

  moved = "Pay by {in_full(next_month)}."
  expect find_undoing(Letter(moved, sent), [reminder])?.change == :extended(next_month)
  expect find_undoing(Letter("Pay by {in_full(last)}.", sent), [reminder]) is none
  expect find_undoing(Letter("I said the end of {month}. {moved}", sent), [reminder]) is none
}

test "a deadline that runs over two short lines can be undone" {
  before = each("Pay by\n12 January.", "Pay by 12\nJanuary.")
  expect change(before, "Pay by 15 January.") == :extended(day("2027-01-15"))
}

test "a reminder that quotes the invoice's old due date doesn't cancel a running deadline" {
  earlier = [
    Letter("Please pay by 15 March.", day("2027-02-22")),
    Letter("Just a reminder about invoice 1042 (due 1 February).", day("2027-02-25")),
  ]
  letter = Letter("Please pay invoice 1042 (due 1 February) by 29 March.", first_of_march)
  expect find_undoing(letter, earlier)?.change == :extended(day("2027-03-29"))
  expect find_undoing(earlier[1], earlier[..1]) is none
}

const periods: List<(Text, Int)> = [
  ("30 days", 30), ("a week", 7), ("two weeks", 14), ("10 working days", 14),
]

const invoice_days: List<Text> = [
  "the invoice",
  "the invoice date",
  "invoice 1042",
  "INV-7",
  "the date of my invoice",
  "the date on the invoice",
  "the invoice's date",
  "receipt of the invoice",
  "invoicing",
  "its date",
  "the date of issue",
]

test "a period is counted from the day that it runs from, and from the letter only if none is given" (
  choices: [u8; 4],
  weeks_ago: u8,
) {
  (period, days) = periods[choices[0] % periods.size]
  wanting = pick(["Please pay within", "Payment is due within", "It is due"], choices[1])
  opening = "{wanting} {period} {pick(["of", "from", "after"], choices[2])}"
  expect Letter("{opening} {pick(invoice_days, choices[3])}.", today).due() is none
  expect Letter("{opening} this email.", today).due() == today.plus_days(days)

  from = today.plus_days(14 - 7 * Int(weeks_ago % 20)) else panic("that's in the calendar")
  stated = pick([day_and_month(from), in_full(from), "{from}", "my email of {from}"], choices[3])
  letter = Letter("{opening} {stated}.", today)
  expect letter.due() == from.plus_days(days) and letter.definite_due() is none
}

test "a period in her terms is a deadline only in a request" (choices: [u8; 2]) {
  (period, days) = periods[choices[0] % periods.size]
  terms = pick(
    [
      "Terms: payment due within {period}",
      "My terms are payment within {period}.",
      "Payment is due in {period}, under my usual terms.",
      "Please remember that my TERMS require payment within {period}.",
    ],
    choices[1],
  )
  expect Letter(terms, today).due() is none
  expect Letter("Please pay by tomorrow.\n\nMina\n{terms}", today).due() == today.plus_days(1)
  expect Letter("Under my terms, please pay within {period}.", today).due() == today.plus_days(days)
}

expect Letter("Please pay within 14 days of 30 February.", today).due() is none
expect Letter("Under my terms, it is due by Monday.", today).due() == day("2027-01-11")

test "a period from the invoice unsettles a due date only if it's offered in its place" {
  (join, is_settled) = each((", and", true), (" or", false))
  text = "Please pay by 15 January{join} within 30 days of the invoice date at the latest."
  expect Letter(text, today).due() == day("2027-01-15")
  expect (Letter(text, today).definite_due() is not none) == is_settled
}
