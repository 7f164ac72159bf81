import ../helpers { day, first_of_march, pick, today }
import ../reading/calendar { day_and_month, days_between, in_full }

fn change(before: Str, now: Str) -> Change? {
  find_undoing(Letter(now, today), [
    Letter(before, day("2026-12-28")),
    Letter("Any news?", today),
  ])?.change
}

expect change("Pay by 4 January.", "Pay by 15 January.") == :reset(day("2027-01-15"))
expect change("Pay by 8 January.", "Pay by 15 January.") == :extended(day("2027-01-15"))
expect change("Pay by 20 January.", "Pay by 15 January.") == :shortened(day("2027-01-15"))
expect change("Pay by 4 January.", "No rush!") == :waived
expect change("Pay by 15 January.", "Pay by Friday.") is none
expect change("Please pay.", "Pay by 15 January. No rush!") is none
expect change("Pay by 4 January.", "It was due on 4 January. Pay by 15 January.") is none

// Neither naming the deadline nor keeping to it excuses "no rush".
expect change("Pay by 4 January.", "It was due on 4 January. Pay by 15 January. No rush!")
  == :waived

expect change("Pay by 15 January.", "Pay by 15 January. No rush!") == :waived

// The same words mean a later day in a later letter.
expect change("Pay within 14 days.", "Pay within 14 days.") == :extended(day("2027-01-22"))

// Seven days from today is 15 January, but this doesn't mention that day.
expect change("Pay by 15 January.", "It is 7 days late. Pay by 20 January.")
  == :extended(day("2027-01-20"))

test "a deadline at the end of a named month can be undone" {
  reminder = Letter("Please pay by the end of February.", day("2027-02-08"))
  expect reminder.due() == day("2027-02-28")
  undoing = find_undoing(Letter("Please pay by 15 March.", first_of_march), [reminder])
  expect undoing?.standing.due == day("2027-02-28")
}

test "the end of any month is a deadline on its last day, but not a definite one" (
  days: u16,
  ahead: u8,
  choices: [u8; 3],
) {
  sent = today.plus_days(days) else return
  next_month = sent.plus_months(ahead % 5 + 1)?.with_day(1) else return
  last = next_month.plus_days(-1) else return
  name: Text = day_and_month(last)[3..]
  spelled = pick([name, name[..3], name.upper_ascii(), "the month of {name}"], choices[0])
  has_year = choices[2] % 2 == 0 or days_between(sent, last) > 90
  month = if has_year { "{spelled} {last.year}" } else { spelled }
  lead = pick(
    [
      "Please pay by the",
      "Pay by",
      "I need it before the",
      "It is due at the",
      "Please pay at the",
    ],
    choices[1],
  )
  reminder = Letter("{lead} end of {month}.", sent)
  expect reminder.due() == last
  expect not reminder.sentences[0].deadlines[0].date.is_definite(sent)

  moved = "Pay by {in_full(next_month)}."
  expect find_undoing(Letter(moved, sent), [reminder])?.change == :extended(next_month)
  expect find_undoing(Letter("Pay by {in_full(last)}.", sent), [reminder]) is none
  expect find_undoing(Letter("I said the end of {month}. {moved}", sent), [reminder]) is none
}

test "a deadline that runs over two short lines can be undone" {
  before = each("Pay by\n12 January.", "Pay by 12\nJanuary.")
  expect change(before, "Pay by 15 January.") == :extended(day("2027-01-15"))
}

test "a reminder that quotes the invoice's old due date doesn't cancel a running deadline" {
  earlier = [
    Letter("Please pay by 15 March.", day("2027-02-22")),
    Letter("Just a reminder about invoice 1042 (due 1 February).", day("2027-02-25")),
  ]
  letter = Letter("Please pay invoice 1042 (due 1 February) by 29 March.", first_of_march)
  expect find_undoing(letter, earlier)?.change == :extended(day("2027-03-29"))
  expect find_undoing(earlier[1], earlier[..1]) is none
}
