import ../helpers { day, first_of_march, today }

fn change(before: Str, now: Str) -> Change? {
  find_undoing(Letter(now, today), [
    Letter(before, day("2026-12-28")),
    Letter("Any news?", today),
  ])?.change
}

expect change("Pay by 4 January.", "Pay by 15 January.") == :reset(day("2027-01-15"))
expect change("Pay by 8 January.", "Pay by 15 January.") == :extended(day("2027-01-15"))
expect change("Pay by 20 January.", "Pay by 15 January.") == :shortened(day("2027-01-15"))
expect change("Pay by 4 January.", "No rush!") == :waived
expect change("Pay by 15 January.", "Pay by Friday.") is none
expect change("Please pay.", "Pay by 15 January. No rush!") is none
expect change("Pay by 4 January.", "It was due on 4 January. Pay by 15 January.") is none

// The same words mean a later day in a later letter.
expect change("Pay within 14 days.", "Pay within 14 days.") == :extended(day("2027-01-22"))

// Seven days from today is 15 January, but this doesn't mention that day.
expect change("Pay by 15 January.", "It is 7 days late. Pay by 20 January.")
  == :extended(day("2027-01-20"))

test "a deadline at the end of a named month can be undone" {
  reminder = Letter("Please pay by the end of February.", day("2027-02-08"))
  expect reminder.due() == day("2027-02-28")
  undoing = find_undoing(Letter("Please pay by 15 March.", first_of_march), [reminder])
  expect undoing?.standing.due == day("2027-02-28")
}
