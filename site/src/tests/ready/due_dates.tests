// When one date is definite: its wording, its weekday and its year.
import ../../helpers { day, first_of_march, pick, review, today }
import ../../reading/calendar { day_and_month, in_full }
import ../../reading/letter { Letter }

expect review("Please pay soon.", sent: today).due == :missing
expect review("Please pay. It was due on 15 January.", sent: today).due == :missing
expect review("Please pay by 15 January.", sent: today).due == :definite(day("2027-01-15"))
expect review("Please pay by Friday.", sent: today).due == :flawed(0, :unclear(:relative))

expect review("Please pay by the end of March.", sent: today).due
  == :flawed(0, :unclear(:month_end))

expect review("Please pay by 03/02/2027.", sent: today).due == :flawed(0, :unclear(:ambiguous))

expect review("Please pay by Monday 15 January.", sent: today).due
  == :flawed(0, :unclear(:wrong_weekday))

expect review("Please pay by 30 February.", sent: today).due == :flawed(0, :unclear(:impossible))
expect review("Please pay by 7 January.", sent: today).due == :flawed(0, :past)

test "a date that's wrong on its face isn't ready" {
  expect review("Please pay by 15 March '26.").due == :flawed(0, :past)
  expect review("Please pay by 15 March (Tuesday).").due == :flawed(0, :unclear(:wrong_weekday))
  expect review("Please pay by 15 March '27.").is_ready()
  expect review("Please pay by 15 March (Monday).").is_ready()
}

test "a date is ready just when its year is to come and its weekday is right, however written" (
  ahead: u8,
  choices: [u8; 5],
) {
  due = first_of_march.plus_days(ahead % 60) else return
  named = due.plus_days(choices[0] % 2) else return
  [weekday, ..] = in_full(named).words().list() else panic("a full date has four words")
  [number, month] = day_and_month(due).words().list() else panic("a day and month has two")
  date = pick(
    ["{number} {month}", "{month} {number}", "{number} {month[..3]}.", "the {number}th of {month}"],
    choices[1],
  )
  year = pick(
    ["", " 2027", " '27", " ’27", " ‘27", "\n'27", " '26", " ’26", " ‘26", "\n'26"],
    choices[2],
  )
  written = pick(
    [
      "{weekday} {date}{year}",
      "{date}{year} ({weekday})",
      "{date}{year}\n({weekday})",
      "{date}{year} ({weekday[..3]})",
      "{date}{year} ({weekday[..3]}.)",
      "{date}{year} (a {weekday})",
      "{date}{year} ({weekday}, 5pm)",
      "{date}{year}, {weekday}",
      "{date}{year} — {weekday}",
    ],
    choices[3],
  )

  // A full stop after a month may end the sentence, unless a year or a bracket follows it.
  if written.contains(".,") or written.contains(". —") { return }
  rest = pick([".", "", ", or I will add a late fee."], choices[4])
  found = review("Please pay by {written}{rest}")
  expect found.is_ready() == (named == due and not year.ends_with("26"))
  expect not found.is_ready() or found.due == :definite(due)
}

expect review("Please pay by 15 March, Friday is my banking day.").is_ready()
expect review("Please pay 'by 15 March' 26 days after the invoice.").is_ready()

test "a due date needs its year if it's more than 90 days away" {
  expect review("Please pay by 30 May.").due == :definite(day("2027-05-30"))
  expect review("Please pay by 31 May.").due == :flawed(0, :past)
  expect review("Please pay by 31 May 2027.").is_ready()
  expect Letter("Please pay by 5 January.", day("2026-12-15")).due() == day("2027-01-05")
}

test "an invoice's old due date doesn't pass for the coming one" {
  expect review("Please pay invoice 12 (due 1 August).").due == :flawed(0, :past)
  overdue = review("Invoice 12 (due 1 August) is overdue. Please pay by 15 March.")
  expect overdue.is_ready() and overdue.due == :definite(day("2027-03-15"))
}

expect review("Please pay invoice 1042 (due 1 February) by 15 March.").is_ready()

test "a date isn't moved to a year in which it would be a good due date" {
  expect review("Please pay by 29 February.", sent: today).due == :flawed(0, :unclear(:impossible))
  expect not review("Please pay invoice 12, due 1 June last year.", sent: today).is_ready()
}

test "a far-off day in a request holds a letter back, however it's led up to" {
  rest = each(
    " and £450 by 30 June.",
    " and £450 by Wednesday 30 June.",
    " and £450 by 5pm on June 30.",
    " and £450 by the end of June.",
    " and £450 no later than 30 June.",
    " and £450 on or before 30 June.",
    ", and reply by 30 June.",
  )
  expect review("Please pay £400 by 15 March{rest}").due == :flawed(0, :far_off(day("2026-06-30")))
}

test "a far-off day leaves a letter ready if it's recalled, has its year or isn't asked for" {
  text = each(
    "I asked you to pay by 30 June. Please pay by 15 March.",
    "Please pay the £850, which was due by 30 June, by 15 March.",
    "I asked you on 1 June to pay by 30 June, so please pay by 15 March.",
    "Please pay by 15 March instead of by 30 June.",
    "Please pay £400 by 15 March and £450 by 30 June 2026.",
    "Please pay invoice 12 (due 30 June) by 15 March.",
    "Please pay by 15 March, as I'm away until 30 June.",
    "Please pay by 15 March. The prints will be ready by 30 June.",
  )
  found = review(text)
  expect found.is_ready() and found.due == :definite(day("2027-03-15"))
}

test "of all the days in a year, only those from 180 days ago to yesterday can be a second one" {
  for offset in -274..=90 {
    other = first_of_march.plus_days(offset) else panic("that's in the calendar")
    text = "Please pay £400 by 15 March and £450 by {day_and_month(other)}."
    expect review(text).is_ready() == (-180 <= offset < 0 or offset == 14)
  }
}
