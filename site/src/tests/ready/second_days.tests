// A letter that wants payment by two days, and one that only seems to.
import time { Date }
import ../../helpers { day, first_of_march, pick, review, toms, toms_letter }
import ../../ledger/account { Account }
import ../../reading/calendar { day_and_month, in_full }
import ../../reading/letter { Letter }
import ../../review/readiness { Review }

const loose_dates: List<Text> = ["the end of the month", "the end of March", "the 29th"]

// In each of these ways, the day is still to come and no other day is as likely.
fn spelled(day: Date, choice: u8) -> Text {
  is_near = day.month == 3 and 4 <= day.day <= 20
  pick(
    [
      day_and_month(day),
      in_full(day),
      "{day}",
      if is_near { "the {day.day}th" } else { "{day}" },
      if day == day.with_day(31) and day.month == 3 { "the end of the month" } else { "{day}" },
    ],
    choice,
  )
}

test "a letter is ready only if its warning keeps to its due date" {
  text = "Please pay by 15 March. If it isn't paid by 29 March, I will add a late fee."
  expect not review(text).is_ready()
  expect review(text.replace("29", "15")).is_ready()
}

test "both days are named, with the earlier first" {
  text = each(
    "Please pay £400 by 15 March and £450 by 29 March.",
    "Please pay by 29 March, or ideally by 15 March.",
    "Please pay by 15 March, and no later than Tuesday 29 March.",
  )
  expect review(text).due == :flawed(0, :two_days(day("2027-03-15"), day("2027-03-29")))
}

test "a letter that offers a second day isn't ready" {
  letters = [
    "Please pay by 15 March, or 29 March.",
    "Please pay by March 15 or 20.",
    "Please pay £400 by 15 March and £450 on 29 March.",
    "Please pay by 15 March. You have until 29 March.",
    "Please pay by 15 March. If it isn't paid by the 29th, I will add a late fee.",
    "Please pay by 15 March. If it isn't paid by the end of the month, I will add a late fee.",
    "Please pay by 15 March. If it isn't paid by 02/04/2027, I will add a late fee.",
  ]
  expect letters.filter(text => review(text).is_ready()) == []
}

expect not review("Please pay by 15 March (Monday) or 29 March.").is_ready()

test "a second day holds a letter back, unless it's the same, gone by or only recalled" (
  choices: [u8; 4],
) {
  other = pick(
    ["15 March", "28 February", "1 March", "8 March", "2027-03-29", "the end of March"],
    choices[0],
  )
  wanted = pick(
    [
      "If it isn't paid by {other}, I will add a late fee.",
      "If I haven't received it by {other}, I will add a late fee.",
      "If it hasn't arrived by {other}, I will add a late fee.",
      "Ideally it would be paid by {other}.",
      "The rest is due by {other}.",
      "Pay £400 by {other} and £450 by 15 March.",
    ],
    choices[1],
  )
  recalled = pick(
    [
      "I asked you to pay by {other}.",
      "This extends my earlier deadline of {other}.",
      "Invoice 1042, originally due {other}, is unpaid.",
      "Original due date: {other}.",
      "Payment is due by 15 March, not by {other}.",
      "It was meant to be paid by {other}.",
      "I previously requested payment by {other}.",
      "My last reminder requested payment by {other}.",
      "I asked you on 22 February to pay by {other}.",
      "Payment is due by 15 March instead of by {other}.",
    ],
    choices[2],
  )
  asked = "Please pay by 15 March."
  (before, after) = if choices[3] % 2 == 0 { (asked, "") } else { ("", asked) }
  expect review("{before} {wanted} {after}").is_ready() == (other is "15 March" | "28 February")

  letter = Letter("{before} {recalled} {after}", first_of_march)
  expect Review(letter, [], Account()).due == :definite(day("2027-03-15"))
  expect letter.due() == day("2027-03-15")
}

test "however a second day is joined on and written, it holds the letter back and counts" (
  choices: [u8; 3],
) {
  other =
    day(pick(["2027-03-08", "2027-03-15", "2027-03-20", "2027-03-31", "2027-04-02"], choices[0]))
  written = spelled(other, choices[1])
  rest = pick(
    [
      " or {written}.",
      ", or {written}.",
      " (or {written}).",
      " — or by {written}.",
      " or, failing that, {written}.",
      ", or at the latest {written}.",
      " and £450 on {written}.",
      ", and the rest on {written}.",
      ". You have until {written}.",
      ". If it isn't paid by {written}, I will add a late fee.",
    ],
    choices[2],
  )
  due = day("2027-03-15")
  letter = Letter("Please pay £400 by 15 March{rest}", first_of_march)
  expect (Review(letter, [], Account()).due is :definite(_)) == (other == due)
  if not written.starts_with("the") { expect letter.due() == max(due, other) }
}

test "a day that's no deadline, or could be the same one, leaves a letter ready" {
  text = each(
    "Please pay by 15 March or 10% interest will apply.",
    "Please pay by 15 March, or I will call you on 29 March.",
    "Please pay by 15 March, or on 16 March I will add a late fee.",
    "Please pay by 15 March or a week later I will pause work.",
    "Please pay by 15 March, last year you were late.",
    "Please pay by 15 March, and the prints will go out on 29 March.",
    "Please pay by 15 April. If it isn't paid by the 15th, I will add a late fee.",
    "I asked you to pay by 04/02/2027. Please pay by 15 March.",
    "Please pay invoice 12 (due 04/02/2027) by 15 March.",
    "Please pay by 15 March. You have until 29 March to order prints.",
  )
  expect review(text).is_ready()
}

expect review("I expect payment within 30 days. Please pay by 15 March.").is_ready()
expect review("Please pay by 3 April. Due date: 03/04/2027").is_ready()
expect not review("Please pay by 15 March. Due date: 03/04/2027").is_ready()

test "a date in figures that could be a later day is never taken as gone by" {
  (first, second) = (each(1..=12), each(1..=12))
  warning = "If it isn't paid by {first}/{second}/2027, I will add a late fee."
  expect review("Please pay by 15 March. {warning}").is_ready() == (max(first, second) < 3)
}

test "a latest day, or the end of a range, is a second due date" {
  (ending, second) = each(
    ("by 15 March, and 29 March at the very latest.", "2027-03-29"),
    ("by 15 March, or by 2pm on 29 March at the latest.", "2027-03-29"),
    ("by March 15–20.", "2027-03-20"),
  )
  found = review("Please pay £850 for invoice 1042 {ending}", account: toms())
  expect not found.is_ready() and found.due == :flawed(0, :two_days(day("2027-03-15"), day(second)))
}

test "however a latest day or a range is written, both of its days count" (choices: [u8; 3]) {
  last = 16 + choices[0] % 16
  latest = pick(["at the latest", "at the very latest"], choices[1])
  dash = pick(["–", "-", " – ", " - ", " to ", " through "], choices[1])
  days = pick(
    [
      "15 March, and {last} March {latest}",
      "15 March ({last} March {latest})",
      "15 March, but certainly the {last}th of March, {latest}",
      "15 March, or by 2pm on March {last} {latest}",
      "15 March, or between {last - 1} and {last} March",
      "March 15{dash}{last}",
      "Monday, March 15th{dash}{last}th, 2027",
      "15{dash}{last} March",
      "the 15th{dash}{last}th of March",
      "15 March {dash.trim()} {last} March",
    ],
    choices[2],
  )
  letter = Letter("Please pay £850 for invoice 1042 by {days}.", first_of_march)
  expect Review(letter, [], toms()).due is :flawed(0, :two_days(_, _))
  expect letter.due() == day("2027-03-{last}")
}

test "a latest day holds a letter back even if it's loose or far off, unless it's the same day" {
  expect not review(
    toms_letter.replace(".", ", and {each("Friday", "30 June")} at the latest."),
    account: toms(),
  ).is_ready()
  expect review(toms_letter.replace(".", ", and I mean 15 March at the latest."), account: toms())
    .is_ready()
}

test "a latest day or the end of a range holds a letter back even with no month" {
  days = each(
    "15 March, 20th at the latest",
    "March 15, and 20 at the latest",
    "15 March–20",
    "March 30–2",
  )
  expect review("Please pay £850 for invoice 1042 by {days}.", account: toms()).due
    == :flawed(0, :unclear(:ambiguous))
}

test "a number or a day that only stands near the due date leaves a letter ready" {
  ending = each(
    "March 15 - 14 days from now.",
    "March 15 – 20% is already late.",
    "March 15 to my account.",
    "15 March, as I'm away from 20–25 March.",
    "15 March, as I'm away 20 March to 25 March.",
    "15 March instead of 29 March at the latest.",
  )
  expect review("Please pay £850 for invoice 1042 by {ending}", account: toms()).is_ready()
}

test "a loose date in a reason is never a second due date, but a named day still is" (
  choices: [u8; 4],
) {
  join = pick(["as", "because", "since"], choices[0])
  need = pick(
    [
      "I need to close my books by",
      "we need the money by",
      "my accounts must be settled by",
      "payroll is due by",
      "I need to buy paint and pay my assistant by",
      "I need it by Friday or",
    ],
    choices[1],
  )
  text = pick(
    [
      "Please pay by DUE, REASON.",
      "Please pay by DUE REASON.",
      "Please pay by DUE (REASON).",
      "REASON, please pay by DUE.",
      "REASON please pay by DUE.",
      "Please pay, REASON. Payment is due by DUE.",
    ],
    choices[2],
  )
  reasoned = text.replace("REASON", "{join} {need} {pick(loose_dates, choices[3])}")
  letter = Letter(reasoned.replace("DUE", "15 March"), first_of_march)
  expect Review(letter, [], Account()).is_ready() and letter.due() == day("2027-03-15")
  expect Letter(reasoned.replace("DUE", "tomorrow"), first_of_march).due() == day("2027-03-02")
  named = text.replace("REASON", "{join} {need} 29 March").replace("DUE", "15 March")
  expect not review(named).is_ready()
}

test "a loose date that only stands near \"as\", \"because\" or \"since\" is still a second one" {
  rest = each(
    ", as I need the money, or by",
    " because I need the money or by",
    ", or as soon as you can before",
    " as I need it and the rest is due by",
    " as I need it and £450 by",
    " as I need it and if it isn't paid by",
    " as I need it so you must pay by",
    ". As agreed payment is due by",
    ". As you know payment is due by",
    ". As it is late please pay by",
    ". It has been unpaid since January and must be paid by",
    ". It has been unpaid since the 1st and must be paid by",
  )
  for date in loose_dates {
    expect review("Please pay £400 by 15 March{rest} {date}.").due is :flawed(_, :two_days(_, _))
  }
}

test "a loose date in a reason is the deadline if the letter gives no other" {
  text =
    "Please pay{each("", " invoice 12 (due 1 February)")}, as I need it by the end of the month."
  expect review(text).due == :flawed(0, :unclear(:no_month))
  expect Letter(text, first_of_march).due() == day("2027-03-31")
}
