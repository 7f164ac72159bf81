import ../helpers { day, first_of_march, pick, today, toms }
import ../ledger/account { Details, Payment }
import ../reading/calendar { day_and_month, in_full }

fn review(text: Str) -> Review { Review(Letter(text, today), [], Account()) }

expect review("Please pay by 15 January.").is_ready()
expect review("Sorry! Could you pay? It is due on 8 January.").is_ready()
expect not review("").is_ready()
expect not review("Pay by 15 January. This is ridiculous.").is_ready()

expect not Review(
  Letter("Pay by 15 January.", today),
  [Letter("Pay by 9 January.", today)],
  Account(),
).is_ready()

expect review("Payment is due by 15 January. Please reply.").request == :missing
expect review("Hello. Any chance you could pay?").request == :indirect(1)

expect review("Please pay soon.").due == :missing
expect review("Please pay. It was due on 15 January.").due == :missing
expect review("Please pay by 15 January.").due == :definite(day("2027-01-15"))
expect review("Please pay by Friday.").due == :flawed(0, :doubtful(:relative))
expect review("Please pay by the end of March.").due == :flawed(0, :doubtful(:month_end))
expect review("Please pay by 03/02/2027.").due == :flawed(0, :doubtful(:ambiguous))
expect review("Please pay by Monday 15 January.").due == :flawed(0, :doubtful(:wrong_weekday))
expect review("Please pay by 30 February.").due == :flawed(0, :doubtful(:impossible))
expect review("Please pay by 7 January.").due == :flawed(0, :past)
expect review("Please pay. Ideally it would be paid by 15 January.").due == :flawed(1, :hedged)
expect review("Please pay by 15 January. No rush!").due == :flawed(1, :waived)

test "letters that only look ready aren't" {
  letters = [
    "Please send payment details by 15 January.",
    "I need payment confirmation by 15 January.",
    "Please pay so I can book flights before 15 January.",
    "Please pay by 15 January or so.",
    "Please pay by 15 January if you like.",
    "Please pay by 15 January, if convenient.",
    "Please pay by 15 January or whenever.",
    "Please pay by 15 January or 20 January.",
    "Please pay after 15 January.",
    "Please pay, but not before 15 January.",
    "Please pay. Don't pay until 15 January.",
    "Please pay. I will send a new invoice by 15 January.",
    "Please pay. My tax payment is due on 15 January.",
    "I will pay you by 15 January.",
    "I would like to know if you could pay by 15 January.",
    "Please don't pay by 15 January.",
    "Pay online at example.com. It is due on 15 January.",
  ]
  expect letters.filter(text => review(text).is_ready()) == []
}

test "ordinary firm letters are ready" {
  letters = [
    "Invoice 12 was due on 1 December. Please make payment in full by Friday 15th January.",
    "I'd be grateful if you could settle the balance by January 15, 2027.",
    "Kindly arrange payment of $1,200 no later than 2027-01-15.",
    "Please ensure this is paid by 15 Jan.",
    "Please could you arrange for this to be paid by 15 January?",
    "Please send 850 EUR by 15 January.",
    "As I mentioned, please pay by 15 January so I can close my books.",
    "Please pay the invoice for the holiday cards by 15 January.",
    "Please pay the amount I requested by 15 January.",
    "Please pay the attached invoice.\n\nAmount: £850\nDue date: 15/01/2027",
  ]
  expect letters.filter(text => not review(text).is_ready()) == []
}

fn march_review(text: Str) -> Review { Review(Letter(text, first_of_march), [], Account()) }

test "saying that there's no hurry takes the due date away" {
  aside = each("No big rush!", "There's no need to hurry.")
  expect march_review("Please pay by 15 March. {aside}").due == :flawed(1, :waived)
}

expect march_review("Please pay by 15 March. This includes the rush fee.").is_ready()

test "a rush waives the due date just when it's denied in its own clause" (
  choices: [u8; 3],
  fillers: List<u8>,
) {
  denial = pick(
    ["No", "There's no", "I am not", "I am NOT", "You needn’t", "I don't mean to nag"],
    choices[0],
  )
  words: List<Text> = ["big", "in", "any", "need to", "or", "really", "zzz", "a bit"]
  between = fillers[..min(fillers.size, 8)].map(choice => " {pick(words, choice)}").join("")
  haste = pick(["rush", "hurry", "RUSH", "hurry at all", "rush or hurry"], choices[1])
  stop = pick([",", ";", " —", ".", " but"], choices[2])
  asked = "Please pay by 15 March."
  expect march_review("{asked} {denial}{between} {haste}.").due == :flawed(1, :waived)
  expect march_review("{asked} {denial}{between}{stop} {haste}.").due is :definite(_)
  expect march_review("{asked} {haste}{between} {denial}.").due is :definite(_)
}

test "a letter that asks on a condition isn't ready" {
  text = each(
    "Could you pay the £850 by 15 March, if that's possible?",
    "Please pay by 15 March, if that works for you.",
    "Please pay by 15 March if you could.",
    "Please pay by 15 March, unless that's a problem.",
  )
  expect not march_review(text).is_ready()
  expect Sentence.alone(text, first_of_march).kinds.has(:hedge)
}

test "a condition that doesn't let the client off leaves a letter ready" {
  text = each(
    "If you haven't already, please pay by 15 March.",
    "I'd be grateful if you could pay by 15 March.",
    "Please pay by 15 March, and let me know if you have any questions.",
    "Please pay. Unless it is paid by 15 March, I will add a late fee.",
  )
  expect march_review(text).is_ready()
}

test "a letter is ready only if its warning keeps to its due date" {
  text = "Please pay by 15 March. If it isn't paid by 29 March, I will add a late fee."
  expect not march_review(text).is_ready()
  expect march_review(text.replace("29", "15")).is_ready()
}

expect march_review("Please pay invoice 1042 (due 1 February) by 15 March.").is_ready()

test "a second day holds a letter back, unless it's the same, gone by or only recalled" (
  choices: [u8; 4],
) {
  other = pick(
    ["15 March", "28 February", "1 March", "8 March", "2027-03-29", "the end of March"],
    choices[0],
  )
  wanted = pick(
    [
      "If it isn't paid by {other}, I will add a late fee.",
      "If I haven't received it by {other}, I will add a late fee.",
      "If it hasn't arrived by {other}, I will add a late fee.",
      "Ideally it would be paid by {other}.",
      "The rest is due by {other}.",
      "Pay £400 by {other} and £450 by 15 March.",
    ],
    choices[1],
  )
  recalled = pick(
    [
      "I asked you to pay by {other}.",
      "This extends my earlier deadline of {other}.",
      "Invoice 1042, originally due {other}, is unpaid.",
      "Original due date: {other}.",
      "Payment is due by 15 March, not by {other}.",
      "It was meant to be paid by {other}.",
      "I previously requested payment by {other}.",
      "My last reminder requested payment by {other}.",
      "I asked you on 22 February to pay by {other}.",
      "Payment is due by 15 March instead of by {other}.",
    ],
    choices[2],
  )
  asked = "Please pay by 15 March."
  (before, after) = if choices[3] % 2 == 0 { (asked, "") } else { ("", asked) }
  expect march_review("{before} {wanted} {after}").is_ready()
    == (other is "15 March" | "28 February")

  letter = Letter("{before} {recalled} {after}", first_of_march)
  expect Review(letter, [], Account()).due == :definite(day("2027-03-15"))
  expect letter.due() == day("2027-03-15")
}

test "both days are named, with the earlier first" {
  text = each(
    "Please pay £400 by 15 March and £450 by 29 March.",
    "Please pay by 29 March, or ideally by 15 March.",
    "Please pay by 15 March, and no later than Tuesday 29 March.",
  )
  expect march_review(text).due == :flawed(0, :two_days(day("2027-03-15"), day("2027-03-29")))
}

expect march_review("I expect payment within 30 days. Please pay by 15 March.").is_ready()
expect march_review("Please pay by 3 April. Due date: 03/04/2027").is_ready()
expect not march_review("Please pay by 15 March. Due date: 03/04/2027").is_ready()

test "a hedge on the next line still holds a letter back" {
  expect not march_review("Could you pay the £850 by 15 March,\nif you can?").is_ready()
}

test "a letter gets the same verdict if a line ends at a comma, or inside its deadline" {
  marked = each(
    "Please pay by|15|March,|if that's possible.",
    "Please pay the invoice,|If you can. It is due on|15|March.",
    "If that works for you,|please pay before|Monday|15|March.",
    "Hi Tom,|if possible,|Please pay no later than|March|15.",
    "Hi Tom,|please pay,|ideally by|the|15th|of|March.",
    "Please pay by|15|March,|Or whenever.",
    "Please pay within|14|days.",
    "Please pay by 15 March,|or|29|March.",
    "Payment is due by|Monday,|15|March,|unless that's a problem. Please pay.",
    "Dear Tom,|If you haven't already,|please pay by|15|March.",
  )
  parts = marked.split_text("|")
  whole = march_review(parts.join(" "))
  for at in 1..parts.size {
    text = "{parts[..at].join(" ")}\n{parts[at..].join(" ")}"
    broken = march_review(text)
    expect broken.is_ready() == whole.is_ready()
    expect (broken.request is :direct(_)) == (whole.request is :direct(_))
    expect Letter(text, first_of_march).due() == Letter(parts.join(" "), first_of_march).due()
  }
}

test "a date isn't moved to a year in which it would be a good due date" {
  expect review("Please pay by 29 February.").due == :flawed(0, :doubtful(:impossible))
  expect not review("Please pay invoice 12, due 1 June last year.").is_ready()
}

test "a letter that offers a second day isn't ready" {
  letters = [
    "Please pay by 15 March, or 29 March.",
    "Please pay by March 15 or 20.",
    "Please pay £400 by 15 March and £450 on 29 March.",
    "Please pay by 15 March. You have until 29 March.",
    "Please pay by 15 March. If it isn't paid by the 29th, I will add a late fee.",
    "Please pay by 15 March. If it isn't paid by the end of the month, I will add a late fee.",
    "Please pay by 15 March. If it isn't paid by 02/04/2027, I will add a late fee.",
  ]
  expect letters.filter(text => march_review(text).is_ready()) == []
}

// In each of these ways, the day is still to come and no other day is as likely.
fn spelled(day: Date, choice: u8) -> Text {
  is_near = day.month == 3 and 4 <= day.day <= 20
  pick(
    [
      day_and_month(day),
      in_full(day),
      "{day}",
      if is_near { "the {day.day}th" } else { "{day}" },
      if day == day.with_day(31) and day.month == 3 { "the end of the month" } else { "{day}" },
    ],
    choice,
  )
}

test "however a second day is joined on and written, it holds the letter back and counts" (
  choices: [u8; 3],
) {
  other =
    day(pick(["2027-03-08", "2027-03-15", "2027-03-20", "2027-03-31", "2027-04-02"], choices[0]))
  written = spelled(other, choices[1])
  rest = pick(
    [
      " or {written}.",
      ", or {written}.",
      " (or {written}).",
      " — or by {written}.",
      " or, failing that, {written}.",
      ", or at the latest {written}.",
      " and £450 on {written}.",
      ", and the rest on {written}.",
      ". You have until {written}.",
      ". If it isn't paid by {written}, I will add a late fee.",
    ],
    choices[2],
  )
  due = day("2027-03-15")
  letter = Letter("Please pay £400 by 15 March{rest}", first_of_march)
  expect (Review(letter, [], Account()).due is :definite(_)) == (other == due)
  if not written.starts_with("the") { expect letter.due() == max(due, other) }
}

test "a date in figures that could be a later day is never taken as gone by" {
  (first, second) = (each(1..=12), each(1..=12))
  warning = "If it isn't paid by {first}/{second}/2027, I will add a late fee."
  expect march_review("Please pay by 15 March. {warning}").is_ready() == (max(first, second) < 3)
}

test "a day that's no deadline, or could be the same one, leaves a letter ready" {
  text = each(
    "Please pay by 15 March or 10% interest will apply.",
    "Please pay by 15 March, or I will call you on 29 March.",
    "Please pay by 15 March, or on 16 March I will add a late fee.",
    "Please pay by 15 March or a week later I will pause work.",
    "Please pay by 15 March, last year you were late.",
    "Please pay by 15 March, and the prints will go out on 29 March.",
    "Please pay by 15 April. If it isn't paid by the 15th, I will add a late fee.",
    "I asked you to pay by 04/02/2027. Please pay by 15 March.",
    "Please pay invoice 12 (due 04/02/2027) by 15 March.",
    "Please pay by 15 March. You have until 29 March to order prints.",
  )
  expect march_review(text).is_ready()
}

test "a letter that mentions paying, but doesn't ask for it, isn't ready" {
  letters = [
    "I have to buy paint, pay my assistant and cover the rent.",
    "Please reply so I can buy paint and pay my rent.",
    "I expect the payment is already on its way.",
    "Don't feel you need to pay.",
    "Which account will you pay from?",
  ]
  expect letters.filter(text => march_review("{text} It is due by 15 March.").is_ready()) == []
}

test "a letter whose only date is about something else isn't ready" {
  letters = [
    "Please pay the invoice, I sent it on 1 March.",
    "Please pay for the cover that you ordered from me on 1 August.",
    "Please pay the invoice, as I'm travelling until 15 March.",
  ]
  expect letters.filter(text => march_review(text).is_ready()) == []
}

test "an invoice's old due date doesn't pass for the coming one" {
  expect march_review("Please pay invoice 12 (due 1 August).").due == :flawed(0, :past)
  overdue = march_review("Invoice 12 (due 1 August) is overdue. Please pay by 15 March.")
  expect overdue.is_ready() and overdue.due == :definite(day("2027-03-15"))
}

test "a due date needs its year if it's more than 90 days away" {
  expect march_review("Please pay by 30 May.").due == :definite(day("2027-05-30"))
  expect march_review("Please pay by 31 May.").due == :flawed(0, :past)
  expect march_review("Please pay by 31 May 2027.").is_ready()
  expect Letter("Please pay by 5 January.", day("2026-12-15")).due() == day("2027-01-05")
}

test "a date that's wrong on its face isn't ready" {
  expect march_review("Please pay by 15 March '26.").due == :flawed(0, :past)
  expect march_review("Please pay by 15 March (Tuesday).").due
    == :flawed(0, :doubtful(:wrong_weekday))
  expect march_review("Please pay by 15 March '27.").is_ready()
  expect march_review("Please pay by 15 March (Monday).").is_ready()
}

test "a date is ready just when its year is to come and its weekday is right, however written" (
  ahead: u8,
  choices: [u8; 5],
) {
  due = first_of_march.plus_days(ahead % 60) else return
  named = due.plus_days(choices[0] % 2) else return
  [weekday, ..] = in_full(named).words().list() else panic("a full date has four words")
  [number, month] = day_and_month(due).words().list() else panic("a day and month has two")
  date = pick(
    ["{number} {month}", "{month} {number}", "{number} {month[..3]}.", "the {number}th of {month}"],
    choices[1],
  )
  year = pick(
    ["", " 2027", " '27", " ’27", " ‘27", "\n'27", " '26", " ’26", " ‘26", "\n'26"],
    choices[2],
  )
  written = pick(
    [
      "{weekday} {date}{year}",
      "{date}{year} ({weekday})",
      "{date}{year}\n({weekday})",
      "{date}{year} ({weekday[..3]})",
      "{date}{year} ({weekday[..3]}.)",
      "{date}{year} (a {weekday})",
      "{date}{year} ({weekday}, 5pm)",
      "{date}{year}, {weekday}",
      "{date}{year} — {weekday}",
    ],
    choices[3],
  )

  // A full stop after a month may end the sentence, unless a year or a bracket follows it.
  if written.contains(".,") or written.contains(". —") { return }
  rest = pick([".", "", ", or I will add a late fee."], choices[4])
  found = march_review("Please pay by {written}{rest}")
  expect found.is_ready() == (named == due and not year.ends_with("26"))
  expect not found.is_ready() or found.due == :definite(due)
}

expect not march_review("Please pay by 15 March (Monday) or 29 March.").is_ready()
expect march_review("Please pay by 15 March, Friday is my banking day.").is_ready()
expect march_review("Please pay 'by 15 March' 26 days after the invoice.").is_ready()

test "paying no later than a day is a request for payment" {
  text = each(
    "Please pay no later than 15 March.",
    "Could you pay no later than 15 March?",
    "I need you to pay no later than 15 March.",
  )
  expect march_review(text).is_ready() and march_review(text).due == :definite(day("2027-03-15"))
  expect march_review("Please pay no attention to my last email.").request == :missing
}

test "a rush job that's unpaid doesn't mean that there's no rush" {
  unpaid = each("I still haven't been paid for the rush job.", "You haven't paid the rush fees.")
  expect march_review("{unpaid} Please pay {each("", "the £850 ")}by 15 March.").is_ready()
  expect not march_review("Please pay by 15 March. I'm not in a rush.").is_ready()
}

const loose_dates: List<Text> = ["the end of the month", "the end of March", "the 29th"]

test "a loose date in a reason is never a second due date, but a named day still is" (
  choices: [u8; 4],
) {
  join = pick(["as", "because", "since"], choices[0])
  need = pick(
    [
      "I need to close my books by",
      "we need the money by",
      "my accounts must be settled by",
      "payroll is due by",
      "I need to buy paint and pay my assistant by",
      "I need it by Friday or",
    ],
    choices[1],
  )
  text = pick(
    [
      "Please pay by DUE, REASON.",
      "Please pay by DUE REASON.",
      "Please pay by DUE (REASON).",
      "REASON, please pay by DUE.",
      "REASON please pay by DUE.",
      "Please pay, REASON. Payment is due by DUE.",
    ],
    choices[2],
  )
  reasoned = text.replace("REASON", "{join} {need} {pick(loose_dates, choices[3])}")
  letter = Letter(reasoned.replace("DUE", "15 March"), first_of_march)
  expect Review(letter, [], Account()).is_ready() and letter.due() == day("2027-03-15")
  expect Letter(reasoned.replace("DUE", "tomorrow"), first_of_march).due() == day("2027-03-02")
  named = text.replace("REASON", "{join} {need} 29 March").replace("DUE", "15 March")
  expect not march_review(named).is_ready()
}

test "a loose date that only stands near \"as\", \"because\" or \"since\" is still a second one" {
  rest = each(
    ", as I need the money, or by",
    " because I need the money or by",
    ", or as soon as you can before",
    " as I need it and the rest is due by",
    " as I need it and £450 by",
    " as I need it and if it isn't paid by",
    " as I need it so you must pay by",
    ". As agreed payment is due by",
    ". As you know payment is due by",
    ". As it is late please pay by",
    ". It has been unpaid since January and must be paid by",
    ". It has been unpaid since the 1st and must be paid by",
  )
  for date in loose_dates {
    expect march_review("Please pay £400 by 15 March{rest} {date}.").due
      is :flawed(_, :two_days(_, _))
  }
}

test "a loose date in a reason is the deadline if the letter gives no other" {
  text =
    "Please pay{each("", " invoice 12 (due 1 February)")}, as I need it by the end of the month."
  expect march_review(text).due == :flawed(0, :doubtful(:no_month))
  expect Letter(text, first_of_march).due() == day("2027-03-31")
}

test "a far-off day in a request holds a letter back, however it's led up to" {
  rest = each(
    " and £450 by 30 June.",
    " and £450 by Wednesday 30 June.",
    " and £450 by 5pm on June 30.",
    " and £450 by the end of June.",
    " and £450 no later than 30 June.",
    " and £450 on or before 30 June.",
    ", and reply by 30 June.",
  )
  expect march_review("Please pay £400 by 15 March{rest}").due
    == :flawed(0, :far_off(day("2026-06-30")))
}

test "a far-off day leaves a letter ready if it's recalled, has its year or isn't asked for" {
  text = each(
    "I asked you to pay by 30 June. Please pay by 15 March.",
    "Please pay the £850, which was due by 30 June, by 15 March.",
    "I asked you on 1 June to pay by 30 June, so please pay by 15 March.",
    "Please pay by 15 March instead of by 30 June.",
    "Please pay £400 by 15 March and £450 by 30 June 2026.",
    "Please pay invoice 12 (due 30 June) by 15 March.",
    "Please pay by 15 March, as I'm away until 30 June.",
    "Please pay by 15 March. The prints will be ready by 30 June.",
  )
  found = march_review(text)
  expect found.is_ready() and found.due == :definite(day("2027-03-15"))
}

test "of all the days in a year, only those from 180 days ago to yesterday can be a second one" {
  for offset in -274..=90 {
    other = first_of_march.plus_days(offset) else panic("that's in the calendar")
    text = "Please pay £400 by 15 March and £450 by {day_and_month(other)}."
    expect march_review(text).is_ready() == (-180 <= offset < 0 or offset == 14)
  }
}

test "a letter is ready when it matches, whatever other figures stand outside its request" {
  var account = Account(Details { number: "1042", total: 850 })
  thanks = "Thanks for paying invoice 1040. Please pay £850 for invoice 1042 by 15 March."
  expect Review(Letter(thanks, first_of_march), [], account).is_ready()
  account.pay(Payment { amount: 400, day: first_of_march }, first_of_march)
  expect not Review(Letter(thanks, first_of_march), [], account).is_ready()
  fee = "If it isn't paid by then, I will add a £40 late fee."
  text = each(
    "Thanks for the £400. Please pay the remaining £450 of invoice 1042 by 15 March.",
    "Please pay £450 for invoice 1042 by 15 March. {fee}",
  )
  expect Review(Letter(text, first_of_march), [], account).is_ready()
}

const rest_asked = "Please pay £450 for invoice 1042 by 15 March."

fn is_ready_on(account: Account, text: Str) -> Bool {
  Review(Letter(text, first_of_march), [], account).is_ready()
}

test "a wrong figure outside the request holds a letter back, unless the details are blank" {
  slip = each(
    "£850 is still outstanding.",
    "Amount due: £850.",
    "Payment of £850 is due by 15 March.",
    "The amount outstanding on invoice 1042 is £850.",
    "The £580 is now overdue.",
  )
  expect not is_ready_on(toms(paid: 400), "{slip} {rest_asked}")
  expect is_ready_on(Account(), "{slip} {rest_asked}")
}

test "the total, a payment or an amount for something else leaves a letter ready" {
  text = each(
    "Invoice 1042 for £850 is overdue. {rest_asked}",
    "Thanks for the £400 on invoice 1042. {rest_asked}",
    "Of the £850, £450 is still outstanding. {rest_asked}",
    "Payment of £850 was due by 22 February. {rest_asked}",
    "Invoice 1050 for £300 is also outstanding. {rest_asked}",
    "The covers were £425 each. {rest_asked}",
    "{rest_asked} If the balance isn't paid by then, I will add interest at £2 a day.",
  )
  expect is_ready_on(toms(paid: 400), text)
}

const undated = "Please pay £850 for invoice 1042."
const dated = "Please pay £850 for invoice 1042 by 15 March."

fn toms_review(text: Str) -> Review { Review(Letter(text, first_of_march), [], toms()) }

test "a day for something else is no due date" {
  other = each(
    "I must pay my printer by 15 March.",
    "Your next invoice is due on 15 March.",
    "Invoice 1043 is due on 15 March.",
  )
  found = toms_review("{undated} {other}")
  expect found.due == :missing and not found.is_ready()
}

test "a day for this invoice is its due date, in whichever sentence it stands" {
  found = toms_review(
    each(
      "{undated} Invoice 1042 is due on 15 March.",
      "{undated} I need it by 15 March.",
      "{undated} Payment is due by 15 March.",
      "{dated} Your next invoice is due on 29 March.",
      dated.replace(".", " at the latest."),
      dated.replace(".", ", as I'm away from 20 March."),
    )
  )
  expect found.is_ready() and found.due == :definite(day("2027-03-15"))
}

test "a latest day, or the end of a range, is a second due date" {
  (ending, second) = each(
    ("by 15 March, and 29 March at the very latest.", "2027-03-29"),
    ("by 15 March, or by 2pm on 29 March at the latest.", "2027-03-29"),
    ("by March 15–20.", "2027-03-20"),
  )
  found = toms_review("Please pay £850 for invoice 1042 {ending}")
  expect not found.is_ready() and found.due == :flawed(0, :two_days(day("2027-03-15"), day(second)))
}

const other_subjects: List<Text> = [
  "I can't pay my printer",
  "I must transfer money to my printer",
  "my printer needs paying",
  "I must pay my printer",
  "I'll also have to pay the framer",
  "we've got to settle our account",
  "I'm paying my assistant",
  "I must make a payment to my printer",
  "I have bills to pay",
  "I should pay the balance of my loan",
  "my printer must be paid",
  "I will invoice the second cover",
  "I'll be invoicing you £300",
  "I will raise an invoice for the rest",
  "your next invoice is due",
  "the next invoice must be paid",
  "payment of next month's invoice is due",
  "your next invoice, for the cover, is attached and must be paid",
  "invoice 1043 is due",
  "payment of #1043 is due",
  "invoices 1043 and 1044 must be paid",
]

const own_subjects: List<Text> = [
  "I need it", "I must be paid", "payment is due", "invoice 1042 is due", "the £850 is due",
  "invoices 1042 and 1043 are due", "I need invoice 1042 paid", "you should settle it",
  "the invoice that I sent must be paid",
  "I need paying",
]

test "a day counts just when it's for the client's paying of this invoice" (choices: [u8; 3]) {
  (other, own) = (pick(other_subjects, choices[0]), pick(own_subjects, choices[1]))
  lead = pick(["by", "before", "no later than"], choices[2])
  expect toms_review("{undated} {other} {lead} 15 March.").due == :missing
  expect toms_review("{other} {lead} 15 March. {undated}").due == :missing
  expect toms_review("{undated} {own} {lead} 15 March.").is_ready()

  both = Letter("{dated} {other} {lead} 29 March.", first_of_march)
  expect Review(both, [], toms()).is_ready() and both.due() == day("2027-03-15")

  // One sentence can have a day for each, unless it's told by its number alone.
  if other.contains("1043") { return }
  for text in [
    "{other} {lead} 29 March, so {own} {lead} 15 March.",
    "{own} {lead} 15 March, but {other} {lead} 29 March.",
  ] {
    expect Letter("{undated} {text}", first_of_march).due() == day("2027-03-15")
  }
}

test "however a latest day or a range is written, both of its days count" (choices: [u8; 3]) {
  last = 16 + choices[0] % 16
  latest = pick(["at the latest", "at the very latest"], choices[1])
  dash = pick(["–", "-", " – ", " - ", " to ", " through "], choices[1])
  days = pick(
    [
      "15 March, and {last} March {latest}",
      "15 March ({last} March {latest})",
      "15 March, but certainly the {last}th of March, {latest}",
      "15 March, or by 2pm on March {last} {latest}",
      "15 March, or between {last - 1} and {last} March",
      "March 15{dash}{last}",
      "Monday, March 15th{dash}{last}th, 2027",
      "15{dash}{last} March",
      "the 15th{dash}{last}th of March",
      "15 March {dash.trim()} {last} March",
    ],
    choices[2],
  )
  letter = Letter("Please pay £850 for invoice 1042 by {days}.", first_of_march)
  expect Review(letter, [], toms()).due is :flawed(0, :two_days(_, _))
  expect letter.due() == day("2027-03-{last}")
}

test "a latest day holds a letter back even if it's loose or far off, unless it's the same day" {
  expect not toms_review(dated.replace(".", ", and {each("Friday", "30 June")} at the latest."))
    .is_ready()
  expect toms_review(dated.replace(".", ", and I mean 15 March at the latest.")).is_ready()
}

test "a latest day or the end of a range holds a letter back even with no month" {
  days = each(
    "15 March, 20th at the latest",
    "March 15, and 20 at the latest",
    "15 March–20",
    "March 30–2",
  )
  expect toms_review("Please pay £850 for invoice 1042 by {days}.").due
    == :flawed(0, :doubtful(:ambiguous))
}

test "a number or a day that only stands near the due date leaves a letter ready" {
  ending = each(
    "March 15 - 14 days from now.",
    "March 15 – 20% is already late.",
    "March 15 to my account.",
    "15 March, as I'm away from 20–25 March.",
    "15 March, as I'm away 20 March to 25 March.",
    "15 March instead of 29 March at the latest.",
  )
  expect toms_review("Please pay £850 for invoice 1042 by {ending}").is_ready()
}

const unasked = "Invoice 1042 for £850 is overdue."

test "a letter that asks only for news or attention, or only quotes a request, isn't ready" {
  found = toms_review(
    each(
      "{unasked} Could you send me a payment update by 15 March?",
      "{unasked} Please send me the payment status by 15 March.",
      "{unasked} I need payment information by 15 March.",
      "Invoice 1042 for £850 is due by 15 March. Please pay special attention to my new bank details.",
      "Any news?\n\n> {dated}",
    )
  )
  expect found.request == :missing and not found.is_ready()
}

test "a letter that asks for payment is ready, whatever else it asks for or quotes" {
  found = toms_review(
    each(
      "{unasked} Please send payment by 15 March.",
      "{unasked} Please make payment promptly, by 15 March.",
      "{unasked} I need payment in full by 15 March.",
      "{dated}\n\n> {dated}",
      "{dated} Could you send me a payment update?",
    )
  )
  expect found.is_ready()
}

const news: List<Text> = [
  "payment update",
  "payment status",
  "payment information",
  "payment info",
  "payment news",
  "payment status update",
  "payment progress report",
  "payment timeline",
  "payment plan",
  "payment notification",
  "payment commitment",
  "payment due date",
  "payment confirmation",
  "balance update",
  "£850 payment update",
  "update on the payment",
  "status of your payment",
]

test "asking for any news of a payment is like asking for a reply" (choices: [u8; 2]) {
  opening = pick(
    ["Please send me a", "Could you send over the", "Send me your", "I need the", "I'd like your"],
    choices[0],
  )
  asking = "{opening} {pick(news, choices[1])}"
  expect toms_review("{unasked} {asking} by 15 March.").request == :missing
  expect toms_review("{undated} {asking} by 15 March.").due == :missing
  expect toms_review("{dated} {asking} by 8 March.").is_ready()
  expect toms_review("{undated} {asking}, as invoice 1042 is due on 15 March.").is_ready()
  expect toms_review("{asking}, and please pay £850 for invoice 1042 by 15 March.").is_ready()
}

test "paying any sort of attention isn't payment, but paying beside it is" (choices: [u8; 2]) {
  opening = pick(["Please pay", "Pay", "You must pay", "Would you mind paying"], choices[0])
  sort = pick(
    ["", "special", "very close", "zzz", "close and careful", "this your urgent", "a bit more"],
    choices[1],
  )
  heeding = "{opening} {sort} attention to my new bank details"
  expect toms_review("Invoice 1042 for £850 is due by 15 March. {heeding}.").request == :missing
  expect toms_review("{undated} {heeding} by 15 March.").due == :missing
  expect toms_review("{heeding}, and please pay £850 for invoice 1042 by 15 March.").request
    != :missing
}

test "attention that only follows a request for payment leaves it one" {
  rest = each(
    "for the attention of Mina",
    "and pay attention",
    "as it needs attention",
    "£850, attention Mina",
  )
  expect toms_review("Please pay {rest}.").request == :direct(0)
}

test "a request counts just when its line isn't quoted, whatever is on the lines around it" (
  choices: [u8; 4],
) {
  neighbors: List<Text> = [
    "",
    "Any news?",
    "Could you take a look at the message that I sent you last week,",
    "On 25 February 2027 at 10:00, Mina <mina@example.com> wrote:",
  ]
  (above, opening) = (pick(neighbors, choices[0]), pick(["", "Hi Tom. ", "Sorry! "], choices[1]))
  (mark, gap) =
    (pick([">", "> ", ">> ", "  > "], choices[2]), pick(["\n", "\r\n", "\n\n"], choices[3]))
  expect toms_review("{above}{gap}{mark}{opening}{dated}{gap}Mina").request == :missing
  expect toms_review("{mark}{above}{gap}{opening}{dated}{gap}{mark}Mina").is_ready()
}
