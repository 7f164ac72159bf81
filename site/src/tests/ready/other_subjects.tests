// A day that's for something else than the client's paying of this invoice.
import ../../helpers { day, first_of_march, pick, review, toms, toms_letter, toms_request }
import ../../reading/letter { Letter }
import ../../review/readiness { Review }

const other_subjects: List<Text> = [
  "I can't pay my printer",
  "I must transfer money to my printer",
  "my printer needs paying",
  "I must pay my printer",
  "I'll also have to pay the framer",
  "we've got to settle our account",
  "I'm paying my assistant",
  "I must make a payment to my printer",
  "I have bills to pay",
  "I should pay the balance of my loan",
  "my printer must be paid",
  "I will invoice the second cover",
  "I'll be invoicing you £300",
  "I will raise an invoice for the rest",
  "your next invoice is due",
  "the next invoice must be paid",
  "payment of next month's invoice is due",
  "your next invoice, for the cover, is attached and must be paid",
  "invoice 1043 is due",
  "payment of #1043 is due",
  "invoices 1043 and 1044 must be paid",
]

const own_subjects: List<Text> = [
  "I need it", "I must be paid", "payment is due", "invoice 1042 is due", "the £850 is due",
  "invoices 1042 and 1043 are due", "I need invoice 1042 paid", "you should settle it",
  "the invoice that I sent must be paid",
  "I need paying",
]

test "a letter whose only date is about something else isn't ready" {
  letters = [
    "Please pay the invoice, I sent it on 1 March.",
    "Please pay for the cover that you ordered from me on 1 August.",
    "Please pay the invoice, as I'm travelling until 15 March.",
  ]
  expect letters.filter(text => review(text).is_ready()) == []
}

test "a day for something else is no due date" {
  other = each(
    "I must pay my printer by 15 March.",
    "Your next invoice is due on 15 March.",
    "Invoice 1043 is due on 15 March.",
  )
  found = review("{toms_request} {other}", account: toms())
  expect found.due == :missing and not found.is_ready()
}

test "a day for this invoice is its due date, in whichever sentence it stands" {
  found = review(
    each(
      "{toms_request} Invoice 1042 is due on 15 March.",
      "{toms_request} I need it by 15 March.",
      "{toms_request} Payment is due by 15 March.",
      "{toms_letter} Your next invoice is due on 29 March.",
      toms_letter.replace(".", " at the latest."),
      toms_letter.replace(".", ", as I'm away from 20 March."),
    ),
    account: toms(),
  )
  expect found.is_ready() and found.due == :definite(day("2027-03-15"))
}

test "a day counts just when it's for the client's paying of this invoice" (choices: [u8; 3]) {
  (other, own) = (pick(other_subjects, choices[0]), pick(own_subjects, choices[1]))
  lead = pick(["by", "before", "no later than"], choices[2])
  expect review("{toms_request} {other} {lead} 15 March.", account: toms()).due == :missing
  expect review("{other} {lead} 15 March. {toms_request}", account: toms()).due == :missing
  expect review("{toms_request} {own} {lead} 15 March.", account: toms()).is_ready()

  both = Letter("{toms_letter} {other} {lead} 29 March.", first_of_march)
  expect Review(both, [], toms()).is_ready() and both.due() == day("2027-03-15")

  // One sentence can have a day for each, unless it's told by its number alone.
  if other.contains("1043") { return }
  for text in [
    "{other} {lead} 29 March, so {own} {lead} 15 March.",
    "{own} {lead} 15 March, but {other} {lead} 29 March.",
  ] {
    expect Letter("{toms_request} {text}", first_of_march).due() == day("2027-03-15")
  }
}
