import ../helpers { day, first_of_march, pick, today }

test "a letter's firmness is the mean of its scored sentences" {
  letter = Letter("Hi Jo,\nSorry! No rush. Could you pay? Please pay by Friday.\nMina", today)
  expect letter.firmness() == 39  // (22 + 20 + 52 + 60) / 4 is 38.5.
  expect letter.scores(:request) == [52, 60]
}

expect Letter("Hi Jo,", today).firmness() is none
expect Letter("Pay by 20 January. Pay by 12 January.", today).due() == day("2027-01-20")

expect Letter("I expect payment within 30 days. Pay by 12 January.", today).due()
  == day("2027-01-12")

test "any text can be read, on any day" (text: Text, sent: Date) {
  expect Letter(text, sent).sentences.is_empty() == text.is_blank()
}

fn score_of(text: Str) -> Int {
  Letter(text, first_of_march).firmness() else panic("it's unscored")
}

const needing = "I need you to pay by 15 March."

test "facts and a warning don't water a request down" {
  facts = "Invoice 1042 is still unpaid. I've attached the invoice again. The total is £850."
  warning = "If it is not paid, I may need to add a late fee."
  expect score_of("{facts} Please pay it by 15 March. {warning}") == 60

  details = "Invoice: 1042\nAmount: £850\nPayment reference: MO1042"
  expect score_of("Invoice 1042 is still unpaid. I need you to pay it by 15 March.\n{details}")
    == 72
  expect score_of("{needing} I may need to add a late fee.") == 72
}

expect score_of("Sorry to bother you again. {needing}") == 47

const requests: List<Text> = [
  "Any chance you could pay by 15 March?",
  "Please pay by 15 March.",
  needing,
  "You must pay by 15 March or I will sue.",
  "PAY by 15 March!",
]

const plain_facts: List<Text> = [
  "Invoice 1042 is still unpaid.",
  "Amount: £850",
  "It was due on 1 February.",
  "Invoice 1042 (due 1 February) is for the cover.",
  "Due date: 15 March",
]

const warnings: List<Text> = [
  "I might have to pause work.",
  "I may need to add a late fee.",
  "A late fee may apply.",
  "I will take legal action.",
  "To be clear, I may need to pause work.",
  "If it isn't paid by 15 March, I may need to add a late fee.",
  "If you can't pay, I will need to pause work.",
]

const paddings: List<Text> = [
  "Sorry to bother you again.",
  "No rush!",
  "I think it is overdue.",
  "Sorry, but I may need to add a late fee.",
  "Maybe I might have to pause work.",
]

test "a fact leaves a letter's score alone, and a warning never lowers it" (
  choices: [u8; 4],
  others: List<u8>,
) {
  anything = requests + plain_facts + warnings + paddings
  lines = others[..min(others.size, 6)].map(choice => pick(anything, choice))
    + [pick(requests, choices[0])]
  at = choices[1] % (lines.size + 1)
  (above, below) = (lines[..at].join("\n\n"), lines[at..].join("\n\n"))
  score = score_of("{above}\n\n{below}")
  expect score_of("{above}\n\n{pick(plain_facts, choices[2])}\n\n{below}") == score
  expect score_of("{above}\n\n{pick(warnings, choices[3])}\n\n{below}") >= score
}

expect paddings.all(padding => score_of("{needing} {padding}") < 72)

test score_of {
  // With no request, facts and warnings count like any other sentence.
  "It is overdue. I will sue."                                       => 64

  // The warning of 64 is above the request, but below the mean of 60, 77 and 77.
  "Please pay. I will sue. I will pause work. A late fee may apply." => 71

  // Pressure, a new deadline and a wishful one aren't plain facts.
  "I need you to pay. To be clear, it is overdue."                   => 64
  "I need you to pay. It is due by 15 March."                        => 66
  "{needing} It should be paid by 15 March."                         => 60
}

test "where every score counts, the result is their mean, with a half rounded up" (
  scores: List<Firmness>,
) {
  if scores.is_empty() { return }
  mean = F64(scores.sum(score => Int(score))) / F64(scores.size)
  expect F64(mean_of(scores.map(score => Share.counts(score)))) == (mean + 0.5).floor()
}
