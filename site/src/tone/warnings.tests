import ../helpers { pick, today }

// Each is a sentence, and what's left of it.
const parted: List<(Text, Text)> = [
  ("Please pay £850 by 15 March, or I will add a £40 late fee.", "Please pay £850 by 15 March."),
  ("Please pay by card or a transfer, or else I’ll sue you.", "Please pay by card or a transfer."),
  ("Please pay by 15 March, or a £40 late fee will apply.", "Please pay by 15 March."),
  ("Please pay (in full); otherwise, a late fee will apply.", "Please pay (in full)."),
  ("Could you pay by 15 March in order to avoid a late fee?", "Could you pay by 15 March?"),
  ("To avoid legal action, please pay by 15 March.", "Please pay by 15 March."),
  ("Please pay, or I will tell your boss, or I will sue.", "Please pay."),
  ("Please settle it, otherwise I will add £12.50 interest.", "Please settle it."),
]

const warnings: List<Text> = [
  "If it isn’t paid by then, I may need to pause work on the next cover.",
  "I will withhold the usage rights.",
  "After 20 March, a £40 late fee will apply.",
  "I will add £12.50 of interest.",
  "I will pass this to a collection agency, and take legal action.",
  "Please pay £890, including the late fee, by 15 March.",
  "To avoid a late fee, if you pay in cash, please pay £800.",
]

const harmless: List<Text> = [
  "Sorry to bother you, Zoë.",
  "Please pay £850 for invoice 1042 by 22 February.",
  "Please pay by cheque, or I can take a card.",
  "I won't add a late fee.",
  "Thanks for your interest in the Orchard Court collection.",
]

test "a request is parted from its warning" {
  (written, left) = parted[each(0..parted.size)]
  expect without_warnings(written, today) == left
}

test "any other warning goes with its sentence, and the paragraphs stay" {
  warning = warnings[each(0..warnings.size)]
  text = each("Hi,\n\nPay up. {warning}\n\nMina\n", "Hi,\n\nPay up.\n\n{warning}\n\nMina\n")
  expect without_warnings(text, today) == "Hi,\n\nPay up.\n\nMina\n"
  expect without_warnings(warning, today) == ""
}

test "a warning is found wherever the lines break" {
  (text, left) = each(
    ("Pay up.\n\nI will take legal\nAction.\n\nMina", "Pay up.\n\nMina"),
    ("I would rather not\nA late fee will apply.\n\nMina", "I would rather not\n\nMina"),
    ("Pay up. You are late\nI will sue.\nfees are listed above.", "Pay up."),
  )
  expect without_warnings(text, today) == left
}

test "a letter loses its warnings and nothing else" (choices: List<u8>, spacing: u8) {
  rows =
    harmless.map(text => (copy text, copy text)) + warnings.map(text => (copy text, "")) + parted
  drawn = choices[..min(choices.size, 8)].map(choice => rows[choice % rows.size])
  gap = pick([" ", "\n\n", "\r\n\r\n"], spacing)
  expect without_warnings(drawn.map(row => copy row.0).join(gap), today)
    == drawn.map(row => copy row.1).filter(text => text != "").join(gap)
}

const scraps: List<Text> = [
  "please pay", "late", "Late", "fee", "I will sue", "or", "to avoid", "£9", "add", "interest",
  "é", ",", ";", ".", "(", ")", "\n", "\n\n", "\u{200B}",
]

test "however garbled a letter is, its threats go, and nothing hangs" (
  choices: List<u8>,
  spacing: u8,
) {
  text = choices[..min(choices.size, 40)].map(it => pick(scraps, it)).join(pick([" ", ""], spacing))
  rest = without_warnings(text, today)
  expect rest.size <= text.size and not rest.contains(" I will sue ")
}

const request = "Please pay £850 for invoice 1042 by 15 March."

test "no part of a warning comes over as a demand, or is left hanging" {
  warning = each(
    "If this goes to court, you must pay my costs as well.",
    "If I add a late fee, you must pay £890.",
    "If it remains unpaid I will:\n- add a late fee\n- pause work",
  )
  expect without_warnings("{request} {warning}", today) == request
}
