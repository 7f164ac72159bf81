import ../helpers { pick, today, toms_letter }

// Each is a sentence, and what's left of it.
const parted: List<(Text, Text)> = [
  ("Please pay £850 by 15 March, or I will add a £40 late fee.", "Please pay £850 by 15 March."),
  ("Please pay by card or a transfer, or else I’ll sue you.", "Please pay by card or a transfer."),
  ("Please pay by 15 March, or a £40 late fee will apply.", "Please pay by 15 March."),
  ("Please pay (in full); otherwise, a late fee will apply.", "Please pay (in full)."),
  ("Could you pay by 15 March in order to avoid a late fee?", "Could you pay by 15 March?"),
  ("To avoid legal action, please pay by 15 March.", "Please pay by 15 March."),
  ("Please pay, or I will tell your boss, or I will sue.", "Please pay."),
  ("Please settle it, otherwise I will add £12.50 interest.", "Please settle it."),
]

const warnings: List<Text> = [
  "If it isn’t paid by then, I may need to pause work on the next cover.",
  "I will withhold the usage rights.",
  "After 20 March, a £40 late fee will apply.",
  "I will add £12.50 of interest.",
  "I will pass this to a collection agency, and take legal action.",
  "Please pay £890, including the late fee, by 15 March.",
  "To avoid a late fee, if you pay in cash, please pay £800.",
]

const harmless: List<Text> = [
  "Sorry to bother you, Zoë.",
  "Please pay £850 for invoice 1042 by 22 February.",
  "Please pay by cheque, or I can take a card.",
  "I won't add a late fee.",
  "Thanks for your interest in the Orchard Court collection.",
]

test "a request is parted from its warning" {
  (written, left) = parted[each(0..parted.size)]
  expect without_warnings(written, today) == left
}

test "any other warning goes with its sentence, and the paragraphs stay" {
  warning = warnings[each(0..warnings.size)]
  text = each("Hi,\n\nPay up. {warning}\n\nMina\n", "Hi,\n\nPay up.\n\n{warning}\n\nMina\n")
  expect without_warnings(text, today) == "Hi,\n\nPay up.\n\nMina\n"
  expect without_warnings(warning, today) == ""
}

test "a warning is found wherever the lines break" {
  (text, left) = each(
    ("Pay up.\n\nI will take legal\nAction.\n\nMina", "Pay up.\n\nMina"),
    ("I would rather not\nA late fee will apply.\n\nMina", "I would rather not\n\nMina"),
    ("Pay up. You are late\nI will sue.\nfees are listed above.", "Pay up."),
  )
  expect without_warnings(text, today) == left
}

test "a letter loses its warnings and nothing else" (choices: List<u8>, spacing: u8) {
  rows =
    harmless.map(text => (copy text, copy text)) + warnings.map(text => (copy text, "")) + parted
  drawn = choices[..min(choices.size, 8)].map(choice => rows[choice % rows.size])
  gap = pick([" ", "\n\n", "\r\n\r\n"], spacing)
  expect without_warnings(drawn.map(row => copy row.0).join(gap), today)
    == drawn.map(row => copy row.1).filter(text => text != "").join(gap)
}

const scraps: List<Text> = [
  "please pay", "late", "Late", "fee", "I will sue", "or", "to avoid", "£9", "add", "interest",
  "é", ",", ";", ".", "(", ")", "\n", "\n\n", "\u{200B}",
]

test "however garbled a letter is, its threats go, and nothing hangs" (
  choices: List<u8>,
  spacing: u8,
) {
  text = choices[..min(choices.size, 40)].map(it => pick(scraps, it)).join(pick([" ", ""], spacing))
  rest = without_warnings(text, today)
  expect rest.size <= text.size and not rest.contains(" I will sue ")
}

test "no part of a warning comes over as a demand, or is left hanging" {
  warning = each(
    "If this goes to court, you must pay my costs as well.",
    "If I add a late fee, you must pay £890.",
    "If it remains unpaid I will:\n- add a late fee\n- pause work",
  )
  expect without_warnings("{toms_letter} {warning}", today) == toms_letter
}

const outcomes: List<Text> = [
  "add a late fee",
  "pause work",
  "take legal action",
  "withhold the usage rights",
  "add £12.50 interest",
]

test "a request is parted from an opening consequence just when it's the way to avoid it" (
  choices: [u8; 4],
) {
  outcome = pick(outcomes, choices[0])
  demand = pick(["Please pay £850.", "You must pay my costs.", "Please reply."], choices[1])
  join = pick([", ", ",\n", ": ", "; ", " — ", ":\n- "], choices[2])
  opening = pick(
    ["If I", "Should I", "Once I", "As I may", "I will", "If I can't avoid it and"],
    choices[3],
  )
  expect without_warnings("{toms_letter} {opening} {outcome}{join}{demand}\n\nMina", today)
    == "{toms_letter}\n\nMina"
  expect without_warnings("To avoid having me {outcome}{join}{demand}", today).trim_prefix("- ")
    == demand
}

fn as_list(items: [Text], style: u8, gap: Str) -> Text {
  lines = List.filled_by(items.size, at => {
    marker = pick(["- ", "* ", "• ", "  – ", "{at + 1}. ", "{at + 1}) ", ""], style)
    "{gap}{marker}{items[at]}"
  })

  lines.join("")
}

test "a lead-in goes just when its whole list does, however the list is set out" (
  choices: [u8; 4],
  first: u8,
  rest: List<u8>,
) {
  items = ([first] + rest[..min(rest.size, 3)]).map(it => capitalized(pick(outcomes, it)))
  gap = pick(["\n", "\r\n", "\n\n"], choices[0])
  list = as_list(items, choices[1], gap)

  // A list that's set apart by blank lines can only be told by its markers.
  if list.starts_with("\n\n{items[0]}") { return }
  lead_in = pick(
    [
      "{toms_letter} If it remains unpaid I will:",
      "{toms_letter}\n\nI will:",
      "{toms_letter}\n\nIf I hear nothing, these are my next steps:",
      toms_letter.replace(".", ", or I will:"),
    ],
    choices[2],
  )
  ending = pick(["", "\n\nMina", "\n\nThank you.\n\n- Mina"], choices[3])
  expect without_warnings("{lead_in}{list}{ending}", today) == "{toms_letter}{ending}"

  mixed = "{toms_letter}\n\nI will:{as_list(["Call you"] + items, choices[1], gap)}"
  expect without_warnings(mixed, today)
    .starts_with("{toms_letter}\n\nI will:{as_list(["Call you"], choices[1], gap)}")
}
