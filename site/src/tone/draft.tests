import ../helpers { blank_key, pick }

const letter = "Hi Jo,\n\nSorry! Pay £850 for INV-7 by 15 January. No rush.\n\nMina"

test "a rewording changes its own sentence and nothing else" {
  var draft = Draft(letter)
  expect draft.reword(2, "Please pay £850 for INV-7 by 15 January.", blank_key)
  expect draft.text == letter.replace("Pay", "Please pay")
}

test "a rewording is refused if it alters a fact, adds a threat or splits the sentence" {
  wording = each(
    "Pay £805 for INV-7 by 15 January.",
    "Pay $850 for INV-7 by 15 January.",
    "Pay £850 for INX-7 by 15 January.",
    "Pay £850 for INV-7 by 15 June.",
    "Pay £850 for INV-7.",
    "Pay £850 for INV-7 by 15 January, or tomorrow.",
    "Pay £850 for INV-7 by 15 January or I will sue.",
    "Look. Pay £850 for INV-7 by 15 January.",
  )
  var draft = Draft(letter)
  expect not draft.reword(2, wording, blank_key) and draft.text == letter
}

test "two sentences with the same wording each remember their own words" {
  var draft = Draft("Sorry! Apologies!")
  expect draft.reword(0, "So sorry.", blank_key) and draft.reword(0, "Thank you.", blank_key)
  expect draft.reword(1, "Thank you.", blank_key)
  expect [0, 1].map(at => draft.own_words(at, "Thank you.")) == ["Sorry!", "Apologies!"]
}

test "cutting keeps the paragraphs, and never takes a fact" {
  var draft = Draft(letter)
  expect not draft.cut(2, blank_key)
  expect draft.cut(3, blank_key) and draft.cut(1, blank_key)
  expect draft.text == "Hi Jo,\n\nPay £850 for INV-7 by 15 January.\n\nMina"
}

test "a consequence is added only if it's the chosen one" {
  var draft = Draft("Please pay.\nMina")
  expect not draft.add(0, "I will sue.", none) and not draft.add(0, "I will sue.", :late_fee)
  expect draft.add(0, "I will sue.", :legal_action)
  expect draft.text == "Please pay. I will sue.\nMina"
}

// In these two, reading the text as a whole shows no change.
test "a cut is refused if the page would then show a new consequence" {
  text = "Payment is late\nFee: £850\n\nYou are late\nSorry!\nfees are listed above."
  expect not Draft(text).can_cut(3, blank_key)
}

test "the line above can't hide a consequence that a rewording adds or drops" {
  (own, wording) = each(
    ("Sorry to bother you.", "A late fee will apply."),
    ("A late fee will apply.", "Sorry to bother you."),
  )
  var draft = Draft("I don't want to nag\n{own}")
  expect not draft.reword(1, wording, blank_key)
  expect not draft.add(0, "Legal action will follow.", none)
}

test "a sentence isn't added in the middle of a fact that runs over two lines" {
  asked = each("Please pay by 15\nMarch.", "Please pay 850\nEUR.", "Please pay invoice\nABC.")
  var draft = Draft("{asked}\nMina")
  expect draft.add(0, "I will sue.", :legal_action)
  expect draft.text == "{asked} I will sue.\nMina"
}

// Each has a rewording, and says whether it holds a fact.
const ordinary: List<(Text, Text, Bool)> = [
  ("Sorry to nag!", "Thank you for your attention.", false),
  ("No rush.", "I would be glad to have this settled.", false),
  ("I might pause work.", "I will pause work.", false),
  ("Could you pay £850 by 15 March?", "Please pay £850 by 15 March.", true),
  ("I think invoice ABC is unpaid.", "Invoice ABC is unpaid.", true),
  ("PAY ME TODAY!", "Please pay me today.", true),
]

// The claims would all hold if the reader found a fact in every word, but then this wouldn't.
test "in an ordinary letter, each harmless edit is made, and to just its own place" (
  first: u8,
  rest: List<u8>,
  choices: [u8; 3],
) {
  rows = ([first] + rest[..min(rest.size, 5)]).map(choice => ordinary[choice % ordinary.size])
  (lines, at) = (rows.map(row => copy row.0), choices[0] % rows.size)
  (own, wording, has_fact) = rows[at]
  gap = pick([" ", "\n", "\n\n"], choices[1])
  chosen = Consequence.all[choices[2] % Consequence.all.size]
  (above, below) = (lines[..at], lines[at + 1..])

  var draft = Draft(lines.join(gap))
  expect draft.reword(at, wording, blank_key)
    and draft.text == (above + [wording] + below).join(gap)
  expect draft.reword(at, own, blank_key) and draft.cut(at, blank_key) != has_fact
  expect draft.text == (if has_fact { lines } else { above + below }).join(gap)

  draft = Draft(lines.join(gap))
  expect draft.add(at, chosen.sentence, chosen)
  expect draft.text == (above + ["{own} {chosen.sentence}"] + below).join(gap)
}

test "a sentence that takes a cut one's place keeps its own words" {
  var draft = Draft("Sorry! Apologies!")
  expect draft.reword(0, "Thank you.", blank_key)
    and draft.cut(0, blank_key)
    and draft.reword(0, "Thank you.", blank_key)
  expect draft.own_words(0, "Thank you.") == "Apologies!"
}

test "a sentence doesn't take the own words of another that reads the same" {
  var draft = Draft("Thank you. Sorry!")
  expect draft.reword(1, "Thank you.", blank_key) and draft.reword(0, "Thanks.", blank_key)
  expect draft.own_words(0, "Thanks.") == "Thank you."
  expect draft.own_words(1, "Thank you.") == "Sorry!"
}

const alike: List<Text> = ["Thank you.", "Sorry!", "No rush."]

// Each row of the model is a sentence as it reads now, and as she wrote it.
test "through any run of edits, each sentence keeps its own words" (steps: List<[u8; 3]>) {
  var rows = alike.map(text => (copy text, copy text))
  var draft = Draft(alike.join(" "))
  for step in steps[..min(steps.size, 12)] {
    (at, wording) = (step[1] % rows.size, pick(alike, step[2]))
    match step[0] % 5 {
      0 if rows.size > 1 => {
        expect draft.cut(at, blank_key)
        _ = rows.remove(at)
      }
      1 => {
        expect draft.add(at, wording, none)
        rows.insert(at + 1, (copy wording, copy wording))
      }
      2 => {
        rows.insert(at, ("Hello there.", "Hello there."))
        draft.retype(rows.map(row => copy row.0).join(" "))
      }
      else => if draft.reword(at, wording, blank_key) { rows[at].0 = wording }
    }

    for position, (now, written) in rows { expect draft.own_words(position, now) == written }
  }
}

test "an invoice's number is kept even if it looks like an ordinary word" {
  var draft = Draft("Sorry to chase invoice spring. Please pay.")
  expect draft.can_cut(0, blank_key) and not draft.cut(0, "spring")
  expect not draft.reword(
    0,
    each("Sorry to chase this.", "Sorry to chase invoice Spring."),
    "spring",
  )
  expect draft.reword(0, "I am chasing invoice spring.", "spring")
}

test "a draft isn't started from a letter with a consequence, whichever way that's read" {
  var draft = Draft("")
  text = each("I will sue.", "I would rather not\nA late fee will apply.", "Take legal\nAction.")
  expect not draft.start_from(text) and draft.text == ""
}

test "a draft that's started afresh forgets the words that were tuned in it before" {
  var draft = Draft("Sorry!")
  expect draft.reword(0, "Thank you.", blank_key)
  draft.text = ""
  expect draft.start_from("Thank you.") and draft.own_words(0, "Thank you.") == "Thank you."
}
