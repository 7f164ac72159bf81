import ../helpers { pick, today }
import ./marks { pieces_of }

test "each reading finds something that the other misses" {
  wrapped = Substance("It is dated 15\nMarch.")
  expect wrapped.whole.facts == ["15\nmarch"] and wrapped.shown_facts() == ["15", "march"]
  unstopped = Substance("I would rather not\nA late fee will apply.")
  expect unstopped.whole.consequences == [] and unstopped.shows(:late_fee)
}

const lines: List<Text> = [
  "Please pay £850 by 15", "March", "I would rather not", "A late fee will apply", "It is late",
  "Fee: 90", "EUR", "See invoice", "ABC", "No", "Legal action is next", "Will not do",
]

test "the guard finds what the page marks, and the readings differ only without a stop" (
  choices: List<u8>,
  ending: u8,
) {
  stop = pick(["\n", "\n\n", ". ", "?\n", "!\n\n"], ending)
  text = choices[..min(choices.size, 8)].map(choice => pick(lines, choice)).join(stop)
  (ours, page) = (Substance(text), Letter(text, today))
  marked = page.sentences.flat_map(sentence => pieces_of(sentence)).filter(piece => piece.is_fact)
  listed = Consequence.all.filter(it => page.find_threat(it) is not none)
  expect ours.shown_facts().map(fact => fact.lower_ascii())
    == marked.map(piece => piece.text.lower_ascii())
  expect Consequence.all.filter(it => ours.shows(it)) == listed
  if not stop.is_blank() { expect ours.whole.consequences == listed }

  // A full stop can be an abbreviation's, as in "inv. ABC".
  if stop is "?\n" | "!\n\n" { expect ours.whole.facts == ours.shown_facts() }
}
