// The ladder of each sort of sentence. What its rungs keep and drop is tested in tests/ladders.
import ../helpers { blank_key, today }
import ../reading/letter { Letter }
import ../tests/ladders/rungs { rung_texts, rungs }

test "a request keeps what it asks for, on every rung" {
  expect rungs(
    "I was just wondering if you could maybe pay the £850 by 22 January, if that's okay?"
  )
    == [
      (14, "I was just wondering if you could maybe pay the £850 by 22 January, if that's okay?"),
      (20, "Sorry to ask, but is there any chance you could pay the £850 by 22 January?"),
      (38, "It would be great if you could pay the £850 by 22 January."),
      (52, "Could you please pay the £850 by 22 January?"),
      (60, "Please pay the £850 by 22 January."),
      (72, "I need you to pay the £850 by 22 January."),
      (80, "I must insist that you pay the £850 by 22 January."),
    ]
}

test "each sort of sentence has a plain rung" {
  (own, firmness, plain) = each(
    ("Have you had a chance to look at invoice #12 yet?", 60, "Please pay invoice #12."),
    ("Would you mind settling up?", 60, "Please settle up."),
    ("Sorry to nag, Tom, but could you pay?", 60, "Tom, please pay."),
    ("If you could pay by Friday that would be amazing.", 60, "Please pay by Friday."),
    ("PAY ME NOW OR I WILL SUE!!!", 66, "Please pay me now or I will sue."),
    ("I'd appreciate payment by 15 January.", 66, "I expect payment by 15 January."),
    ("Payment should be made by 15 January.", 60, "Payment is due by 15 January."),
    ("I'll have to add a late fee of £40, sorry.", 77, "I will add a late fee of £40."),
    ("I won't be able to start new work.", 64, "I may not be able to start new work."),
    ("Just a quick reminder that invoice 12 is a bit overdue.", 50, "Invoice 12 is overdue."),
    ("I'm fed up with waiting 3 weeks for £850.", 50, "I have been waiting 3 weeks for £850."),
    ("This is getting ridiculous.", 50, "I am still waiting for payment."),
    ("When will I be paid?", 60, "Please pay the invoice."),
    ("Sorry to bother you again!", 50, "Thank you for your attention to this."),
    ("No rush at all, I know you're busy.", 50, "I would be glad to have this settled."),
  )
  expect rungs(own).has((firmness, plain))
}

expect rungs("Hope you're well!") == []
expect rungs("Please don't ignore this.") == [(48, "Please don't ignore this.")]

expect rungs("I'm so sorry I sent the wrong file.")
  == [(16, "I'm so sorry I sent the wrong file."), (22, "Sorry I sent the wrong file.")]

// "Please pay the invoice today" would set a deadline that she never gave.
expect not rung_texts("Any news on the invoice today?").any(rung => rung.contains("pay"))

test "tuning a warning leaves a promise beside it alone" {
  text = "I will send the files tomorrow, and late fees apply."
  expect rung_texts(text).all(rung => rung.contains("I will send the files tomorrow"))
}

const vocabulary = "sorry|I'll|won't|not|please|could you|pay|the invoice|is due|by|Friday|15 January|£5|late fee|may|but|if you can|if|unless|rush|end of|maybe|NOW|ridiculous|that|(|)|,|.|?|—|\n|é|-|+|₽|ZAR|or|and|as|on|until|20|the 29th|2/4/2027|next year|I expect|I can|what".split_text(
  "|"
)

test "any jumble of a letter's words has ladders that the draft accepts" (choices: List<u8>) {
  text =
    choices[..min(choices.size, 16)].map(choice => vocabulary[choice % vocabulary.size]).join(" ")
  for position, sentence in Letter(text, today).sentences {
    for rung in Ladder(Draft(text), position, sentence, blank_key).rungs {
      var draft = Draft(text)
      expect draft.reword(position, rung.text, blank_key)
      expect draft.reword(position, sentence.text, blank_key) and draft.text == text
    }
  }
}
