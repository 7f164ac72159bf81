// Every rung keeps her doubt about a statement, unless that says that she's unpaid.
import ../../helpers { blank_key, pick, today }
import ../../reading/letter { Letter }
import ../../reading/sentence { Sentence }
import ../../tone/casing { capitalized }
import ../../tone/draft { Draft }
import ../../tone/ladder { Ladder }
import ./rungs { ladder_of, rung_texts, rungs }

// Each has a place for what she's unsure of.
const doubtings: List<Text> = [
  "perhaps _", "maybe _", "hopefully _", "possibly, _", "probably _", "I think _",
  "I believe that _", "I guess _", "it seems that _", "it looks like _", "I may be wrong, but _",
  "_, I suppose", "_ (I think)", "_, perhaps", "I think maybe _",
]

const concessions: List<Text> = [
  "you have already paid", "you've paid the outstanding balance", "you paid what is overdue",
  "the invoice never reached you", "the invoice got lost", "the payment is on its way",
  "the invoice is not overdue", "nothing is outstanding", "it is no longer unpaid",
  "only £400 is outstanding", "you don't owe the £850", "I owe you £50", "I haven't paid you",
  "you haven't received the invoice", "you haven't been paid", "my invoice was wrong",
  "it is overdue because I sent it late", "it is overdue and the cheque got lost",
  "you have already paid the late fee", "you paid the invoice due on 15 March", "the invoice zzzed",
  "your payment will arrive by 15 March",
]

const arrears: List<Text> = [
  "invoice 1042 is overdue",
  "the invoice for the cover is still unpaid",
  "you still owe £850",
  "£850 remains outstanding",
  "the payment is 30 days late",
  "I haven't been paid",
  "you haven't paid invoice 1042",
  "the invoice hasn't been paid yet",
  "the payment hasn't arrived",
  "I haven't received the £850",
  "I'm still waiting for payment",
  "invoice 1042 is past due",
  "the invoice I sent in January is overdue",
]

const settings: List<Text> = [
  "_.",
  "Sorry to nag, but _!",
  "_, but please pay by 15 March.",
  "_, but if not, could you maybe pay?",
  "Please pay by 15 March, although _.",
  "_, but payment is due by 15 March.",
  "_; otherwise I will add a late fee.",
]

fn firmer(text: Str) -> Text? {
  ladder = ladder_of(text)
  ladder.step(try Sentence.alone(text, today).firmness, :firmer)?.text
}

expect firmer("I think invoice 1042 is overdue.") == "Invoice 1042 is overdue."
expect firmer("I think I haven't received the payment.") == "I haven't received the payment."

test "no rung tells the client that he has paid, or gives him an excuse" {
  text = each(
    "Perhaps you have already paid invoice 1042.",
    "Perhaps you have already paid the outstanding balance.",
    "Maybe the invoice never reached you.",
    "Hopefully the payment is already on its way.",
  )
  expect rung_texts(text) == [text]
}

test "a doubt stays beside what it's about, unless that says that she's unpaid" (choices: [u8; 4]) {
  (doubting, setting) = (pick(doubtings, choices[0]), pick(settings, choices[1]))
  conceded = doubting.replace("_", pick(concessions, choices[2]))
  text = capitalized(setting.replace("_", conceded))
  for (firmness, wording) in rungs(text) {
    expect wording.lower_ascii().contains(conceded.lower_ascii())
      or (firmness, wording) == (41, "It may have been overlooked.")
  }

  unpaid = pick(arrears, choices[3])
  expect rung_texts(capitalized("{doubting.replace("_", unpaid)}.")).has("{capitalized(unpaid)}.")
}

test "a doubt about the request, its day or a warning goes, though another in the sentence stays" {
  (own, plain) = each(
    (
      "Maybe you've paid, but could you maybe pay today?",
      "Maybe you've paid, but please pay today.",
    ),
    ("Please pay by 15 March, perhaps by card.", "Please pay by 15 March, by card."),
    ("I think payment is due by 15 March.", "Payment is due by 15 March."),
    ("Maybe I will add a late fee.", "I will add a late fee."),
    ("Sorry, but you have probably paid.", "You have probably paid."),
    ("Did you maybe miss my invoice?", "Did you miss my invoice?"),
    ("I think this is ridiculous.", "I am still waiting for payment."),
    ("It probably slipped through the cracks.", "I am still waiting for payment."),
    ("This payment may have been overlooked.", "I am still waiting for payment."),
  )
  expect rung_texts(own).has(plain)
}

test "another invoice's day is no deadline on any rung, though a doubt about it can go" {
  text = "Please pay invoice 1042. I think invoice 1043 is due on 29 January."
  ladder = Ladder(Draft(text), 1, Letter(text, today).sentences[1], blank_key)
  expect ladder.rungs.map(rung => (rung.firmness, copy rung.text)) == [
    (36, "I may be wrong, but I think invoice 1043 is due on 29 January."),
    (45, "I think invoice 1043 is due on 29 January."),
    (50, "Invoice 1043 is due on 29 January."),
    (56, "To be clear, invoice 1043 is due on 29 January."),
  ]
}
