// The firmer rungs drop a condition that only hedges the request.
import ../../helpers { pick, review, today }
import ../../reading/marks { pieces_of }
import ../../reading/sentence { Sentence }
import ../../tone/casing { capitalized }
import ./rungs { ladder_of, rungs }

const clause_words: List<Text> = [
  "that", "works", "you", "can", "could", "isn't", "haven't", "possible", "a problem", "okay",
  "zzz",
]

const listed_conditions: List<Text> = [
  "if possible", "if at all possible", "if that's okay", "if it is convenient", "if you can",
  "if that's alright with you", "if it's not too much trouble", "if you like", "if you wish",
  "if you're able", "if convenient", "if you don't mind", "if you get a chance",
  "if that's ok for you", "if you can manage that", "if you can meet the deadline",
]

test "the firmer rungs drop a condition" {
  expect rungs("Could you pay the £850 by 15 March, if that's possible?")[2..] == [
    (44, "Could you pay the £850 by 15 March, if that's possible?"),
    (52, "Could you please pay the £850 by 15 March?"),
    (60, "Please pay the £850 by 15 March."),
    (72, "I need you to pay the £850 by 15 March."),
    (80, "I must insist that you pay the £850 by 15 March."),
  ]
}

test "a condition in any words is marked, holds the letter back, and is gone higher up" (
  choices: [u8; 3],
  first: u8,
  rest: List<u8>,
) {
  words = rest[..min(rest.size, 5)].map(choice => " {pick(clause_words, choice)}").join("")
  clause = "{pick(["if", "unless"], choices[0])} {pick(clause_words, first)}{words} for Jo"
  plain = pick(
    ["please pay the £850 by 15 March", "I need payment by 15 March", "payment is due by 15 March"],
    choices[1],
  )
  text = pick(
    [
      "{plain}, {clause}.",
      "{plain} {clause}.",
      "{plain} ({clause}).",
      "{plain} — {clause}!",
      "{clause}, {plain}.",
    ],
    choices[2],
  )
  own = Sentence.alone(text, today)
  expect not review("Please pay. {text}", sent: today).is_ready()
  expect pieces_of(own).filter(piece => piece.kind == :hedge).map(piece => piece.text) == [clause]

  firmness = own.firmness else panic("it asks for payment")
  firmer = ladder_of(text).rungs.filter(rung => rung.firmness > firmness)
  expect firmer.any(rung => rung.text == "{capitalized(plain)}.")
  expect not firmer.any(rung => rung.text.contains("Jo"))

  // One gentle wording brings a hedge of its own.
  expect firmer.all(
    rung => review("Please pay. {rung.text}", sent: today).is_ready()
      != rung.text.contains("ideally")
  )
}

test "a listed hedge is still one after \"let me know\", and the two go together" (
  choices: [u8; 3],
) {
  condition = pick(listed_conditions, choices[0])
  invitation = pick(
    ["let me know", "please let me know", "just let us know", "could you let me know"],
    choices[1],
  )
  (before, after) = each(
    ("Please pay by 12 March", "."),
    ("Please pay by 12 March, as I am closing my books", "."),
    ("Please pay by 12 March", ", or I will add a late fee."),
    ("Payment is due by 12 March", "."),
  )
  join = pick([", ", ", and ", " and ", ", but ", "; ", " — ", " ("], choices[2])
  text = "{before}{join}{invitation} {condition}{if join == " (" { ")" } else { "" }}{after}"
  own = Sentence.alone(text, today)
  expect not review("Please pay. {text}", sent: today).is_ready()
  expect pieces_of(own).filter(piece => piece.kind == :hedge).map(piece => piece.text)
    == [condition]

  others = ladder_of(text).rungs.filter(rung => not rung.is_own)
  expect others.any(rung => rung.text == "{before}{after}")
    and review("Please pay. {before}{after}", sent: today).is_ready()
  expect not others.any(rung => rung.text.contains("know"))
}

test "a condition goes if it isn't about paying, or its sentence has no amount" {
  (plain, condition) = each(
    ("Please pay £850 by 15 March", "if your budget allows"),
    ("Please pay invoice 12 by 15 March", "if you pay in cash"),
    ("Please pay for the 3 sketches by 15 March", "if you pay in cash"),
  )
  expect rungs("{plain} {condition}.").has((60, "{plain}."))
}
