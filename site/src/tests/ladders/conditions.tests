// Every rung keeps a condition that a price, an offer or a warning depends on.
import ../../helpers { first_of_march, pick, today }
import ../../reading/sentence { Sentence }
import ./rungs { rung_texts, rungs }

// Some of these begin with a listed hedge, or with the opening of a request, which are taken off in
// other ways than a whole clause is.
const ways_of_paying: List<Text> = [
  "if you pay in cash", "unless you're paying by card", "if Jo pays by cheque",
  "if it's paid in cash", "if payment is by card", "if it's payable abroad",
  "if you could pay in cash", "if you can possibly pay in cash", "if you like that way of paying",
  "if that's okay and you pay in cash", "if you pay in cash thanks",
]

// None of these is a consequence that the reader knows, so the draft's guard can't help.
const outcomes: List<Text> = [
  "I will cancel the contract", "we may tell the guild", "the deal is off", "the rate will go up",
  "I am done", "I'll zzz",
]

test "tuning doesn't give away a discount, or charge a fee that may not apply" {
  (text, condition) = each(
    ("If you pay in cash, please pay £800 by 15 March.", "if you pay in cash"),
    ("Please pay £870 by 15 March if you're paying by card.", "if you're paying by card"),
  )
  expect rung_texts(text).size >= 6
    and rung_texts(text).all(rung => rung.lower_ascii().contains(condition))
  expect Sentence.alone(text, first_of_march).kinds.has(:hedge)
}

test "whichever way of paying a price depends on is on every rung, wherever it stands" (
  choices: [u8; 3],
) {
  condition = pick(ways_of_paying, choices[0])
  price = pick(["£800", "800 EUR", "eight hundred pounds", "800 ZAR", "800"], choices[1])
  text = pick(
    [
      "{condition}, please pay {price} by 15 March.",
      "Please pay {price} by 15 March {condition}.",
      "Could you pay {price} by 15 March ({condition})?",
      "Please pay {price}, {condition}, by 15 March.",
      "Sorry to nag, but {condition}, I need you to pay {price}.",
      "Please pay {price} by 15 March, sorry {condition}.",
      "Please pay {price} {condition}, if that suits.",
      "Please pay {price}, but if that's hard, call me, {condition}.",
      "Payment of {price} is due by 15 March {condition}.",
    ],
    choices[2],
  )
  expect rung_texts(text).all(rung => rung.lower_ascii().contains(condition.lower_ascii()))
  expect rung_texts(text).size >= 5
  expect Sentence.alone(text, today).kinds.has(:hedge)
}

test "\"if you could pay\" is reworded where it asks, but not where it sets the price" {
  for text in [
    "It is £800 if you could pay in cash.",
    "If you could pay £800 in cash, please pay today.",
  ] {
    expect rung_texts(text).all(rung => rung.lower_ascii().contains("if you could pay"))
  }

  expect rungs("If you could pay £850 by Friday.").has((60, "Please pay £850 by Friday."))
  expect rungs("It is £850, if you could pay by Friday that would be great.")
    .has((60, "It is £850, please pay by Friday."))
}

test "another amount or day is never left without its condition" {
  other = each("or £800", "plus £20", "less 5%", "or by 29 March", "but only £400")
  offer = "{other}{each("", ",")} if you use a card"
  expect rung_texts("Please pay £850 by 15 March, {offer}.").all(rung => rung.contains(offer))
}

test "a rung doesn't turn a warning into a decision, or an offer into a choice" {
  (text, condition) = each(
    ("If you ignore this, I will cancel the contract, so please pay.", "If you ignore this"),
    ("Please pay £850, or £800 if you pay in cash.", "if you pay in cash"),
  )
  expect rung_texts(text).all(rung => rung.contains(condition))
}

test "whatever she makes depend on a condition is never left without it" (choices: [u8; 3]) {
  outcome = pick(outcomes, choices[0])
  condition = pick(
    ["if you ignore this", "unless you act", "if this drags on", "if you don't let me know"],
    choices[1],
  )
  text = pick(
    [
      "{condition}, {outcome}, so please pay.",
      "{condition} {outcome}, so please pay.",
      "{condition}, {outcome} and I need payment.",
      "Please pay, as {outcome} {condition}.",
      "Please pay by 15 March because {outcome} {condition}.",
      "Please pay; {outcome} {condition}.",
      "Please pay, as {outcome}, {condition}.",
      "Please pay, and {condition}, {outcome}.",
      "Please pay, and {condition} {outcome}.",
    ],
    choices[2],
  )
  for rung in rung_texts(text).map(rung => rung.lower_ascii()) {
    is_said = rung.contains(outcome.lower_ascii())
    expect rung.contains(condition) == is_said

    // What she says that she will do is a consequence, so it isn't dropped either.
    expect is_said or not (outcome.contains("I will") or outcome.contains("we may"))
  }
}
