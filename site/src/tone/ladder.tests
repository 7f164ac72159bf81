import ../helpers { first_of_march, pick, review, today }
import ../reading/calendar { in_full }
import ../reading/letter { Letter }
import ../reading/marks { pieces_of }
import ./casing { capitalized }

fn ladder_of(text: Str) -> Ladder { Ladder(Draft(text), 0, Sentence.alone(text, today)) }

fn rungs(text: Str) -> List<Text> {
  ladder_of(text).rungs.map(rung => "{rung.firmness} {rung.text}")
}

test "a request keeps what it asks for, on every rung" {
  expect rungs(
    "I was just wondering if you could maybe pay the £850 by 22 January, if that's okay?"
  )
    == [
      "14 I was just wondering if you could maybe pay the £850 by 22 January, if that's okay?",
      "20 Sorry to ask, but is there any chance you could pay the £850 by 22 January?",
      "38 It would be great if you could pay the £850 by 22 January.",
      "52 Could you please pay the £850 by 22 January?",
      "60 Please pay the £850 by 22 January.",
      "72 I need you to pay the £850 by 22 January.",
      "80 I must insist that you pay the £850 by 22 January.",
    ]
}

test "each sort of sentence has a plain rung" {
  (own, plain) = each(
    ("Have you had a chance to look at invoice #12 yet?", "60 Please pay invoice #12."),
    ("Would you mind settling up?", "60 Please settle up."),
    ("Sorry to nag, Tom, but could you pay?", "60 Tom, please pay."),
    ("If you could pay by Friday that would be amazing.", "60 Please pay by Friday."),
    ("PAY ME NOW OR I WILL SUE!!!", "66 Please pay me now or I will sue."),
    ("I'd appreciate payment by 15 January.", "66 I expect payment by 15 January."),
    ("Payment should be made by 15 January.", "60 Payment is due by 15 January."),
    ("I'll have to add a late fee of £40, sorry.", "77 I will add a late fee of £40."),
    ("I won't be able to start new work.", "64 I may not be able to start new work."),
    ("Just a quick reminder that invoice 12 is a bit overdue.", "50 Invoice 12 is overdue."),
    ("I'm fed up with waiting 3 weeks for £850.", "50 I have been waiting 3 weeks for £850."),
    ("This is getting ridiculous.", "50 I am still waiting for payment."),
    ("When will I be paid?", "60 Please pay the invoice."),
    ("Sorry to bother you again!", "50 Thank you for your attention to this."),
    ("No rush at all, I know you're busy.", "50 I would be glad to have this settled."),
  )
  expect rungs(own).has(plain)
}

expect rungs("Hope you're well!") == []
expect rungs("Please don't ignore this.") == ["48 Please don't ignore this."]

expect rungs("I'm so sorry I sent the wrong file.")
  == ["16 I'm so sorry I sent the wrong file.", "22 Sorry I sent the wrong file."]

// "Please pay the invoice today" would set a deadline that she never gave.
expect not rungs("Any news on the invoice today?").any(rung => rung.contains("pay"))

// This looks for the figures as plain text, so it doesn't rely on the page's own reader of facts.
test "every rung of a padded request has its figures as they were written" (
  choices: [u8; 6],
  number: u16,
) {
  opening = pick(
    [
      "Sorry to nag, but could you",
      "I was wondering if you could maybe",
      "This is ridiculous, you must",
      "If possible, please",
    ],
    choices[0],
  )
  amount = pick(
    ["£{number}", "${number},000.50", "{number} EUR", "{number} zł", "ninety quid"],
    choices[1],
  )
  invoice = pick(["#{number}", "INV-{number}", "no. {number}/B", "(ref. NOW-{number})"], choices[2])
  date = pick(["15 January", "Friday, Jan. 15th, 2027", "03/04/2027", "the end of May"], choices[3])
  threat = pick(["", ", or I will add a late fee"], choices[4])
  ending = pick([".", "!!", ", if that's ok?", " (sorry).", ""], choices[5])
  found = rungs("{opening} pay {amount} for invoice {invoice} by {date}{threat}{ending}")
  expect found.size >= 6
  expect found.all(rung => rung.contains("pay {amount} for invoice {invoice} by {date}{threat}"))
}

const vocabulary = "sorry|I'll|won't|not|please|could you|pay|the invoice|is due|by|Friday|15 January|£5|late fee|may|but|if you can|if|unless|rush|end of|maybe|NOW|ridiculous|that|(|)|,|.|?|—|\n|é|-|+|₽|ZAR|or|and|as|on|until|20|the 29th|2/4/2027|next year|I expect|I can|what".split_text(
  "|"
)

test "any jumble of a letter's words has ladders that the draft accepts" (choices: List<u8>) {
  text =
    choices[..min(choices.size, 16)].map(choice => vocabulary[choice % vocabulary.size]).join(" ")
  for position, sentence in Letter(text, today).sentences {
    for rung in Ladder(Draft(text), position, sentence).rungs {
      var draft = Draft(text)
      expect draft.reword(position, rung.text)
      expect draft.reword(position, sentence.text) and draft.text == text
    }
  }
}

test "a fact that has no digits isn't swept away with the apology around it" {
  fact = each(
    "the eight hundred",
    "eighty-five pounds",
    "invoice ABC",
    "#spring",
    "the twenty-first",
    "yesterday",
    "Christmas",
  )
  text = "Sorry to bother you about {fact}{each(".", ", but could you pay?")}"
  expect rungs(text).all(rung => rung.contains(fact)) and not Draft(text).can_cut(0)
}

test "the firmer rungs drop a condition" {
  expect rungs("Could you pay the £850 by 15 March, if that's possible?")[2..] == [
    "44 Could you pay the £850 by 15 March, if that's possible?",
    "52 Could you please pay the £850 by 15 March?",
    "60 Please pay the £850 by 15 March.",
    "72 I need you to pay the £850 by 15 March.",
    "80 I must insist that you pay the £850 by 15 March.",
  ]
}

const clause_words: List<Text> = [
  "that", "works", "you", "can", "could", "isn't", "haven't", "possible", "a problem", "okay",
  "zzz",
]

test "a condition in any words is marked, holds the letter back, and is gone higher up" (
  choices: [u8; 3],
  first: u8,
  rest: List<u8>,
) {
  words = rest[..min(rest.size, 5)].map(choice => " {pick(clause_words, choice)}").join("")
  clause = "{pick(["if", "unless"], choices[0])} {pick(clause_words, first)}{words} for Jo"
  plain = pick(
    ["please pay the £850 by 15 March", "I need payment by 15 March", "payment is due by 15 March"],
    choices[1],
  )
  text = pick(
    [
      "{plain}, {clause}.",
      "{plain} {clause}.",
      "{plain} ({clause}).",
      "{plain} — {clause}!",
      "{clause}, {plain}.",
    ],
    choices[2],
  )
  own = Sentence.alone(text, today)
  expect not review("Please pay. {text}", sent: today).is_ready()
  expect pieces_of(own).filter(piece => piece.kind == :hedge).map(piece => piece.text) == [clause]

  firmness = own.firmness else panic("it asks for payment")
  firmer = ladder_of(text).rungs.filter(rung => rung.firmness > firmness)
  expect firmer.any(rung => rung.text == "{capitalized(plain)}.")
  expect not firmer.any(rung => rung.text.contains("Jo"))

  // One gentle wording brings a hedge of its own.
  expect firmer.all(
    rung => review("Please pay. {rung.text}", sent: today).is_ready()
      != rung.text.contains("ideally")
  )
}

test "every rung keeps the end of a month as she wrote it" {
  found = rungs("Please pay by the end of March.")
  expect found.size == 6 and found.all(rung => rung.contains("by the end of March"))
}

test "no rung takes a currency or a sign off an amount, or changes a code's capitals" {
  (text, fact) = each(
    ("Please pay 850₽.", "850₽"),
    ("A$850 is overdue.", "A$850"),
    ("-£50 is the balance.", "-£50"),
    ("Please pay a bit over £850.", "a bit over £850"),
    ("PAY 850 ZAR NOW", "850 ZAR"),
    ("PAY INVOICE 1042 B NOW", "1042 B"),
  )
  expect rungs(text).size > 1 and rungs(text).all(rung => rung.contains(fact))
}

const currency_signs = ["$", "¢", "£", "֏", "৳", "฿", "₡", "₪", "₫", "€", "₴", "₺", "₽", "₿", "＄"]

// The figure stands where padding is trimmed and capitals change: first, last or in a shout.
test "a figure is on every rung as she wrote it, wherever it stands" (
  choices: [u8; 4],
  number: u16,
) {
  sign = currency_signs[choices[0] % currency_signs.size]
  code = pick(["A", "R", "HK", "ZAR", "PLN", "XQ"], choices[1])
  figure = pick(
    [
      "{number}{sign}",
      "{number} {sign}",
      "{sign}{number}+",
      "-{sign}{number}",
      "{code}{sign}{number}",
      "{number} {code}",
      "[{number}]",
      "{number}-{code}",
    ],
    choices[2],
  )
  text = pick(
    [
      "Please pay {figure}.",
      "Sorry, but could you pay {figure}, if that's ok?",
      "{figure} is still overdue.",
      "I think {figure} is still overdue.",
      "PAY {figure} NOW!",
    ],
    choices[3],
  )
  expect rungs(text).size >= 4 and rungs(text).all(rung => rung.contains(figure))
}

test "an apology doesn't take the month of her invoice with it" {
  text = "Sorry to bother you about the May invoice, but could you pay?"
  expect rungs(text).all(rung => rung.contains("May"))
}

test "no month or weekday is lost, however it's joined to the words around it" (
  days: u16,
  choices: [u8; 2],
) {
  day = today.plus_days(days) else return
  [weekday, _, month, _] = in_full(day).words().list() else panic("a full date has four words")
  name = pick([weekday, month], choices[0])
  fact = pick(
    [
      "the {name} invoice",
      "my {name} bill",
      "{name}'s invoice",
      "{name}’s work",
      "mid-{name}",
      "early {name}",
      "the work for {name}",
      "April/{name}",
      "last month's invoice",
      "yesterday's invoice",
      "the weekend",
      "invoice one",
    ],
    choices[1],
  )
  for text in ["Sorry to nag about {fact}.", "Sorry to nag about {fact}, but could you pay?"] {
    expect rungs(text).all(rung => rung.contains(fact)) and not Draft(text).can_cut(0)
  }
}

test "a rung doesn't turn a warning into a decision, or an offer into a choice" {
  (text, condition) = each(
    ("If you ignore this, I will cancel the contract, so please pay.", "If you ignore this"),
    ("Please pay £850, or £800 if you pay in cash.", "if you pay in cash"),
  )
  expect rungs(text).all(rung => rung.contains(condition))
}

// None of these is a consequence that the reader knows, so the draft's guard can't help.
const outcomes: List<Text> = [
  "I will cancel the contract", "we may tell the guild", "the deal is off", "the rate will go up",
  "I am done", "I'll zzz",
]

test "whatever she makes depend on a condition is never left without it" (choices: [u8; 3]) {
  outcome = pick(outcomes, choices[0])
  condition = pick(
    ["if you ignore this", "unless you act", "if this drags on", "if you don't let me know"],
    choices[1],
  )
  text = pick(
    [
      "{condition}, {outcome}, so please pay.",
      "{condition} {outcome}, so please pay.",
      "{condition}, {outcome} and I need payment.",
      "Please pay, as {outcome} {condition}.",
      "Please pay by 15 March because {outcome} {condition}.",
      "Please pay; {outcome} {condition}.",
      "Please pay, as {outcome}, {condition}.",
      "Please pay, and {condition}, {outcome}.",
      "Please pay, and {condition} {outcome}.",
    ],
    choices[2],
  )
  for rung in rungs(text).map(rung => rung.lower_ascii()) {
    is_said = rung.contains(outcome.lower_ascii())
    expect rung.contains(condition) == is_said

    // What she says that she will do is a consequence, so it isn't dropped either.
    expect is_said or not (outcome.contains("I will") or outcome.contains("we may"))
  }
}

test "another amount or day is never left without its condition" {
  other = each("or £800", "plus £20", "less 5%", "or by 29 March", "but only £400")
  offer = "{other}{each("", ",")} if you use a card"
  expect rungs("Please pay £850 by 15 March, {offer}.").all(rung => rung.contains(offer))
}

test "tuning a warning leaves a promise beside it alone" {
  text = "I will send the files tomorrow, and late fees apply."
  expect rungs(text).all(rung => rung.contains("I will send the files tomorrow"))
}

test "tuning doesn't give away a discount, or charge a fee that may not apply" {
  (text, condition) = each(
    ("If you pay in cash, please pay £800 by 15 March.", "if you pay in cash"),
    ("Please pay £870 by 15 March if you're paying by card.", "if you're paying by card"),
  )
  expect rungs(text).size >= 6 and rungs(text).all(rung => rung.lower_ascii().contains(condition))
  expect Sentence.alone(text, first_of_march).kinds.has(:hedge)
}

test "a condition goes if it isn't about paying, or its sentence has no amount" {
  (plain, condition) = each(
    ("Please pay £850 by 15 March", "if your budget allows"),
    ("Please pay invoice 12 by 15 March", "if you pay in cash"),
    ("Please pay for the 3 sketches by 15 March", "if you pay in cash"),
  )
  expect rungs("{plain} {condition}.").has("60 {plain}.")
}

// Some of these begin with a listed hedge, or with the opening of a request, which are taken off in
// other ways than a whole clause is.
const ways_of_paying: List<Text> = [
  "if you pay in cash", "unless you're paying by card", "if Jo pays by cheque",
  "if it's paid in cash", "if payment is by card", "if it's payable abroad",
  "if you could pay in cash", "if you can possibly pay in cash", "if you like that way of paying",
  "if that's okay and you pay in cash", "if you pay in cash thanks",
]

test "whichever way of paying a price depends on is on every rung, wherever it stands" (
  choices: [u8; 3],
) {
  condition = pick(ways_of_paying, choices[0])
  price = pick(["£800", "800 EUR", "eight hundred pounds", "800 ZAR", "800"], choices[1])
  text = pick(
    [
      "{condition}, please pay {price} by 15 March.",
      "Please pay {price} by 15 March {condition}.",
      "Could you pay {price} by 15 March ({condition})?",
      "Please pay {price}, {condition}, by 15 March.",
      "Sorry to nag, but {condition}, I need you to pay {price}.",
      "Please pay {price} by 15 March, sorry {condition}.",
      "Please pay {price} {condition}, if that suits.",
      "Please pay {price}, but if that's hard, call me, {condition}.",
      "Payment of {price} is due by 15 March {condition}.",
    ],
    choices[2],
  )
  expect rungs(text).all(rung => rung.lower_ascii().contains(condition.lower_ascii()))
  expect rungs(text).size >= 5
  expect Sentence.alone(text, today).kinds.has(:hedge)
}

test "\"if you could pay\" is reworded where it asks, but not where it sets the price" {
  for text in [
    "It is £800 if you could pay in cash.",
    "If you could pay £800 in cash, please pay today.",
  ] {
    expect rungs(text).all(rung => rung.lower_ascii().contains("if you could pay"))
  }

  expect rungs("If you could pay £850 by Friday.").has("60 Please pay £850 by Friday.")
  expect rungs("It is £850, if you could pay by Friday that would be great.")
    .has("60 It is £850, please pay by Friday.")
}

const listed_conditions: List<Text> = [
  "if possible", "if at all possible", "if that's okay", "if it is convenient", "if you can",
  "if that's alright with you", "if it's not too much trouble", "if you like", "if you wish",
  "if you're able", "if convenient", "if you don't mind", "if you get a chance",
  "if that's ok for you", "if you can manage that", "if you can meet the deadline",
]

test "a listed hedge is still one after \"let me know\", and the two go together" (
  choices: [u8; 3],
) {
  condition = pick(listed_conditions, choices[0])
  invitation = pick(
    ["let me know", "please let me know", "just let us know", "could you let me know"],
    choices[1],
  )
  (before, after) = each(
    ("Please pay by 12 March", "."),
    ("Please pay by 12 March, as I am closing my books", "."),
    ("Please pay by 12 March", ", or I will add a late fee."),
    ("Payment is due by 12 March", "."),
  )
  join = pick([", ", ", and ", " and ", ", but ", "; ", " — ", " ("], choices[2])
  text = "{before}{join}{invitation} {condition}{if join == " (" { ")" } else { "" }}{after}"
  own = Sentence.alone(text, today)
  expect not review("Please pay. {text}", sent: today).is_ready()
  expect pieces_of(own).filter(piece => piece.kind == :hedge).map(piece => piece.text)
    == [condition]

  others = ladder_of(text).rungs.filter(rung => not rung.is_own)
  expect others.any(rung => rung.text == "{before}{after}")
    and review("Please pay. {before}{after}", sent: today).is_ready()
  expect not others.any(rung => rung.text.contains("know"))
}

fn firmer(text: Str) -> Text? {
  ladder = ladder_of(text)
  ladder.step(try Sentence.alone(text, today).firmness, :firmer)?.text
}

test "no rung tells the client that he has paid, or gives him an excuse" {
  text = each(
    "Perhaps you have already paid invoice 1042.",
    "Perhaps you have already paid the outstanding balance.",
    "Maybe the invoice never reached you.",
    "Hopefully the payment is already on its way.",
  )
  expect rungs(text) != [] and rungs(text).all(rung => rung.ends_with(" {text}"))
}

expect firmer("I think invoice 1042 is overdue.") == "Invoice 1042 is overdue."
expect firmer("I think I haven't received the payment.") == "I haven't received the payment."

// Each has a place for what she's unsure of.
const doubtings: List<Text> = [
  "perhaps _", "maybe _", "hopefully _", "possibly, _", "probably _", "I think _",
  "I believe that _", "I guess _", "it seems that _", "it looks like _", "I may be wrong, but _",
  "_, I suppose", "_ (I think)", "_, perhaps", "I think maybe _",
]

const concessions: List<Text> = [
  "you have already paid", "you've paid the outstanding balance", "you paid what is overdue",
  "the invoice never reached you", "the invoice got lost", "the payment is on its way",
  "the invoice is not overdue", "nothing is outstanding", "it is no longer unpaid",
  "only £400 is outstanding", "you don't owe the £850", "I owe you £50", "I haven't paid you",
  "you haven't received the invoice", "you haven't been paid", "my invoice was wrong",
  "it is overdue because I sent it late", "it is overdue and the cheque got lost",
  "you have already paid the late fee", "you paid the invoice due on 15 March", "the invoice zzzed",
  "your payment will arrive by 15 March",
]

const arrears: List<Text> = [
  "invoice 1042 is overdue",
  "the invoice for the cover is still unpaid",
  "you still owe £850",
  "£850 remains outstanding",
  "the payment is 30 days late",
  "I haven't been paid",
  "you haven't paid invoice 1042",
  "the invoice hasn't been paid yet",
  "the payment hasn't arrived",
  "I haven't received the £850",
  "I'm still waiting for payment",
  "invoice 1042 is past due",
  "the invoice I sent in January is overdue",
]

const settings: List<Text> = [
  "_.",
  "Sorry to nag, but _!",
  "_, but please pay by 15 March.",
  "_, but if not, could you maybe pay?",
  "Please pay by 15 March, although _.",
  "_, but payment is due by 15 March.",
  "_; otherwise I will add a late fee.",
]

test "a doubt stays beside what it's about, unless that says that she's unpaid" (choices: [u8; 4]) {
  (doubting, setting) = (pick(doubtings, choices[0]), pick(settings, choices[1]))
  conceded = doubting.replace("_", pick(concessions, choices[2]))
  text = capitalized(setting.replace("_", conceded))
  expect rungs(text).all(
    rung => rung.lower_ascii().contains(conceded.lower_ascii())
      or rung == "41 It may have been overlooked."
  )

  unpaid = pick(arrears, choices[3])
  expect rungs(capitalized("{doubting.replace("_", unpaid)}."))
    .any(rung => rung.ends_with(" {capitalized(unpaid)}.") and rung.size == unpaid.size + 4)
}

test "a doubt about the request, its day or a warning goes, though another in the sentence stays" {
  (own, plain) = each(
    (
      "Maybe you've paid, but could you maybe pay today?",
      "Maybe you've paid, but please pay today.",
    ),
    ("Please pay by 15 March, perhaps by card.", "Please pay by 15 March, by card."),
    ("I think payment is due by 15 March.", "Payment is due by 15 March."),
    ("Maybe I will add a late fee.", "I will add a late fee."),
    ("Sorry, but you have probably paid.", "You have probably paid."),
    ("Did you maybe miss my invoice?", "Did you miss my invoice?"),
    ("I think this is ridiculous.", "I am still waiting for payment."),
    ("It probably slipped through the cracks.", "I am still waiting for payment."),
    ("This payment may have been overlooked.", "I am still waiting for payment."),
  )
  expect rungs(own).any(rung => rung.ends_with(plain))
}

test "another invoice's day is no deadline on any rung, though a doubt about it can go" {
  text = "Please pay invoice 1042. I think invoice 1043 is due on 29 January."
  ladder = Ladder(Draft(text), 1, Letter(text, today).sentences[1])
  expect ladder.rungs.map(rung => (rung.firmness, copy rung.text)) == [
    (36, "I may be wrong, but I think invoice 1043 is due on 29 January."),
    (45, "I think invoice 1043 is due on 29 January."),
    (50, "Invoice 1043 is due on 29 January."),
    (56, "To be clear, invoice 1043 is due on 29 January."),
  ]
}
