import ./words { tokenize }

fn asks(text: Str) -> (Opener, Bool)? {
  find_ask(tokenize(text)).map(ask => (ask.opener, ask.is_for_payment))
}

expect asks("Have you had a chance to look at invoice 12?") == (:nudge, true)
expect asks("Sorry, I was just wondering if you could maybe pay?") == (:wondering, true)
expect asks("Would you mind sending the payment?") == (:able, true)
expect asks("Would you be able to pay?") == (:able, true)
expect asks("Could you please transfer £850?") == (:could, true)
expect asks("Please check the invoice and pay it.") == (:please, true)
expect asks("As it is late, I need you to settle it.") == (:needing, true)
expect asks("If you think you need to check it, please pay.") == (:please, true)
expect asks("If you could manage it, I need payment.") == (:requiring, true)
expect asks("Pay me.") == (:command, true)
expect asks("I'd appreciate payment.") == (:would_like, true)
expect asks("I need this paid.") == (:requiring, true)

test "a request for something else isn't a request for payment" {
  rest = each(
    "let me know when you can check and pay",
    "transfer the files",
    "pay attention",
    "don't pay yet",
  )
  expect asks("Please {rest}.") == (:please, false)
}

test "these only look like requests" {
  text = each(
    "Please find my invoice attached.",
    "When will you pay?",
    "If you need to pay by card, tell me.",
    "You don't need to pay.",
    "I need a holiday.",
    "Paying late hurts.",
    "You must be busy.",
    "Would you like to pay later?",
    "Please",
  )
  expect asks(text) is none
}

fn demands_payment(text: Str) -> Bool {
  asks(text) is some((opener, is_for_payment)) and opener.is_direct and is_for_payment
}

test "paying that someone else does, or is only allowed, isn't asked for" {
  who = each(
    "I have to",
    "We need to",
    "Please reply so I can",
    "Please call, as I must",
    "You can",
  )
  join = each(",", " and", ", then", ", and then")
  paying = each("pay my rent", "settle the bill", "send the deposit")
  expect not demands_payment("{who} check the books{join} {paying}.")
  expect demands_payment("{who} check the books, so please {paying}.")
  expect demands_payment("Please check the books{join} {paying}.") or join == ","
}

test "a request that's denied or asked about isn't made" {
  (lead, opening) = each(
    ("I don't think", "you need to"),
    ("Please don't feel that", "you have to"),
    ("I'm not saying", "you must"),
    ("I never said", "I need you to"),
    ("Which account", "will you"),
    ("By what date", "can you"),
    ("Tom, what day of the week", "could you"),
  )
  paying = each("pay", "settle the invoice", "send £850")
  expect not demands_payment("{lead} {opening} {paying}.")
  expect demands_payment("As I have not been paid {opening} {paying}.")
}

test "a guess about the payment isn't a demand for it" {
  payment = each("payment", "the payment", "the £850", "your full payment")
  guess = each("is on its way", "was sent", "has been delayed", "will arrive soon", "got held up")
  expect not demands_payment("I expect {payment} {guess}.")
  expect demands_payment(
    "I expect {payment} {each("by Friday", "to be made", "is made by Friday")}."
  )
}

expect demands_payment("I can't wait any longer, pay the invoice.")
expect demands_payment("I have to close my books, pay me.")

expect demands_payment("Please check what you can and pay.")

test "the words that lead to a deadline never change what's asked for" {
  opening = each("", "Please", "Could you", "You must", "Any chance you could", "Please check and")
  paying = each("pay", "pay me", "settle", "remit", "send £850", "make payment")
  lead = each("by", "before", "on or before", "no later than", "not later than", "within a week of")
  expect asks("{opening} {paying} {lead} 15 March.") == asks("{opening} {paying}.")
}
