import ./words { tokenize }

fn asks(text: Str) -> (Opener, Bool)? {
  find_ask(tokenize(text)).map(ask => (ask.opener, ask.is_for_payment))
}

expect asks("Have you had a chance to look at invoice 12?") == (:nudge, true)
expect asks("Sorry, I was just wondering if you could maybe pay?") == (:wondering, true)
expect asks("Would you mind sending the payment?") == (:able, true)
expect asks("Would you be able to pay?") == (:able, true)
expect asks("Could you please transfer £850?") == (:could, true)
expect asks("Please check the invoice and pay it.") == (:please, true)
expect asks("As it is late, I need you to settle it.") == (:needing, true)
expect asks("If you think you need to check it, please pay.") == (:please, true)
expect asks("If you could manage it, I need payment.") == (:requiring, true)
expect asks("Pay me.") == (:command, true)
expect asks("I'd appreciate payment.") == (:would_like, true)
expect asks("I need this paid.") == (:requiring, true)

test "a request for something else isn't a request for payment" {
  rest = each(
    "let me know when you can check and pay",
    "transfer the files",
    "pay attention",
    "don't pay yet",
  )
  expect asks("Please {rest}.") == (:please, false)
}

test "these only look like requests" {
  text = each(
    "Please find my invoice attached.",
    "When will you pay?",
    "If you need to pay by card, tell me.",
    "You don't need to pay.",
    "I need a holiday.",
    "Paying late hurts.",
    "You must be busy.",
    "Would you like to pay later?",
    "Please",
  )
  expect asks(text) is none
}
