import ./facts { facts_in }

fn sureness(text: Str) -> Int? {
  tokens = tokenize(text)
  find_resolve(tokens, try find_threats(tokens).first())?.firmness
}

expect consequences_in("I'll charge interest and take you to court.") == [:late_fee, :legal_action]
expect consequences_in("I won't be able to start any new work.") == [:paused_work]
expect consequences_in("If I have not been paid I will add a late fee.") == [:late_fee]
expect consequences_in("I won't add a late fee.") == []
expect consequences_in("Sue, thanks for your interest in the Orchard Court collection.") == []
expect sureness("I might have to add a late fee.") == 51
expect sureness("After 1 May, a late fee will apply.") == 77
expect sureness("Late fees apply.") is none

test "each stock sentence threatens its own consequence alone, and has no figures" {
  consequence = Consequence.all[each(0..Consequence.all.size)]
  expect consequences_in(consequence.sentence) == [consequence]
  expect facts_in(consequence.sentence) == []
}

test "a consequence that's ruled out isn't a threat" {
  text = each("No late fee will apply.", "A late fee will not apply.", "I may not add a late fee.")
  expect consequences_in(text) == []
}

test "a warning is as sure as its own words, whatever is promised before it" {
  promise = each("I will send the files", "We might be away", "I may need to call")
  join = each(", and", " and", ", but", ";", ", so", ", though")
  warning = each("late fees apply", "a late fee may apply", "interest will accrue", "I might sue")
  expect sureness("{promise}{join} {warning}.") == sureness("{warning}.")
}

expect sureness("I may, with regret, add a late fee.") == 64
expect sureness("I may stop replying and add a late fee.") == 64
expect sureness("I will have no choice but to add a late fee.") == 70
