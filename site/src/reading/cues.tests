import ./words { tokenize }

fn heard(text: Str) -> List<Tone> { find_cues(tokenize(text)).map(cue => cue.tone) }

expect heard("I’m so sorry, and sorry again") == [:groveling, :apology]
expect heard("No rush, I know you're busy") == [:waiver, :excuse]
expect heard("Maybe it slipped through, if that's ok") == [:softener, :mishap, :condition]
expect heard("To be clear, this is ridiculous") == [:pressure, :heat]
expect heard("It is STILL unpaid") == [:heat]
expect heard("I cannot take BACS from ACME LTD") == []
expect heard("No rush or hurry") == [:waiver]
expect heard("I am in no damn hurry") == [:waiver, :heat]
expect heard("Invoice no 12 includes the rush fee") == []

test "\"rush\" is no waiver directly before a kind of job or fee, and still is anywhere else" {
  denial = each("I haven't been paid for the", "There's no sign of the", "This is not a")
  thing = "{each("job", "fee", "order", "charge", "rate", "work")}{each("", "s", "'s")}"
  expect heard("{denial} rush {thing}") == [] and heard("{denial} Rush {thing.upper_ascii()}") == []
  for rest in [
    "rush, {thing}",
    "rush on the {thing}",
    "hurry {thing}",
    "rush {thing} or any rush",
  ] {
    expect heard("{denial} {rest}") == [:waiver]
  }
}
