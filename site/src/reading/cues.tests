import ./words { tokenize }

fn heard(text: Str) -> List<Tone> { find_cues(tokenize(text)).map(cue => cue.tone) }

expect heard("I’m so sorry, and sorry again") == [:groveling, :apology]
expect heard("No rush, I know you're busy") == [:waiver, :excuse]
expect heard("Maybe it slipped through, if that's ok") == [:softener, :doubt, :condition]
expect heard("To be clear, this is ridiculous") == [:pressure, :heat]
expect heard("It is STILL unpaid") == [:heat]
expect heard("I cannot take BACS from ACME LTD") == []
expect heard("No rush or hurry") == [:waiver]
expect heard("I am in no damn hurry") == [:waiver, :heat]
expect heard("Invoice no 12 includes the rush fee") == []
