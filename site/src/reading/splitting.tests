fn split(text: Str) -> List<Str> { sentence_spans(text).map(span => text[span.start..span.end]) }

expect split("") == []

expect split("Hi Jo,\n\nSorry! Is it paid?\n\nBest,\nMina")
  == ["Hi Jo,", "Sorry!", "Is it paid?", "Best,", "Mina"]

expect split("hi jo,\nplease pay. thanks") == ["hi jo,", "please pay.", "thanks"]
expect split("Pay £8.50 by 4 Jan. Thank you.") == ["Pay £8.50 by 4 Jan.", "Thank you."]
expect split("Dr. Roy has invoice no. 12, due Jan. 15.").size == 1
expect split("Well... maybe not.").size == 1
expect split("You said “soon.” It is late!!! Pay.") == ["You said “soon.”", "It is late!!!", "Pay."]

test "a sentence that a mail program wrapped stays whole" {
  wrapped = "I was wondering whether you could pay the invoice for the cover by\nFriday 15 January."
  expect split("{wrapped}\nThank you.") == [wrapped, "Thank you."]
}

test "a greeting, a signature or an address is no part of the line beside it" {
  lines = each(
    ["Hi Tom,", "If you can, please pay."],
    ["Please pay by 15 March,", "Mina"],
    ["Please pay by 15 March", "May"],
    ["Please pay by 15 March", "2000 High Street"],
    ["Please pay invoice 12", "May"],
  )
  expect split(lines.join("\n")) == lines
}
