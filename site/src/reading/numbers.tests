fn numbers(text: Str, own: Str) -> List<Text> {
  find_numbers(text, tokenize(text), number_key(own)).filter_map(it => copy it.value)
}

test "a number is found after any label, whether it's the invoice's own or another" {
  label = each(
    "invoice ",
    "Invoice #",
    "#",
    "invoice no. ",
    "invoice No.",
    "INVOICE NO. ",
    "invoice number: ",
    "invoice #: ",
    "the invoice (",
    "invoice - ",
    "invoice “",
    "inv. ",
    "ref ",
  )
  number = each("1042", "1024", "10420", "1042-B", "1042 B", "INV-1042", "ABC", "AB 12")
  expect numbers("Please pay {label}{number} by 15 March.", "#1042") == [number_key(number)]
}

test "the invoice's own number is found whatever it looks like" {
  own = each("abc", "Spring cover", "2027-03-01", "27/014", "AB 12", "R&D 4", "No. 5", "may", "é1")
  expect numbers("It is on invoice {own.upper_ascii()}, as you know.", own) == [number_key(own)]
}

test "a figure that's something else isn't the invoice's number" {
  text = each(
    "Please pay £15 by 15 March.",
    "Please pay the invoice 15 days from now.",
    "Please pay the invoice: 15 GBP.",
    "Please pay for 15 sketches in issue #15.",
    "Please pay the invoice ASAP, and this invoice-related fee.",
  )
  expect numbers(text, "15") == []
}

expect numbers("Please pay a7, A8 and INV-9 for B2.", "A7") == ["a7", "a8", "inv-9"]
expect numbers("Please pay invoices 10, 11 and 12, 3 weeks late.", "12") == ["10", "11", "12"]
expect numbers("Please pay invoice 10, 12 prints.", "12") == ["10"]
expect numbers("Invoice 12’s total is £5.", "12") == ["12"]
