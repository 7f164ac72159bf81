import ./words { tokenize }

// An amount that has no value is given as it's written, in brackets.
fn amounts(text: Str) -> List<Text> {
  find_amounts(text, tokenize(text)).map(it => it.value?.text() else "[{it.written}]")
}

test "an amount is the same however it's written" {
  (sign, code, name) = each(("£", "GBP", "pounds"), ("$", "USD", "dollars"), ("€", "EUR", "euros"))
  figure = each("1200.5", "1,200.50", "1.200,50")
  forms = [
    "{sign}{figure}",
    "{sign} {figure}",
    "{figure}{sign}",
    "{figure} {code}",
    "{figure}\u{a0}{code}",
    "{figure}{code}",
    "{code} {figure}",
    "{code}{figure}",
    "{figure} {name}",
    "{sign}{figure} {code}",
  ]
  expect forms.filter(form => amounts("Please pay {form} by 15 March.") != ["{sign}1,200.50"]) == []
}

test "an amount that only looks like one of those has no value" {
  written = each(
    "eight hundred and fifty pounds",
    "850",
    "850 CHF",
    "A$850",
    "$850 CAD",
    "CAD $850",
    "£850 EUR",
    "£850k",
    "£850 thousand",
    "£850 000",
    "850 pounds 50",
    "-£850",
    "£850+",
  )
  expect amounts("Please pay {written} by 15 March.") == ["[{written}]"]
}

expect amounts("It is 1 850 EUR.") == ["[1 850 EUR]"]
expect amounts("Please pay the remaining 580.") == ["[580]"]
expect amounts("Please pay invoice 12 850 EUR, and £40 on 15 March.") == ["€850", "£40"]
expect amounts("Please pay £850 14 days from now, or EUR 990.") == ["£850", "€990"]

expect amounts(
  each("Please pay the 2 overdue invoices.", "Please pay A7 for 3 covers.", "Pay 27/014.")
) == []

expect amounts("Please pay 100% of it, which is 580 francs.") == ["[580 francs]"]
