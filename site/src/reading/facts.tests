fn kinds(text: Str) -> List<FactKind> { find_facts(tokenize(text)).map(fact => fact.kind) }

expect facts_in("Pay £1,250.00 for invoice #1042 by Friday 15 January.")
  == ["£1,250.00", "#1042", "friday 15 january"]

expect facts_in("850 EUR, 90€ or eight hundred and fifty pounds")
  == ["850 EUR", "90€", "eight hundred and fifty pounds"]

expect facts_in("It may be the one from May, or November") == ["may", "november"]
expect facts_in("Sorry to bother you!") == []
expect kinds("Invoice 1042 £850") == [:invoice, :amount]
expect kinds("INV-7 and invoice no. 8 are 30 days late") == [:invoice, :invoice, :date]
expect kinds("Account 12345678") == [:number]
expect facts_in("Pay invoice ABC and INV-B, but pay the invoice NOW") == ["ABC", "INV-B"]
expect facts_in("eighty-five pounds or US$90") == ["eighty-five pounds", "US$90"]
