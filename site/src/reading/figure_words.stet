// The words that show a figure to be an amount or an invoice number.
//
// They come in pairs, since figures are read for two jobs. The first list of each pair is for
// facts.stet, which finds what a change of tone has to leave alone. The second is for amounts.stet
// or numbers.stet, which work out what a figure means for the fifth check. So a word that's added
// to the first can take a rung off a ladder, and one added to the second can hold a letter back.
import ./phrases { Phrases }

const common_codes = "gbp|usd|eur|aud|cad|nzd|chf|jpy|inr|sek|nok|dkk"

// These are part of an amount, as in "850 EUR" or "US $850". The list can be short, since any short
// word in capitals is kept with the figure beside it, as in "850 ZAR".
pub const currency_codes = Phrases([common_codes, "us|au|ca|nz|hk $"])

// These change what the amount beside them means. The list has to be longer, or "$850 SGD" would
// pass for the $850 that's owed.
pub const currency_qualifiers = Phrases([
  "{common_codes}|sgd|hkd|twd|mxn|brl|egp|zar",
  "canadian|australian|swiss|francs|pesos|rand|yuan|kronor|kroner|zloty",
])

// After these, a bare number may be a price, and a condition on it stays on every rung. "Send" is
// here because a wrong guess costs little.
pub const before_price = Phrases(["pay|paying|send|transfer me|us? the?", "payment of"])

// After these, a bare number is a sum that's checked against what's owed. "Send" isn't here, or
// "Please send 3 copies" would have a wrong figure. The list above lacks "settle", "remit" and the
// rest for no such reason, and README.md gives that as a limit.
pub const before_sum = Phrases([
  "pay|paying|settle|transfer|remit me|us? the? full|remaining|outstanding|overdue?",
  "payment|balance|sum|amount|total of",
])

const invoice_words = "invoice|invoices|inv|ref|reference"

// These make a fact of a number that has no digit, as in "invoice ABC". One with a digit is a fact
// with or without a label, and the guard keeps the open invoice's own number after either list.
pub const plain_labels = Phrases(["{invoice_words} no|number? .|:?"])

// The fifth check goes by the label even for "1042", so it has to know every way to write one.
pub const any_labels = Phrases([
  "{invoice_words} .? (? no|nos|nr|nº|number|numbers|#? .|:|-|–? \"|“|'|‘? #?",
  "invoice|reference number is #?",
  "#",
])
