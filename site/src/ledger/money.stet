// Sums of money, and how they're read and written.
import json { Json }

pub table Currency | sign: Str | code: Str {
  pounds           | "£"       | "GBP"
  dollars          | "$"       | "USD"
  euros            | "€"       | "EUR"
}

pub Currency is Json

pub type Sum = Decimal(2)

// What a total or a payment can be.
pub type Amount = Sum where 0 < it < 1_000_000_000

pub data Money { currency: Currency, sum: Sum }

// As in "£850" or "€1,200.50".
pub fn Money.text(self) -> Text { "{@currency.sign}{figure_of(@sum)}" }

pub fn figure_of(sum: Sum) -> Text {
  (whole, pence) = ((sum.units / 100).with_commas(), sum.units % 100)
  if pence == 0 { whole } else { "{whole}.{pence.zero_pad(2)}" }
}

const marks = ascii_set(".,")

// A last point or comma before one or two digits begins the pence, and any other groups thousands.
pub fn read_figure(figure: Str) -> Sum? {
  (groups, pence) = try split_figure(figure)
  Sum.read("{groups.join("")}.{pence}")
}

// The groups of digits before the pence, and then the pence.
fn split_figure(figure: Str) -> (List<Text>, Text)? {
  parts: List<Text> = figure.split_in(marks).map(part => Text(part))
  if parts.any(part => part.is_empty() or not part.bytes.all(byte => byte.is_digit())) {
    return none
  }

  last = parts.size - 1
  if last > 0 and parts[last].size <= 2 { (parts[..last], parts[last]) } else { (parts, "0") }
}

pub type BadAmount = unreadable | too_precise | too_small | too_large

// Reads a total or a payment from its field. This is stricter than a letter's reading, since
// "100.005" there is more likely a slip than a hundred thousand.
pub fn read_amount(typed: Str, currency: Currency) -> Amount {
  bare = typed.trim().trim_prefix(currency.sign).trim()
  if bare.starts_with("-") { fail BadAmount.too_small }
  figure: Text = if bare.starts_with(".") { "0{bare}" } else { bare }
  (groups, _) = split_figure(figure) else fail BadAmount.unreadable
  if figure.split_text(".") is [_, decimals] and decimals.size > 2 and not decimals.has(',') {
    fail BadAmount.too_precise
  }

  if groups.size > 1 and not is_in_thousands(groups) { fail BadAmount.unreadable }
  sum = read_figure(figure) else fail BadAmount.too_large
  if sum == 0 { fail BadAmount.too_small }
  Amount.of(sum) else fail BadAmount.too_large
}

fn is_in_thousands(groups: [Text]) -> Bool {
  groups[0].size <= 3 and not groups[0].starts_with("0") and groups[1..].all(it => it.size == 3)
}
