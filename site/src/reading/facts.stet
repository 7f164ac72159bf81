// Finds the amounts, dates and invoice numbers that a change of tone has to leave alone.
import time { Date }
import unicode
import ./calendar { month_number }
import ./dates { find_dates }
import ./phrases { Phrases }
import ./words { Span, Token, quote, tokenize, word_at }

pub type FactKind = amount | date | invoice | number

pub data Fact { kind: FactKind, run: Span }

const currency_marks = Phrases(["£|$|€|¥|₹|₩|₦|₱|gbp|usd|eur|aud|cad|nzd|chf|jpy|inr|sek|nok|dkk"])
const currency_names = Phrases(["pound|pounds|quid|dollar|dollars|bucks|euro|euros|yen|rupees|kr"])

const number_words = Phrases([
  "one|two|three|four|five|six|seven|eight|nine|ten|eleven|twelve|thirteen|fourteen|fifteen",
  "sixteen|seventeen|eighteen|nineteen|twenty|thirty|forty|fifty|sixty|seventy|eighty|ninety",
  "hundred|thousand and?",
])

const invoice_labels = Phrases(["invoice|invoices|inv|ref|reference no|number? .|:?"])

// Where a date stands in a sentence doesn't depend on the day that it's read from.
const any_day = Date.from_day_number(0)

pub fn find_facts(tokens: [Token]) -> List<Fact> {
  date_ends = Map.of(find_dates(tokens, any_day), date => (date.run.start, date.run.end))
  var facts = List<Fact>(), at = 0
  while at < tokens.size {
    if fact_at(tokens, at, date_ends.get(at)) is some((kind, end)) {
      facts.push(Fact { kind, run: Span { start: at, end } })
      at = end
    } else {
      at += 1
    }
  }

  facts
}

// Every fact in a text, in order and as it's written. Only a date's case is ignored, so that
// "TODAY" can be calmed to "today".
pub fn facts_in(text: Str) -> List<Text> {
  tokens = tokenize(text)
  find_facts(tokens).map(fact => {
    written = quote(text, tokens, fact.run.start, fact.run.end)
    if fact.kind == :date { unicode.lower(written) } else { written }
  })
}

// Returns the fact's kind and the token after it.
fn fact_at(tokens: [Token], at: Int, date_end: Int?) -> (FactKind, Int)? {
  token = tokens[at]
  if amount_end(tokens, at) is some(end) { return (:amount, end) }
  if date_end is some(end) { return (:date, end) }
  if token.word == "#" and has_digit_at(tokens, at + 1) { return (:invoice, at + 2) }
  if is_month(tokens, at) { return (:date, at + 1) }
  if not token.has_digit() { return none }
  is_invoice = token.word.starts_with("inv") or invoice_labels.start_before(tokens, at) is not none
  (if is_invoice { :invoice } else { :number }, at + 1)
}

// Reads "£850", "850 EUR" or "eight hundred pounds".
fn amount_end(tokens: [Token], at: Int) -> Int? {
  if currency_marks.end_from(tokens, at) is some(end) and has_digit_at(tokens, end) {
    return end + 1
  }

  end = if tokens[at].has_digit() { at + 1 } else { number_words.skip(tokens, at) }
  if end == at { return none }
  if currency_marks.end_from(tokens, end) is some(next) and not has_digit_at(tokens, next) {
    return next
  }

  currency_names.end_from(tokens, end)
}

fn is_month(tokens: [Token], at: Int) -> Bool {
  if tokens[at].word == "may" {
    return word_at(tokens, at - 1) is "in" | "since" | "of" | "from"
  }

  month_number(tokens[at].word) is not none
}

fn has_digit_at(tokens: [Token], at: Int) -> Bool { tokens.get(at)?.has_digit() else false }
