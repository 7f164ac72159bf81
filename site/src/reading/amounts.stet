// Works out what each amount in a sentence comes to.
import ../ledger/money { Currency, Money, read_figure }
import ./consequences { fee_words }
import ./facts { Fact, Figure, find_facts, is_cardinal }
import ./figure_words { before_sum, currency_qualifiers }
import ./phrases { Phrases }
import ./words { Span, Token, quote, word_at }

table currency_named(word: Str) -> Currency? {
  "£" or "gbp" or "gb" or "pound" or "pounds" or "quid" => :pounds
  "$" or "usd" or "us" or "dollar" or "dollars" or "bucks" => :dollars
  "€" or "eur" or "euro" or "euros" => :euros
  else                              => none
}

// As in "£850 thousand".
const scales = Phrases(["hundred|thousand|grand|k|million|m|billion|bn"])

const counted = Phrases(["last|remaining|outstanding|overdue|unpaid? invoice|invoices|bills", "%"])

// An amount in words, in another currency or in none has no value.
pub fn find_amounts(text: Str, tokens: [Token]) -> List<Figure<Money>> {
  facts = find_facts(tokens)
  var found = List<Figure<Money>>(), end = 0
  for fact in facts {
    if fact.run.start < end or not is_sum(tokens, fact) { continue }
    run = widened(tokens, facts, fact.run)
    found.push(Figure {
      written: quote(text, tokens, run.start, run.end),
      start: tokens[run.start].start,
      value: value_of(tokens[run.start..run.end]),
      is_fee: is_fee(tokens, run),
    })

    end = run.end
  }

  found
}

// As in "a £40 late fee", "£12.50 of interest" or "interest of £12.50".
fn is_fee(tokens: [Token], run: Span) -> Bool {
  next = if word_at(tokens, run.end) == "of" { run.end + 1 } else { run.end }
  fee_words.end_from(tokens, next) is not none
    or (word_at(tokens, run.start - 1) == "of"
      and fee_words.start_before(tokens, run.start - 1) is not none)
}

// Besides the usual amounts, there's "850GBP", "850 ZAR" and "pay 850".
fn is_sum(tokens: [Token], fact: Fact) -> Bool {
  if fact.kind != :number { return fact.kind == :amount }
  (start, end) = (fact.run.start, fact.run.end)
  word = tokens[start].word
  is_quantity = read_figure(word.trim_suffix("k").trim_suffix("p")) is not none or is_cardinal(word)
  is_asked =
    before_sum.start_before(tokens, start) is not none and counted.end_from(tokens, end) is none
  (is_quantity and is_asked)
    or value_of(tokens[start..end]) is not none
    or (tokens[start].has_digit() and currency_qualifiers.end_from(tokens, end) is not none)
}

// Takes in whatever else belongs to the amount, such as the other half of "£1 200".
fn widened(tokens: [Token], facts: [Fact], run: Span) -> Span {
  var start = run.start, end = run.end
  leads_group = word_at(tokens, start - 1).size <= 3
    and is_plain_figure(tokens, start - 1)
    and is_plain_figure(tokens, start)
  if is_free(facts, start - 1)
      and (leads_group or currency_qualifiers.end_from(tokens, start - 1) is not none) {
    start -= 1
  }

  while is_free(facts, end) and goes_on(tokens, end) { end += 1 }
  Span { start, end }
}

fn goes_on(tokens: [Token], at: Int) -> Bool {
  currency_qualifiers.end_from(tokens, at) is not none
    or scales.end_from(tokens, at) is not none
    or (is_plain_figure(tokens, at) and word_at(tokens, at + 1) != "%")
}

fn is_plain_figure(tokens: [Token], at: Int) -> Bool {
  read_figure(word_at(tokens, at)) is not none
}

// Whether this token is no part of an amount, a date or an invoice number.
fn is_free(facts: [Fact], at: Int) -> Bool {
  not facts.any(fact => fact.kind != :number and fact.run.has(at))
}

// It has to be one figure, and nothing else but names for one currency.
fn value_of(tokens: [Token]) -> Money? {
  words = tokens.flat_map(token => split_code(token.word))
  [sum] = words.filter_map(word => read_figure(word)) else return none
  currencies = words.filter_map(word => currency_named(word))
  currency = try currencies.first()
  if currencies.count(it => it == currency) + 1 == words.size {
    Money { currency, sum }
  } else {
    none
  }
}

// As in "GBP850" or "850euros".
fn split_code(word: Str) -> List<Text> {
  first = word.bytes.find_where(byte => byte.is_digit()) else return [word]
  end = (word.bytes.find_last_where(byte => byte.is_digit()) else first) + 1
  parts: List<Text> = [word[..first], word[first..end], word[end..]]
  parts.filter(part => not part.is_empty())
}
