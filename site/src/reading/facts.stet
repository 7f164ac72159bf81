// Finds the amounts, dates and invoice numbers that a change of tone has to leave alone.
import unicode
import ./calendar { month_number, weekday_number }
import ./cues { is_shouted }
import ./dates { any_day, find_dates }
import ./figure_words { before_price, currency_codes, plain_labels }
import ./phrases { Phrases }
import ./words { Span, Token, quote, tokenize, touches_next, word_at }

pub type FactKind = amount | date | invoice | number

pub data Fact { kind: FactKind, run: Span }

// An amount or an invoice number, with what it means if that's known. `start` is a byte offset.
// `is_fee` says that it's the amount of a late fee or of interest.
pub data Figure<T> { written: Text, start: Int, value: T?, is_fee: Bool = false }

const currency_names = Phrases(["pound|pounds|quid|dollar|dollars|bucks|euro|euros|yen|rupees|kr"])

const cardinals = """
  one two three four five six seven eight nine ten eleven twelve thirteen fourteen fifteen sixteen
  seventeen eighteen nineteen twenty thirty forty fifty sixty seventy eighty ninety
  hundred thousand million grand half
  """.words()
  .list()

const ordinals = """
  first second third fourth fifth sixth seventh eighth ninth tenth eleventh twelfth thirteenth
  fourteenth fifteenth sixteenth seventeenth eighteenth nineteenth twentieth thirtieth
  """.words()
  .list()

const loose_dates =
  Phrases(["last week|month|year", "new|next year", "last|this|next week's|month's|year's"])

const named_days = """
  today tonight tomorrow yesterday weekend christmas easter thanksgiving
  """.words()
  .list()

// Anywhere else, "may" is more often the verb.
const before_may = Phrases([
  "in|since|of|from|by|until|till|before|after|during|for",
  "the|my|your|our|last|next|early|mid|late",
])

// Any other short word in capitals is taken to belong to the figure beside it.
const short_words = Phrases([
  "i|am|an|as|at|be|do|if|in|it|no|of|on|or|so|to|up|we",
  "all|any|are|but|can|due|fee|get|its|new|old|our|out|owe|too|why|yet",
])

pub fn find_facts(tokens: [Token]) -> List<Fact> {
  date_ends = Map.of(find_dates(tokens, any_day), date => (date.run.start, date.run.end))
  var facts = List<Fact>(), at = 0
  while at < tokens.size {
    if fact_at(tokens, at, date_ends.get(at)) is some((kind, end)) {
      facts.push(Fact { kind, run: Span { start: at, end } })
      at = end
    } else {
      at += 1
    }
  }

  facts
}

// Every fact in a text, in order and as it's written. Only a date's case is ignored, so that
// "TODAY" can be calmed to "today".
pub fn facts_in(text: Str) -> List<Text> { facts_among(text, tokenize(text)) }

pub fn facts_among(text: Str, tokens: [Token]) -> List<Text> {
  find_facts(tokens).map(fact => {
    written = quote(text, tokens, fact.run.start, fact.run.end)
    if fact.kind == :date { unicode.lower(written) } else { written }
  })
}

// Returns the fact's kind and the token after it.
fn fact_at(tokens: [Token], at: Int, date_end: Int?) -> (FactKind, Int)? {
  token = tokens[at]
  if amount_end(tokens, at) is some(end) { return (:amount, end) }
  if date_end is some(end) { return (:date, end) }
  if token.word == "#" and at + 1 < tokens.size { return (:invoice, at + 2) }
  if loose_dates.end_from(tokens, at) is some(end) { return (:date, end) }
  if names_day_or_month(tokens, at) or is_day_in_words(tokens, at) { return (:date, at + 1) }
  if is_invoice_number(tokens, at) { return (:invoice, at + 1) }
  is_number = token.has_digit() or (is_cardinal(token.word) and token.word != "one")
  if is_number or is_part_of_figure(tokens, at) { (:number, at + 1) } else { none }
}

// Reads the letters in "850 ZAR" or "invoice 1042 B".
fn is_part_of_figure(tokens: [Token], at: Int) -> Bool {
  token = tokens[at]
  if not token.is_capitals or token.word.size > 3 { return false }
  is_word = is_shouted(tokens, at) or short_words.end_from(tokens, at) is not none
  leads_figure = has_digit_at(tokens, at + 1) or is_currency_sign(tokens, at + 1)
  not is_word and (has_digit_at(tokens, at - 1) or (leads_figure and token.word != "a"))
}

// Reads "INV-B", and what follows the label in "invoice 12" or "invoice ABC".
fn is_invoice_number(tokens: [Token], at: Int) -> Bool {
  token = tokens[at]
  if token.word.starts_with("inv") and (token.has_digit() or token.word.has('-')) { return true }
  is_code = token.is_capitals and token.word != "i" and not is_shouted(tokens, at)
  (token.has_digit() or is_cardinal(token.word) or is_code)
    and plain_labels.start_before(tokens, at) is not none
}

pub fn is_cardinal(word: Str) -> Bool { word.split('-').all(part => cardinals.has(part)) }

// As in "the fifteenth" or "the twenty-first".
fn is_day_in_words(tokens: [Token], at: Int) -> Bool {
  word_at(tokens, at - 1) == "the" and tokens[at].word.split('-').any(part => ordinals.has(part))
}

fn number_end(tokens: [Token], at: Int) -> Int {
  if tokens[at].has_digit() { return at + 1 }
  var end = at
  while is_cardinal(word_at(tokens, end)) {
    end += if tokens[end].word == "hundred" and word_at(tokens, end + 1) == "and" { 2 } else { 1 }
  }

  end
}

pub fn is_amount(tokens: [Token], at: Int) -> Bool {
  at < tokens.size and amount_end(tokens, at) is not none
}

// An amount counts here even if its currency isn't known, as in "800 ZAR" or "pay 800".
pub fn has_amount(tokens: [Token]) -> Bool {
  find_facts(tokens).any(fact => {
    is_sum = before_price.start_before(tokens, fact.run.start) is not none
      or (fact.run.end < tokens.size and is_part_of_figure(tokens, fact.run.end))
    fact.kind == :amount or (fact.kind == :number and is_sum)
  })
}

// Reads an amount with its signs, as in "-£50" or "£850+".
fn amount_end(tokens: [Token], at: Int) -> Int? {
  is_signed = tokens[at].word is "-" | "−" | "–" | "+"
    and touches_next(tokens, at)
    and not touches_next(tokens, at - 1)
  end = try unsigned_end(tokens, if is_signed { at + 1 } else { at })
  if word_at(tokens, end) == "+" and touches_next(tokens, end - 1) { end + 1 } else { end }
}

// Reads "£850", "850 EUR" or "eight hundred pounds".
fn unsigned_end(tokens: [Token], at: Int) -> Int? {
  if currency_end(tokens, at) is some(end) and has_digit_at(tokens, end) { return end + 1 }

  end = number_end(tokens, at)
  if end == at { return none }
  if currency_end(tokens, end) is some(next) and not has_digit_at(tokens, next) { return next }

  currency_names.end_from(tokens, end)
}

// Reads "£", "A$" or "EUR".
fn currency_end(tokens: [Token], at: Int) -> Int? {
  if is_currency_sign(tokens, at) { return at + 1 }
  is_prefix = touches_next(tokens, at)
    and is_currency_sign(tokens, at + 1)
    and tokens[at].word.size <= 2
    and tokens[at].word.char_list().all(unicode.is_letter)
  if is_prefix { at + 2 } else { currency_codes.end_from(tokens, at) }
}

fn is_currency_sign(tokens: [Token], at: Int) -> Bool {
  word_at(tokens, at).chars.any(char => unicode.category(char) == :currency_symbol)
}

// The name may be part of a longer word, as in "Monday's" or "mid-March".
fn names_day_or_month(tokens: [Token], at: Int) -> Bool {
  word = tokens[at].word
  if word == "may" { return before_may.start_before(tokens, at) is not none }
  not tokens[at].has_digit() and word.split_in(ascii_set("-/'")).any(part => {
    month_number(part) is not none
      or (weekday_number(part) is not none and part.ends_with("day"))
      or named_days.has(part)
  })
}

fn has_digit_at(tokens: [Token], at: Int) -> Bool { tokens.get(at)?.has_digit() else false }
