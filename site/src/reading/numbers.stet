// Finds the invoice numbers that a sentence gives.
import ../ledger/account { number_key }
import ./cues { is_shouted }
import ./facts { Fact, Figure, find_facts, is_cardinal }
import ./figure_words { any_labels }
import ./phrases { Phrases }
import ./words { Token, quote, tokenize, word_at }

const other_labels = Phrases(["issue|order|po|job|project|cover|page|sketch|reminder #"])
const list_joins = Phrases([",", ",? and|or|&"])
const not_numbers = Phrases(["i|one|half|asap|pdf|vat"])

// Each one's value is its key. A number can be any text, so `own`, the key of the invoice's own
// number, is looked for as well as whatever looks like one.
pub fn find_numbers(text: Str, tokens: [Token], own: Str) -> List<Figure<Text>> {
  (facts, own_words) = (find_facts(tokens), tokenize(own).map(token => token.word))
  var found = List<Figure<Text>>(), list_end: Int? = none, next = 0
  for at, token in tokens {
    if at < next { continue }
    label = any_labels.start_before(tokens, at)
    is_listed = list_end is some(end) and list_joins.end_from(tokens, end) == at
    is_labeled = is_listed or (label is not none and other_labels.start_before(tokens, at) is none)
    is_own = has_words(tokens, at, own_words) and (is_labeled or stands_alone(own))
    if not is_own and not looks_like_number(tokens, at, is_labeled, own) { continue }

    end = at + if is_own { own_words.size } else { 1 }
    if facts.any(fact => swallows(fact, at, end)) { continue }
    next = if has_suffix(tokens, facts, end) { end + 1 } else { end }
    written = quote(text, tokens, at, next)
    key: Text = if is_own and next == end { own } else { bare_key(written) }
    first = if word_at(tokens, at - 1) == "#" { tokens[at - 1] } else { token }
    found.push(Figure { written, start: first.start, value: key })
    is_plural = label is some(start) and tokens[start].word == "invoices"
    list_end = if is_listed or is_plural { next } else { none }
  }

  found
}

// Each time that a text gives the invoice's own number, as it's written, if that has no digit. Only
// the invoice can tell that "abc" is a number, whereas any with a digit is one of the text's facts.
pub fn lettered_numbers(text: Str, own: Str) -> List<Text> {
  if own.is_empty() or own.bytes.any(byte => byte.is_digit()) { return [] }
  find_numbers(text, tokenize(text), own).filter(it => it.value == own).map(it => it.written)
}

fn has_words(tokens: [Token], at: Int, words: [Text]) -> Bool {
  not words.is_empty()
    and words.size <= tokens.size - at
    and word_at(tokens, at) == words[0]
    and tokens[at..at + words.size].map(token => token.word) == words
}

// "A7" and "27/014" need no label, but "1042" or "cover" could be anything.
fn stands_alone(key: Str) -> Bool {
  not without_digits(key).is_empty() and without_digits(key) != key.bytes
}

fn without_digits(word: Str) -> List<u8> { word.bytes.filter(byte => not byte.is_digit()) }

// Without a label, it has to begin with "INV", or be like the invoice's own but for its digits.
fn looks_like_number(tokens: [Token], at: Int, is_labeled: Bool, own: Str) -> Bool {
  token = tokens[at]
  if token.word.starts_with("inv-") { return true }
  if token.has_digit() {
    return is_labeled
      or token.word.starts_with("inv")
      or (stands_alone(own) and without_digits(token.word) == without_digits(own))
  }

  is_code = (token.is_capitals and not is_shouted(tokens, at)) or token.word.starts_with("no.")
  is_labeled
    and (is_code or is_cardinal(token.word))
    and not_numbers.end_from(tokens, at) is none
    and any_labels.start_before(tokens, at + 1) is none
}

// As with the 7 in "the invoice 7 days late" or "the invoice: 7 pounds".
fn swallows(fact: Fact, start: Int, end: Int) -> Bool {
  fact.kind is :amount | :date
    and fact.run.has(start)
    and (fact.run.start < start or fact.run.end > end)
}

// As in "1042 B" or "AB 12".
fn has_suffix(tokens: [Token], facts: [Fact], at: Int) -> Bool {
  token = tokens.get(at) else return false
  is_loose = facts.any(fact => fact.kind == :number and fact.run.has(at))
  is_loose and if token.has_digit() { not tokens[at - 1].has_digit() } else { token.word.size == 1 }
}

// These join the number's own token, in "invoice no.1042" and "invoice 1042's total".
fn bare_key(written: Str) -> Text {
  number_key(written).trim_prefix("no.").trim_suffix("'s").trim_suffix("’s")
}
