// Takes the warnings out of an earlier letter, so that the rest can begin a new one.
import time { Date }
import ../reading/amounts { find_amounts }
import ../reading/consequences { find_threats }
import ../reading/debts { has_consequence }
import ../reading/letter { Letter }
import ../reading/phrases { Phrases }
import ../reading/sentence { Sentence }
import ../reading/words { bytes_of, clause_start, is_clause_break, quote, tokenize }
import ./casing { capitalized }
import ./draft { spliced, threatens, without }

// These lead from a request to its warning. The "or" of "by cheque or a transfer" doesn't.
const or_else = Phrases([
  "or ,? else|otherwise|i|we|there",
  "or a? late|interest|legal",
  ", or a|an",
  "otherwise|;",
  "failing|after which",
  "in order to avoid",
  "so as to avoid",
  "to avoid",
])

pub fn without_warnings(text: Str, sent: Date) -> Text {
  claim not threatens(result)
  claim warns(text, sent) or result == text

  // Once a sentence has gone, the lines on either side can read as a new warning.
  var rest: Text = text
  while warns(rest, sent) { rest = thinned(Letter(rest, sent)) }
  rest
}

// This also finds "I will add £12.50 interest", which the page doesn't highlight.
pub fn warns(text: Str, sent: Date) -> Bool {
  threatens(text) or Letter(text, sent).sentences.any(is_warning)
}

fn is_warning(sentence: Sentence) -> Bool {
  has_consequence(sentence, find_amounts(sentence.text, sentence.tokens))
}

// A warning can run over a line that ends a sentence, and then both sentences go.
fn thinned(letter: Letter) -> Text {
  tokens = tokenize(letter.text)
  threats = find_threats(tokens).map(threat => bytes_of(tokens, threat.run))
  var text = copy letter.text
  for sentence in reverse letter.sentences {
    if not is_warning(sentence) and not threats.any(it => it.overlaps(sentence.span)) { continue }
    text = match request_in(sentence, letter.sent) {
      some(request) => spliced(text, sentence.span, request)
      none => without(text, sentence.span)
    }
  }

  text
}

fn request_in(sentence: Sentence, sent: Date) -> Text? {
  asking = (try sentence.ask).run.start
  [before_or_else(sentence, asking), after_opening(sentence, asking)]
    .filter_map(part => copy part)
    .first_where(part => not warns(part, sent))
}

// "Please pay, or I will sue." gives "Please pay."
fn before_or_else(sentence: Sentence, asking: Int) -> Text? {
  tokens = sentence.tokens
  joint = try or_else.find_all(tokens).first_where(run => run.start > asking)
  last = try tokens[..joint.start].find_last_where(
    token => token.word == ")" or not is_clause_break(token.word)
  )
  stop = if sentence.text.ends_with("?") { "?" } else { "." }
  "{quote(sentence.text, tokens, 0, last + 1)}{stop}"
}

// "To avoid a late fee, please pay." gives "Please pay." A second clause may be a condition on
// the price, so only one is ever taken off.
fn after_opening(sentence: Sentence, asking: Int) -> Text? {
  tokens = sentence.tokens
  start = clause_start(tokens, asking)
  if start == 0 or clause_start(tokens, start - 1) > 0 { return none }
  capitalized(quote(sentence.text, tokens, start, tokens.size))
}
