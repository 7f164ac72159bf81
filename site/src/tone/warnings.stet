// Takes the warnings out of an earlier letter, so that the rest can begin a new one.
import time { Date }
import ../reading/amounts { find_amounts }
import ../reading/consequences { find_threats }
import ../reading/debts { has_consequence }
import ../reading/letter { Letter }
import ../reading/phrases { Phrases }
import ../reading/sentence { Sentence }
import ../reading/substance { threatens }
import ../reading/words { Span, Token, bytes_of, clause_start, is_clause_break, quote, tokenize }
import ./casing { capitalized }
import ./lists { is_item_label, list_after }
import ./splicing { spliced, without }

// These lead from a request to its warning. The "or" of "by cheque or a transfer" doesn't.
const or_else = Phrases([
  "or ,? else|otherwise|i|we|there|:",
  "or a? late|interest|legal",
  ", or a|an",
  "otherwise|;",
  "failing|after which",
  "in order to avoid",
  "so as to avoid",
  "to avoid",
])

const unavoidable = Phrases(["not|unable be? able? to? avoid"])

pub fn without_warnings(text: Str, sent: Date) -> Text {
  claim not threatens(result)
  claim warns(text, sent) or result == text

  // Once a sentence has gone, the lines on either side can read as a new warning.
  var rest: Text = text
  while warns(rest, sent) { rest = thinned(Letter(rest, sent)) }
  rest
}

// This also finds "I will add £12.50 interest", which the page doesn't highlight.
pub fn warns(text: Str, sent: Date) -> Bool {
  threatens(text) or Letter(text, sent).sentences.any(is_warning)
}

fn is_warning(sentence: Sentence) -> Bool {
  has_consequence(sentence, find_amounts(sentence.text, sentence.tokens))
}

// What becomes of a sentence. One that follows goes in one piece with the sentence before it.
type Fate = stays | goes | follows | parted(Text)

fn thinned(letter: Letter) -> Text {
  var text = copy letter.text, followers_end: Int? = none
  for at, fate in reverse fates_in(letter) {
    own = letter.sentences[at].span
    span = Span { ..own, end: followers_end.take() else own.end }
    match fate {
      :stays => {}
      :goes => text = without(text, span)
      :follows => followers_end = span.end
      :parted(request) => text = spliced(text, span, request)
    }
  }

  text
}

// A warning can run over a line that ends a sentence, and then both sentences go.
fn fates_in(letter: Letter) -> List<Fate> {
  (sentences, tokens) = (letter.sentences, tokenize(letter.text))
  threats = find_threats(tokens).map(threat => bytes_of(tokens, threat.run))
  var fates = sentences.map(sentence => {
    has_warning = is_warning(sentence) or threats.any(it => it.overlaps(sentence.span))
    if has_warning { leaving(request_in(sentence, letter.sent)) } else { Fate.stays }
  })

  for at, sentence in reverse sentences {
    list = list_after(letter, at)

    // An opening clause takes its request with it, even from the lines below.
    if fates[at] == :goes and sentence.ask is none and not avoids(sentence.tokens) {
      rest = if runs_on(letter, at) { Span { start: at + 1, end: at + 2 } } else { list }
      if sentences[rest.start..rest.end].any(it => it.ask is not none) {
        fates[rest.start..rest.end].fill(:follows)
      }
    }

    // A lead-in goes with its whole list, unless a request can be parted from it.
    if all_go(sentences[list.start..list.end], fates[list.start..list.end]) {
      fates[list.start..list.end].fill(:follows)
      fates[at] = leaving(before_or_else(sentence))
    }
  }

  fates
}

fn leaving(request: Text?) -> Fate {
  if request is some(text) { :parted(text) } else { :goes }
}

fn runs_on(letter: Letter, at: Int) -> Bool {
  letter.sentences[at].text.ends_with(",")
    and at + 1 < letter.sentences.size
    and letter.gap_before(at + 1).count("\n") == 1
}

fn all_go(list: [Sentence], fates: [Fate]) -> Bool {
  for at, item in list {
    if fates[at] is :stays | :parted(_) and not is_item_label(item.tokens) { return false }
  }

  fates.has(:goes)
}

fn request_in(sentence: Sentence, sent: Date) -> Text? {
  [before_or_else(sentence), after_opening(sentence)]
    .filter_map(part => copy part)
    .first_where(part => not warns(part, sent))
}

// "Please pay, or I will sue." gives "Please pay."
fn before_or_else(sentence: Sentence) -> Text? {
  (tokens, asking) = (sentence.tokens, (try sentence.ask).run.start)
  joint = try or_else.find_all(tokens).first_where(run => run.start > asking)
  last = try tokens[..joint.start].find_last_where(
    token => token.word == ")" or not is_clause_break(token.word)
  )
  stop = if sentence.text.ends_with("?") { "?" } else { "." }
  "{quote(sentence.text, tokens, 0, last + 1)}{stop}"
}

// "To avoid a late fee, please pay." gives "Please pay." A second clause may be a condition on
// the price, so only one is ever taken off.
fn after_opening(sentence: Sentence) -> Text? {
  tokens = sentence.tokens
  start = clause_start(tokens, (try sentence.ask).run.start)
  if not avoids(tokens[..start]) or clause_start(tokens, start - 1) > 0 { return none }
  capitalized(quote(sentence.text, tokens, start, tokens.size))
}

// After any other opening, the request may be part of the warning, as in "If this goes to court,
// you must pay my costs" or "If I can't avoid legal action, you must pay my costs".
fn avoids(opening: [Token]) -> Bool {
  opening.any(token => token.word == "avoid") and not unavoidable.occur_in(opening)
}
