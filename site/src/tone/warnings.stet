// Takes the warnings out of an earlier letter, so that the rest can begin a new one.
import time { Date }
import ../reading/amounts { find_amounts }
import ../reading/consequences { find_threats }
import ../reading/debts { has_consequence }
import ../reading/letter { Letter }
import ../reading/phrases { Phrases }
import ../reading/sentence { Sentence }
import ../reading/substance { threatens }
import ../reading/words { Span, Token, bytes_of, clause_start, is_clause_break, quote, tokenize }
import ./casing { capitalized }
import ./lists { is_item_label, list_after }
import ./splicing { spliced, without }

// These lead from a request to its warning. The "or" of "by cheque or a transfer" doesn't.
const or_else = Phrases([
  "or ,? else|otherwise|i|we|there|:",
  "or a? late|interest|legal",
  ", or a|an",
  "otherwise|;",
  "failing|after which",
  "in order to avoid",
  "so as to avoid",
  "to avoid",
])

const unavoidable = Phrases(["not|unable be? able? to? avoid"])

pub fn without_warnings(text: Str, sent: Date) -> Text {
  claim not threatens(result)
  claim warns(text, sent) or result == text

  // Once a sentence has gone, the lines on either side can read as a new warning.
  var rest: Text = text
  while warns(rest, sent) { rest = thinned(Letter(rest, sent)) }
  rest
}

// This also finds "I will add £12.50 interest", which the page doesn't highlight.
pub fn warns(text: Str, sent: Date) -> Bool {
  threatens(text) or Letter(text, sent).sentences.any(is_warning)
}

fn is_warning(sentence: Sentence) -> Bool {
  has_consequence(sentence, find_amounts(sentence.text, sentence.tokens))
}

// Sentences that go in one piece, by their positions. If a request could be parted from the first,
// it takes their place.
data Cut { run: Span, request: Text? }

// The last cut is made first, so that the text above it stays where the letter says that it is.
fn thinned(letter: Letter) -> Text {
  var text = copy letter.text
  for cut in cuts_in(letter) {
    (first, last) = (letter.sentences[cut.run.start], letter.sentences[cut.run.end - 1])
    span = Span { start: first.span.start, end: last.span.end }
    text = if cut.request is some(kept) { spliced(text, span, kept) } else { without(text, span) }
  }

  text
}

// The cuts come last first, and none overlaps another. They're found from the bottom up, since a
// lead-in's fate depends on what has become of the list below it.
fn cuts_in(letter: Letter) -> List<Cut> {
  tokens = tokenize(letter.text)
  threats = find_threats(tokens).map(threat => bytes_of(tokens, threat.run))
  var cuts = List<Cut>()
  for at, sentence in reverse letter.sentences {
    list = list_after(letter, at)
    var cut = if is_cut_whole(letter, list, cuts) {
      // A lead-in such as "I will:" goes with its list, though "Please pay, or I will:" still asks.
      Cut { run: Span { start: at, end: list.end }, request: before_or_else(sentence) }
    } else if threats.any(it => it.overlaps(sentence.span)) or is_warning(sentence) {
      // A threat can run over a line that ends a sentence, and then both sentences go.
      Cut { run: warning_run(letter, at, list), request: request_in(sentence, letter.sent) }
    } else {
      continue
    }

    // It takes in the cuts that begin inside it.
    while cuts.last() is some(inner) and inner.run.start < cut.run.end {
      cut.run.end = max(cut.run.end, inner.run.end)
      _ = cuts.pop()
    }

    cuts.push(cut)
  }

  cuts
}

// Whether these cuts leave nothing of the list but its items' labels.
fn is_cut_whole(letter: Letter, list: Span, cuts: [Cut]) -> Bool {
  inner = cuts[cuts.partition_point(cut => cut.run.start >= list.end)..]
  if inner.is_empty() or inner.any(cut => cut.request is not none) { return false }
  for at in list.start..list.end {
    is_gone = inner.any(cut => cut.run.has(at))
    if not is_gone and not is_item_label(letter.sentences[at].tokens) { return false }
  }

  true
}

// A warning that's only an opening clause, such as "If this goes to court,", takes its request with
// it from the next line, or from the `list` that it leads into.
fn warning_run(letter: Letter, at: Int, list: Span) -> Span {
  sentence = letter.sentences[at]
  end = if runs_on(letter, at) { at + 2 } else { list.end }
  opens_request = sentence.ask is none
    and not avoids(sentence.tokens)
    and letter.sentences[at + 1..end].any(it => it.ask is not none)
  Span { start: at, end: if opens_request { end } else { at + 1 } }
}

fn runs_on(letter: Letter, at: Int) -> Bool {
  letter.sentences[at].text.ends_with(",")
    and at + 1 < letter.sentences.size
    and letter.gap_before(at + 1).count("\n") == 1
}

fn request_in(sentence: Sentence, sent: Date) -> Text? {
  [before_or_else(sentence), after_opening(sentence)]
    .filter_map(part => copy part)
    .first_where(part => not warns(part, sent))
}

// "Please pay, or I will sue." gives "Please pay."
fn before_or_else(sentence: Sentence) -> Text? {
  (tokens, asking) = (sentence.tokens, (try sentence.ask).run.start)
  joint = try or_else.find_all(tokens).first_where(run => run.start > asking)
  last = try tokens[..joint.start].find_last_where(
    token => token.word == ")" or not is_clause_break(token.word)
  )
  stop = if sentence.text.ends_with("?") { "?" } else { "." }
  "{quote(sentence.text, tokens, 0, last + 1)}{stop}"
}

// "To avoid a late fee, please pay." gives "Please pay." A second clause may be a condition on
// the price, so only one is ever taken off.
fn after_opening(sentence: Sentence) -> Text? {
  tokens = sentence.tokens
  start = clause_start(tokens, (try sentence.ask).run.start)
  if not avoids(tokens[..start]) or clause_start(tokens, start - 1) > 0 { return none }
  capitalized(quote(sentence.text, tokens, start, tokens.size))
}

// After any other opening, the request may be part of the warning, as in "If this goes to court,
// you must pay my costs" or "If I can't avoid legal action, you must pay my costs".
fn avoids(opening: [Token]) -> Bool {
  opening.any(token => token.word == "avoid") and not unavoidable.occur_in(opening)
}
