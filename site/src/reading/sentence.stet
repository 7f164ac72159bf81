// Puts the readers together, to say what one sentence does and how firm it is.
import time { Date }
import ./conditions { with_conditions }
import ./consequences { Threat, find_resolve, find_threats }
import ./cues { Cue, Tone, find_cues }
import ./dates { Mention, find_dates }
import ./deadlines { Deadline, deadline_firmness, find_by_dates, find_deadlines }
import ./firmness { Firmness, score }
import ./phrases { Phrases }
import ./requests { Ask, find_ask }
import ./words { Span, Token, tokenize }

// A sentence can be of several kinds at once. The first of them in this order is its main one.
pub table Kind | label: Str    | plural: Str {
  request      | "Request"     | "Requests"
  consequence  | "Consequence" | "Consequences"
  deadline     | "Deadline"    | "Deadlines"
  outburst     | "Outburst"    | "Outbursts"
  statement    | "Statement"   | "Statements"
  apology      | "Apology"     | "Apologies"
  hedge        | "Hedge"       | "Hedges"
}

// What reading a sentence takes, besides its words. Only the rest of its letter can show that its
// days are for another invoice, and then it sets no deadline.
pub type Setting { sent: Date, dates_another_invoice: Bool }

// `span` is the sentence's place in its letter. The tokens' offsets are within `text`.
pub data Sentence {
  span: Span,
  setting: Setting,
  text: Text,
  tokens: List<Token>,
  ask: Ask?,
  cues: List<Cue>,
  dates: List<Mention>,
  deadlines: List<Deadline>,
  by_dates: List<Mention>,
  threats: List<Threat>,
  kinds: List<Kind> = [],
  firmness: Firmness? = none,
}

const debt_words = Phrases([
  "invoice|invoices|payment|paid|pay|unpaid|overdue|outstanding|owe|owed|owing|balance|money|settled",
  "deadline|overlooked|£|$|€",
  "your attention",
  "following up",
  "not heard",
  "no reply|response",
])

const plain_threat = 70
const plain_statement = 50
const mere_padding = 34

// Reads the sentence at `span` by its own words, which is how a letter is first read.
pub fn Sentence.read(letter: Str, span: Span, sent: Date) -> Sentence {
  claim result.text == letter[span.start..span.end] and result.tokens == tokenize(result.text)
  claim result.threats == find_threats(result.tokens)

  read_in(Setting { sent, dates_another_invoice: false }, letter[span.start..span.end], span)
}

// Reads a text as one sentence, outside any letter.
pub fn Sentence.alone(text: Str, sent: Date) -> Sentence {
  Sentence.read(text, Span { start: 0, end: text.size }, sent)
}

// Reads it again, once its letter has shown that its days are for another invoice.
pub fn Sentence.for_another_invoice(self) -> Sentence {
  read_in(Setting { ..@setting, dates_another_invoice: true }, @text, @span)
}

// Reads other words as they'd be read in this sentence's place.
pub fn Sentence.reworded(self, wording: Str) -> Sentence {
  read_in(@setting, wording, Span { ..@span, end: @span.start + wording.size })
}

fn read_in(setting: Setting, text: Str, span: Span) -> Sentence {
  claim result.text == text and result.tokens == tokenize(text)
  claim result.threats == find_threats(result.tokens)

  tokens = tokenize(text)
  (ask, dates) = (find_ask(tokens), find_dates(tokens, setting.sent))
  deadlines = if setting.dates_another_invoice {
    []
  } else {
    find_deadlines(tokens, dates, ask, setting.sent)
  }

  by_dates = find_by_dates(tokens, dates, deadlines, ask)
  (cues, threats) = (find_cues(tokens), find_threats(tokens))
  var sentence = Sentence {
    span,
    setting,
    text,
    tokens,
    ask,
    cues,
    dates,
    deadlines,
    by_dates,
    threats,
  }

  sentence.cues = with_conditions(sentence)
  sentence.kinds = Kind.all.filter(kind => sentence.fits(kind))
  if not sentence.kinds.is_empty() {
    points = sentence.base() + sentence.cues.sum(cue => cue.tone.shift)
    sentence.firmness = score(points, sentence.kinds.has(:outburst))
  }

  sentence
}

pub fn mentions_debt(tokens: [Token]) -> Bool { debt_words.occur_in(tokens) }

pub table kind_of(tone: Tone) -> Kind? {
  :groveling or :apology => :apology
  :waiver or :excuse or :mishap or :condition or :softener or :hint => :hedge
  :heat                  => :outburst
  :pressure              => none
}

pub fn Sentence.sounds(self, tone: Tone) -> Bool { @cues.any(cue => cue.tone == tone) }

pub fn Sentence.is_due_on(self, day: Date) -> Bool {
  @deadlines.any(deadline => deadline.date.day == day)
}

pub fn Sentence.asks_for_payment(self) -> Bool { @ask?.is_for_payment else false }

// An apology leaves a request direct, but a hedge such as "if you can" gives the client a way out.
pub fn Sentence.is_direct_request(self) -> Bool {
  @ask is some(ask) and ask.is_for_payment and ask.opener.is_direct and not @kinds.has(:hedge)
}

fn Sentence.fits(self, kind: Kind) -> Bool {
  match kind {
    :request => @ask is not none
    :consequence => not @threats.is_empty()
    :deadline => not @deadlines.is_empty()
    :outburst => @has_cue_of(kind) or @is_yelled()
    :apology | :hedge => @has_cue_of(kind)
    :statement =>
      mentions_debt(@tokens) and @ask is none and @threats.is_empty() and @deadlines.is_empty()
  }
}

fn Sentence.has_cue_of(self, kind: Kind) -> Bool { @cues.any(cue => kind_of(cue.tone) == kind) }

// "It is overdue!!" is yelling, but "Thanks!!" and "Sorry about the invoice!!" aren't.
fn Sentence.is_yelled(self) -> Bool {
  @text.contains("!!")
    and mentions_debt(@tokens)
    and not @has_cue_of(:apology)
    and not @has_cue_of(:hedge)
}

// How firm the sentence would be without its cues.
fn Sentence.base(self) -> Int {
  threat = @threats.first().map(first => find_resolve(@tokens, first)?.firmness else plain_threat)
  if @ask is some(ask) {
    // Asking for a reply is milder than asking for the money, and a threat stiffens either.
    asking = ask.opener.firmness - if ask.is_for_payment { 0 } else { 12 }
    return if threat is none { asking } else { asking + 6 }
  }

  if threat is some(firmness) { return firmness }
  if not @deadlines.is_empty() { return deadline_firmness(@tokens) }
  if @kinds.has(:statement) { plain_statement } else { mere_padding }
}
