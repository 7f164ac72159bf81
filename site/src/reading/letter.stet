// A whole letter, read sentence by sentence.
import time { Date }
import ./consequences { Consequence }
import ./firmness { Firmness }
import ./sentence { Kind, Sentence }
import ./splitting { sentence_spans }

pub data Letter { text: Text, sent: Date, sentences: List<Sentence> }

pub fn Letter.new(text: Str, sent: Date) -> Letter {
  Letter {
    text,
    sent,
    sentences: sentence_spans(text).map(span => Sentence.read(text, span, sent)),
  }
}

// The spaces and line breaks before the sentence at `position`.
pub fn Letter.gap_before(self, position: Int) -> Str {
  start = if position == 0 { 0 } else { @sentences[position - 1].span.end }
  @text[start..@sentences[position].span.start]
}

// The mean of the scored sentences, to the nearest point. Greetings and small talk don't count.
pub fn Letter.firmness(self) -> Firmness? {
  scores = @sentences.filter_map(sentence => sentence.firmness)
  if scores.is_empty() { return none }
  Firmness((scores.sum(score => Int(score)) + scores.size / 2) / scores.size)
}

// In a letter with a request, a plain statement leaves the score as it is, and a consequence with
// no apology or hedge never lowers it, wherever it's put.
pub proof fn plain_additions_never_soften(
  before: Letter,
  after: Letter,
  at: Size,
  added: Sentence,
) {
  require before.sentences.any(sentence => sentence.kinds.has(:request))
  require at <= before.sentences.size and after.sent == before.sent
  require after.sentences == before.sentences[..at] + [added] + before.sentences[at..]
  claim if added.kinds == [:statement] and added.cues.is_empty() {
    after.firmness() == before.firmness()
  }

  claim if added.kinds.has(:consequence)
      and not added.kinds.any(kind => kind is :request | :apology | :hedge) {
    (after.firmness() else 0) >= (before.firmness() else 0)
  }
}

pub fn Letter.scores(self, kind: Kind) -> List<Firmness> {
  @sentences.filter_map(sentence => if sentence.kinds.has(kind) { sentence.firmness } else { none })
}

// The last day that the letter allows for payment, since that's the one a client will go by. A day
// that's named outright counts before a loose one such as "within 30 days".
pub fn Letter.due(self) -> Date? {
  dates = @sentences.flat_map(sentence => sentence.deadlines.map(deadline => deadline.date))
  named = dates.filter(date => date.is_definite(@sent))
  named.filter_map(date => date.day).max() else dates.filter_map(date => date.day).max()
}

// The position of the first sentence that threatens this consequence.
pub fn Letter.find_threat(self, consequence: Consequence) -> Size? {
  @sentences.find_where(
    sentence => sentence.threats.any(threat => threat.consequence == consequence)
  )
}
