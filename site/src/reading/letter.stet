// A whole letter, read sentence by sentence.
import time { Date }
import ./consequences { Consequence }
import ./firmness { Firmness }
import ./sentence { Kind, Sentence }
import ./splitting { sentence_spans }

pub data Letter { text: Text, sent: Date, sentences: List<Sentence> }

pub fn Letter.new(text: Str, sent: Date) -> Letter {
  Letter {
    text,
    sent,
    sentences: sentence_spans(text).map(span => Sentence.read(text, span, sent)),
  }
}

// The spaces and line breaks before the sentence at `position`.
pub fn Letter.gap_before(self, position: Int) -> Str {
  start = if position == 0 { 0 } else { @sentences[position - 1].span.end }
  @text[start..@sentences[position].span.start]
}

// The mean of the scored sentences, to the nearest point. Greetings and small talk don't count.
pub fn Letter.firmness(self) -> Firmness? {
  scores = @sentences.filter_map(sentence => sentence.firmness)
  if scores.is_empty() { return none }
  Firmness((scores.sum(score => Int(score)) + scores.size / 2) / scores.size)
}

pub fn Letter.scores(self, kind: Kind) -> List<Firmness> {
  @sentences.filter_map(sentence => if sentence.kinds.has(kind) { sentence.firmness } else { none })
}

// The last day that the letter allows for payment, since that's the one a client will go by. A day
// that's named outright counts before a loose one such as "within 30 days".
pub fn Letter.due(self) -> Date? {
  dates = @sentences.flat_map(sentence => sentence.deadlines.map(deadline => deadline.date))
  named = dates.filter(date => date.is_definite(@sent))
  named.filter_map(date => date.day).max() else dates.filter_map(date => date.day).max()
}

// The position of the first sentence that threatens this consequence.
pub fn Letter.find_threat(self, consequence: Consequence) -> Size? {
  @sentences.find_where(
    sentence => sentence.threats.any(threat => threat.consequence == consequence)
  )
}
