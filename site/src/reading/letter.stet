// A whole letter, read sentence by sentence.
import time { Date }
import ./consequences { Consequence, find_threats }
import ./dates { Mention }
import ./deadlines { deadline_firmness, plain_deadline }
import ./firmness { Firmness }
import ./numbers { find_numbers }
import ./sentence { Kind, Sentence }
import ./splitting { is_quoted, sentence_spans }
import ./words { tokenize }

pub data Letter { text: Text, sent: Date, sentences: List<Sentence> }

pub fn Letter.new(text: Str, sent: Date) -> Letter {
  claim result.text == text and result.sent == sent

  // No sentence is skipped, and each one's threats are read from it alone.
  claim result.sentences.size == sentence_spans(text).size
  claim every at, span in sentence_spans(text) {
    result.sentences[at].text == text[span.start..span.end]
  }

  claim every sentence in result.sentences {
    sentence.tokens == tokenize(sentence.text) and sentence.threats == find_threats(sentence.tokens)
  }

  alone = sentence_spans(text).map(span => Sentence.read(text, span, sent))
  if not alone.any(gives_day_apart) { return Letter { text, sent, sentences: alone } }
  asked = alone.filter(it => it.asks_for_payment()).flat_map(it => numbers_of(it))
  sentences = alone.map(sentence => {
    if dates_another_invoice(sentence, asked) {
      sentence.for_another_invoice()
    } else {
      copy sentence
    }
  })

  Letter { text, sent, sentences }
}

// Whether the sentence gives a day, and only other invoice numbers than those that are `asked` for.
fn dates_another_invoice(sentence: Sentence, asked: [Text]) -> Bool {
  if asked.is_empty() or not gives_day_apart(sentence) { return false }
  numbers = numbers_of(sentence, like: asked[0])
  not numbers.is_empty() and not numbers.any(number => asked.has(number))
}

fn gives_day_apart(sentence: Sentence) -> Bool {
  not sentence.deadlines.is_empty() and not sentence.asks_for_payment()
}

// "A8" needs no label to be a number, if it's `like` the request's "A7".
fn numbers_of(sentence: Sentence, like: Str = "") -> List<Text> {
  find_numbers(sentence.text, sentence.tokens, like).filter_map(number => copy number.value)
}

pub fn Letter.quotes(self, sentence: Sentence) -> Bool { is_quoted(@text, sentence.span.start) }

// The spaces and line breaks before the sentence at `position`.
pub fn Letter.gap_before(self, position: Int) -> Str {
  start = if position == 0 { 0 } else { @sentences[position - 1].span.end }
  @text[start..@sentences[position].span.start]
}

// What a sentence does to its letter's score. One that lifts counts only if it raises the score.
type Share = counts(Firmness) | lifts(Firmness) | nothing

// The mean of the sentences that count, to the nearest point.
pub fn Letter.firmness(self) -> Firmness? {
  shares = @shares()
  if shares.all(share => share == :nothing) { none } else { mean_of(shares) }
}

// Which shares lift the mean depends on the mean itself. So it's found as the highest level at
// which the pulls upward make up for the pulls downward.
fn mean_of(shares: [Share]) -> Firmness {
  claim result == 0 or total_pull(shares, result) >= 0
  claim every level: Firmness { level <= result or total_pull(shares, level) < 0 }

  var mean: Firmness = 100
  while mean > 0 and total_pull(shares, mean) < 0 { mean -= 1 }

  mean
}

// How far a score lies above the lowest mean that rounds to `level`, in half points.
fn pull(share: Share, level: Firmness) -> Int {
  match share {
    :counts(score) => 2 * (score - level) + 1
    :lifts(score) => max(0, 2 * (score - level) + 1)
    :nothing => 0
  }
}

fn total_pull(shares: [Share], level: Firmness) -> Int { shares.sum(share => pull(share, level)) }

fn Letter.requests(self) -> List<Sentence> { @sentences.filter(it => it.kinds.has(:request)) }

fn Letter.shares(self) -> List<Share> {
  requests = @requests()
  @sentences.map(sentence => share_of(sentence, requests, @sent))
}

// Greetings and small talk never count, and neither facts nor warnings water a request down.
fn share_of(sentence: Sentence, requests: [Sentence], sent: Date) -> Share {
  score = sentence.firmness else return :nothing
  if requests.is_empty() { return :counts(score) }
  if is_plain_fact(sentence, requests, sent) { return :nothing }
  is_mixed = sentence.kinds.any(kind => kind is :request | :apology | :hedge)
  if sentence.kinds.has(:consequence) and not is_mixed { :lifts(score) } else { :counts(score) }
}

// "Due date: 15 March" is just a fact too, if that day has gone by or a request already gives it.
fn is_plain_fact(sentence: Sentence, requests: [Sentence], sent: Date) -> Bool {
  if not sentence.cues.is_empty() { return false }
  if sentence.kinds != [:deadline] { return sentence.kinds == [:statement] }
  deadline_firmness(sentence.tokens) == plain_deadline and sentence.deadlines.all(deadline => {
    deadline.date.day is some(day)
      and (day < sent or requests.any(request => request.is_due_on(day)))
  })
}

// In a letter with a request, a plain statement leaves the score as it is, and a consequence with
// no apology or hedge never lowers it, wherever it's put.
pub proof fn plain_additions_never_soften(
  before: Letter,
  after: Letter,
  at: Size,
  added: Sentence,
) {
  require before.sentences.any(it => it.kinds.has(:request) and it.firmness is not none)
  require at <= before.sentences.size and after.sent == before.sent
  require after.sentences == before.sentences[..at] + [added] + before.sentences[at..]
  claim if added.kinds == [:statement] and added.cues.is_empty() {
    after.firmness() == before.firmness()
  }

  claim if added.kinds.has(:consequence)
      and not added.kinds.any(kind => kind is :request | :apology | :hedge) {
    (after.firmness() else 0) >= (before.firmness() else 0)
  }

  if added.kinds.has(:request) { return }

  // The requests are the same, so the other sentences pull as they did.
  prove identical(after.requests(), before.requests())
  share = share_of(added, before.requests(), before.sent)
  prove after.shares() == before.shares()[..at] + [share] + before.shares()[at..]
  prove every level: Firmness {
    total_pull(after.shares(), level) == total_pull(before.shares(), level) + pull(share, level)
  }
}

pub fn Letter.scores(self, kind: Kind) -> List<Firmness> {
  @sentences.filter_map(sentence => if sentence.kinds.has(kind) { sentence.firmness } else { none })
}

// The last day that the letter allows for payment, since that's the one a client will go by. A day
// that's named outright counts before a loose one such as "within 30 days", and a loose one in her
// reason for asking counts only if no other is still to come.
pub fn Letter.due(self) -> Date? {
  // The claims about undone deadlines go by this, and would all hold if it never found one.
  claim if result is some(day) {
    any sentence in @sentences { sentence.is_due_on(day) }
  } else {
    every sentence in @sentences {
      every deadline in sentence.deadlines { deadline.date.day is none }
    }
  }

  claim every sentence in @sentences {
    every deadline in sentence.deadlines {
      if deadline.date.day is some(day)
          and (deadline.date.is_definite(@sent) or @definite_due() is none)
          and (not deadline.is_aside() or @coming_due() is none) {
        result is some(due) and day <= due
      }
    }
  }

  claim @definite_due() is none or result == @definite_due()

  @definite_due() else @coming_due() else @last_due()
}

fn Letter.last_due(self) -> Date? {
  claim if result is some(due) {
    any sentence in @sentences { sentence.is_due_on(due) }
  }

  claim every sentence in @sentences {
    every deadline in sentence.deadlines {
      if deadline.date.day is some(day) { result is some(due) and day <= due }
    }
  }

  @due_dates().filter_map(date => date.day).max()
}

// The last due date that's still to come, apart from the loose ones in her reasons.
fn Letter.coming_due(self) -> Date? {
  claim if result is some(due) {
    due >= @sent and any sentence in @sentences { sentence.is_due_on(due) }
  }

  claim every sentence in @sentences {
    every deadline in sentence.deadlines {
      if deadline.date.day is some(day) and day >= @sent and not deadline.is_aside() {
        result is some(due) and day <= due
      }
    }
  }

  @sentences
    .flat_map(sentence => sentence.deadlines.filter(deadline => not deadline.is_aside()))
    .filter_map(deadline => deadline.date.day)
    .filter(day => day >= @sent)
    .max()
}

pub fn Letter.definite_due(self) -> Date? {
  claim if result is some(day) {
    any sentence in @sentences {
      any deadline in sentence.deadlines {
        deadline.date.is_definite(@sent) and deadline.date.day == day
      }
    }
  } else {
    every sentence in @sentences {
      every deadline in sentence.deadlines { not deadline.date.is_definite(@sent) }
    }
  }

  @due_dates().filter(date => date.is_definite(@sent)).filter_map(date => date.day).max()
}

// The due dates that have gone by, or don't exist, in the year that was assumed for them.
pub fn Letter.lost_to_year(self) -> List<Mention> {
  @due_dates()
    .filter(date => date.assumed_year is not none and not (date.day is some(day) and day >= @sent))
}

fn Letter.due_dates(self) -> List<Mention> {
  @sentences.flat_map(sentence => sentence.deadlines.map(deadline => deadline.date))
}

// The position of the first sentence that threatens this consequence.
pub fn Letter.find_threat(self, consequence: Consequence) -> Size? {
  @sentences.find_where(
    sentence => sentence.threats.any(threat => threat.consequence == consequence)
  )
}
