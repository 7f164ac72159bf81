// The rewordings of one sentence, from the gentlest to the firmest.
import time { Date }
import ../reading/conditions { price_conditions }
import ../reading/firmness { Firmness }
import ../reading/sentence { Sentence }
import ../reading/words { Token, tokenize }
import ./draft { Draft, may_reword }
import ./wordings { wordings }

pub data Rung { text: Text, firmness: Firmness, is_own: Bool = false }

pub type Direction = gentler | firmer

pub type Ladder { pub readonly rungs: List<Rung> = [] }
  // Each rung is firmer than all of those below it.
  claim every upper in 0..@rungs.size {
    every lower in 0..upper { @rungs[lower].firmness < @rungs[upper].firmness }
  }

// The ladder for `shown`, the draft's sentence at `position`. It's built from the writer's own
// words, so it stays the same as she moves along it, and they're always one of its rungs. The rungs
// are scored as they would be in her letter.
pub fn Ladder.new(draft: Draft, position: Size, shown: Sentence, invoice_key: Str) -> Ladder {
  spec hers = shown.reworded(draft.own_words(position, shown.text))
  claim if hers.firmness is some(score) {
    result.rungs.has(Rung { text: hers.text, firmness: score, is_own: true })
  }

  // Any other rung is one that the draft will take.
  claim every rung in result.rungs {
    rung.text == hers.text or may_reword(draft.text, position, rung.text, invoice_key)
  }

  // No rung gives a price without the way of paying that it depends on, word for word.
  claim every rung in result.rungs { rung.text == hers.text or keeps_price(rung.text, hers) }

  var ladder = Ladder {}
  own = shown.reworded(draft.own_words(position, shown.text))
  firmness = own.firmness else return ladder
  ladder.add(Rung { text: own.text, firmness, is_own: true })
  for text in draft.safe_wordings(position, wordings(own), invoice_key) {
    invariant every rung in ladder.rungs {
      rung.text == own.text or may_reword(draft.text, position, rung.text, invoice_key)
    }

    invariant every rung in ladder.rungs { rung.text == own.text or keeps_price(rung.text, own) }

    prove may_reword(draft.text, position, text, invoice_key)

    proposal = own.reworded(text)
    if proposal.firmness is some(score) and is_fair(proposal, own) and has_conditions(text, own) {
      ladder.add(Rung { text, firmness: score })
    }
  }

  ladder
}

spec fn keeps_price(wording: Str, hers: Sentence) -> Bool {
  said = words_of(tokenize(wording))
  every run in price_conditions(hers) {
    condition = words_of(hers.tokens[run.start..run.end])
    any at in 0..=said.size - condition.size { said[at..at + condition.size] == condition }
  }
}

fn has_conditions(wording: Str, own: Sentence) -> Bool {
  claim result == keeps_price(wording, own)

  said = words_of(tokenize(wording))
  price_conditions(own).all(run => has_run(said, words_of(own.tokens[run.start..run.end])))
}

fn has_run(said: [Text], words: [Text]) -> Bool {
  for at in 0..=said.size - words.size {
    if said[at..at + words.size] == words { return true }
  }

  false
}

fn words_of(tokens: [Token]) -> List<Text> { tokens.map(token => token.word) }

// The page doesn't put anger in her mouth, or turn a date that she only mentioned into a deadline.
fn is_fair(proposal: Sentence, own: Sentence) -> Bool {
  not proposal.kinds.has(:outburst) and due_days(proposal) == due_days(own)
}

fn due_days(sentence: Sentence) -> List<Date?> {
  sentence.deadlines.map(deadline => deadline.date.day)
}

// A wording that ties with an earlier one is left out, so that every step changes the score.
fn Ladder.add(edit self, rung: Rung) {
  at = @rungs.find_where(other => other.firmness >= rung.firmness) else @rungs.size
  if @rungs.get(at)?.firmness != rung.firmness { @rungs.insert(at, rung) }
}

// The next rung from a sentence that's as firm as `from`, or none at the end of the ladder.
pub fn Ladder.step(self, from: Firmness, direction: Direction) -> Rung? {
  // A step goes the way that it says, and skips nothing.
  claim if result is some(next) {
    @rungs.has(next) and lies_toward(direction, from, next.firmness) and every rung in @rungs {
      not (lies_toward(direction, from, rung.firmness)
        and lies_toward(direction, rung.firmness, next.firmness))
    }
  }

  claim if result is none {
    every rung in @rungs { not lies_toward(direction, from, rung.firmness) }
  }

  match direction {
    :gentler => @rungs.last_where(rung => rung.firmness < from)
    :firmer => @rungs.first_where(rung => rung.firmness > from)
  }
}

spec fn lies_toward(direction: Direction, from: Int, to: Int) -> Bool {
  if direction == :firmer { to > from } else { to < from }
}
