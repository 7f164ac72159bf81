// The letter that's being written. Its text is read-only outside this file, so every edit that the
// page makes by itself has to get past the checks here, whatever proposed it.
import json { Json }
import ../reading/consequences { Consequence, consequences_in }
import ../reading/facts { facts_in }
import ../reading/splitting { sentence_spans }
import ../reading/substance { Substance }
import ../reading/words { Span }

// What the writer had written at `position`, before the page reworded it.
data Original { position: Size, wording: Text, own_words: Text }
Original is Json

pub type Draft { pub readonly text: Text, originals: List<Original> = [] }
pub Draft is Json

pub fn Draft.new(text: Str) -> Draft { Draft { text } }

// The writer may type whatever she likes.
pub fn Draft.retype(edit self, text: Str) {
  @text = text
  @originals.retain(original => text.contains(original.wording))
}

// Puts `wording` in place of the sentence at `position`. Returns false if that's refused.
pub fn Draft.reword(edit self, position: Size, wording: Str) -> Bool {
  // The letter keeps its facts and its consequences.
  claim facts_in(@text) == facts_in(old @text)
  claim consequences_in(@text) == consequences_in(old @text)

  // So does each sentence by itself, which is how the page reads them.
  claim Substance(@text).sentences == Substance(old @text).sentences

  // Even a figure that the page doesn't understand keeps every digit.
  claim digits_in(@text) == digits_in(old @text)
  claim result or identical(self, old self)

  before = Substance(@text)
  span = before.spans.get(position) else return false
  text = spliced(@text, span, wording)
  if not changes_only_tone(before, Substance(text)) { return false }

  current = copy @text[span.start..span.end]
  own_words = @own_words(position, current)
  if @find_original(position, current) is some(index) { _ = @originals.remove(index) }
  if wording != own_words { @originals.push(Original { position, wording, own_words }) }
  @text = text
  true
}

// Takes out the sentence at `position`, unless a fact would go with it.
pub fn Draft.cut(edit self, position: Size) -> Bool {
  claim facts_in(@text) == facts_in(old @text) and digits_in(@text) == digits_in(old @text)
  claim every consequence in consequences_in(@text) { consequences_in(old @text).has(consequence) }
  claim Substance(@text).shown_facts() == Substance(old @text).shown_facts()
  claim shows_nothing_unchosen(Substance(old @text), Substance(@text), none)
  claim result or identical(self, old self)

  before = Substance(@text)
  text = without(@text, before.spans.get(position) else return false)
  after = Substance(text)
  if not keeps_facts(before, after) or adds_unchosen(before, after, none) { return false }
  @text = text
  true
}

// Those of the wordings that `reword` would take. The letter as it stands is read just once.
pub fn Draft.safe_wordings(self, position: Size, wordings: [Text]) -> List<Text> {
  before = Substance(@text)
  span = before.spans.get(position) else return []
  wordings.filter(wording => changes_only_tone(before, Substance(spliced(@text, span, wording))))
}

pub fn Draft.can_cut(self, position: Size) -> Bool {
  var trial = copy self
  trial.cut(position)
}

// Adds a sentence after the one at `position`, or at the end if there's no such sentence. If it
// would land inside a fact there, as in "by 15⏎March", it goes to the next safe place. The only new
// consequence that it may bring in is `chosen`.
pub fn Draft.add(edit self, position: Size, sentence: Str, chosen: Consequence?) -> Bool {
  claim every consequence in consequences_in(@text) {
    consequences_in(old @text).has(consequence) or chosen == consequence
  }

  claim shows_nothing_unchosen(Substance(old @text), Substance(@text), chosen)

  // The letter keeps its facts in their order, and gains only the sentence's own.
  claim if result {
    gains_just(facts_in(old @text), facts_in(sentence), facts_in(@text))
      and gains_just(
        Substance(old @text).shown_facts(),
        facts_in(sentence),
        Substance(@text).shown_facts(),
      )
  }

  claim if result { is_put_into(old @text, sentence, @text) } else { identical(self, old self) }

  (before, own) = (Substance(@text), facts_in(sentence))
  for at in position..=max(position, before.spans.size) {
    text = with_sentence(@text, at, sentence)
    after = Substance(text)
    if adds_only(before.whole.facts, own, after.whole.facts)
        and adds_only(before.shown_facts(), own, after.shown_facts())
        and not adds_unchosen(before, after, chosen) {
      @text = text
      return true
    }
  }

  false
}

// The writer's own words for the sentence at `position`, which now reads `wording`.
pub fn Draft.own_words(self, position: Size, wording: Str) -> Text {
  if @find_original(position, wording) is some(index) {
    @originals[index].own_words
  } else {
    wording
  }
}

// Sentences shift as others are typed or cut, so the position only settles a tie.
fn Draft.find_original(self, position: Size, wording: Str) -> Size? {
  matching = @originals.filter(original => original.wording == wording)
  @originals.find(try matching.min_by(original => (Int(original.position) - position).abs()))
}

spec fn digits_in(text: Str) -> [u8] { text.bytes.filter(byte => byte is '0'..='9') }

spec fn shows_nothing_unchosen(before: Substance, after: Substance, chosen: Consequence?) -> Bool {
  every consequence: Consequence {
    if after.shows(consequence) { before.shows(consequence) or chosen == consequence }
  }
}

spec fn gains_just(before: [Text], added: [Text], after: [Text]) -> Bool {
  any at in 0..=before.size { after == before[..at] + added + before[at..] }
}

// Every byte of the letter is still there, with the sentence and a gap put in at one place.
spec fn is_put_into(before: [u8], sentence: [u8], after: [u8]) -> Bool {
  any at in 0..=before.size {
    after == before[..at] + sentence + before[at..]
      or after == before[..at] + " " + sentence + before[at..]
      or after == before[..at] + "\n\n" + sentence + before[at..]
  }
}

fn changes_only_tone(before: Substance, after: Substance) -> Bool {
  after.whole == before.whole
    and after.sentences == before.sentences
    and after.digits == before.digits
}

fn keeps_facts(before: Substance, after: Substance) -> Bool {
  after.whole.facts == before.whole.facts
    and after.shown_facts() == before.shown_facts()
    and after.digits == before.digits
}

fn adds_only(before: [Text], added: [Text], after: [Text]) -> Bool {
  claim result == gains_just(before, added, after)

  for at in 0..=before.size {
    if after == before[..at] + added + before[at..] { return true }
  }

  false
}

fn adds_unchosen(before: Substance, after: Substance, chosen: Consequence?) -> Bool {
  after.whole.consequences.any(it => not before.whole.consequences.has(it) and chosen != it)
    or Consequence.all.any(it => after.shows(it) and not before.shows(it) and chosen != it)
}

fn spliced(text: Str, span: Span, part: Str) -> Text {
  "{text[..span.start]}{part}{text[span.end..]}"
}

fn with_sentence(text: Str, position: Int, sentence: Str) -> Text {
  claim is_put_into(text, sentence, result)

  end = sentence_spans(text).get(position)?.end else text.trim_end().size
  gap = if end == 0 { "" } else if text[end - 1] is '.' | '!' | '?' { " " } else { "\n\n" }
  spliced(text, Span { start: end, end }, "{gap}{sentence}")
}

// Of the gaps on either side, the taller one stays, so that paragraphs stay apart.
fn without(text: Str, span: Span) -> Text {
  (before, after) = (text[..span.start].trim_end(), text[span.end..].trim_start())
  if before.is_empty() or after.is_empty() { return "{before}{after}" }
  (left, right) = (text[before.size..span.start], text[span.end..text.size - after.size])
  gap = if left.count("\n") >= right.count("\n") { left } else { right }
  "{before}{gap}{after}"
}
