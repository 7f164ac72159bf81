// The letter that's being written. Its text is read-only outside this file, so every edit that the
// page makes by itself has to get past the checks here, whatever proposed it.
import json { Json }
import ../reading/consequences { Consequence, consequences_in }
import ../reading/facts { facts_in }
import ../reading/splitting { sentence_spans }
import ../reading/words { Span }

// What the writer had written at `position`, before the page reworded it.
data Original { position: Size, wording: Text, own_words: Text }
Original is Json

pub type Draft { pub readonly text: Text, originals: List<Original> = [] }
pub Draft is Json

pub fn Draft.new(text: Str) -> Draft { Draft { text } }

// The writer may type whatever she likes.
pub fn Draft.retype(edit self, text: Str) {
  @text = text
  @originals.retain(original => text.contains(original.wording))
}

// Puts `wording` in place of the sentence at `position`. Returns false if that's refused.
pub fn Draft.reword(edit self, position: Size, wording: Str) -> Bool {
  claim facts_in(@text) == facts_in(old @text)
  claim consequences_in(@text) == consequences_in(old @text)

  // Even a figure that the page doesn't understand keeps every digit.
  claim digits_in(@text) == digits_in(old @text)
  claim result or identical(self, old self)

  spans = sentence_spans(@text)
  span = spans.get(position) else return false
  text = spliced(@text, span, wording)
  is_safe = keeps_facts(@text, text) and consequences_in(text) == consequences_in(@text)
  if not is_safe or sentence_spans(text).size != spans.size { return false }

  current = copy @text[span.start..span.end]
  own_words = @own_words(position, current)
  if @find_original(position, current) is some(index) { _ = @originals.remove(index) }
  if wording != own_words { @originals.push(Original { position, wording, own_words }) }
  @text = text
  true
}

// Takes out the sentence at `position`, unless a fact would go with it.
pub fn Draft.cut(edit self, position: Size) -> Bool {
  claim facts_in(@text) == facts_in(old @text) and digits_in(@text) == digits_in(old @text)
  claim every consequence in consequences_in(@text) { consequences_in(old @text).has(consequence) }
  claim result or identical(self, old self)

  text = without(@text, sentence_spans(@text).get(position) else return false)
  if not keeps_facts(@text, text) or adds_unchosen(@text, text, none) { return false }
  @text = text
  true
}

pub fn Draft.can_reword(self, position: Size, wording: Str) -> Bool {
  var trial = copy self
  trial.reword(position, wording)
}

pub fn Draft.can_cut(self, position: Size) -> Bool {
  var trial = copy self
  trial.cut(position)
}

// Adds a sentence after the one at `position`, or at the end if there's no such sentence. The only
// new consequence that it may bring in is `chosen`.
pub fn Draft.add(edit self, position: Size, sentence: Str, chosen: Consequence?) -> Bool {
  claim every consequence in consequences_in(@text) {
    consequences_in(old @text).has(consequence) or chosen == consequence
  }

  claim result or identical(self, old self)

  end = sentence_spans(@text).get(position)?.end else @text.trim_end().size
  gap = if end == 0 { "" } else if @text[end - 1] is '.' | '!' | '?' { " " } else { "\n\n" }
  text = spliced(@text, Span { start: end, end }, "{gap}{sentence}")
  if adds_unchosen(@text, text, chosen) { return false }
  @text = text
  true
}

// The writer's own words for the sentence at `position`, which now reads `wording`.
pub fn Draft.own_words(self, position: Size, wording: Str) -> Text {
  if @find_original(position, wording) is some(index) {
    @originals[index].own_words
  } else {
    wording
  }
}

// Sentences shift as others are typed or cut, so the position only settles a tie.
fn Draft.find_original(self, position: Size, wording: Str) -> Size? {
  matching = @originals.filter(original => original.wording == wording)
  @originals.find(try matching.min_by(original => (Int(original.position) - position).abs()))
}

fn digits_in(text: Str) -> List<u8> { text.bytes.filter(byte => byte is '0'..='9') }

fn keeps_facts(before: Str, after: Str) -> Bool {
  facts_in(after) == facts_in(before) and digits_in(after) == digits_in(before)
}

fn adds_unchosen(before: Str, after: Str, chosen: Consequence?) -> Bool {
  known = consequences_in(before)
  consequences_in(after).any(consequence => not known.has(consequence) and chosen != consequence)
}

fn spliced(text: Str, span: Span, part: Str) -> Text {
  "{text[..span.start]}{part}{text[span.end..]}"
}

// Of the gaps on either side, the taller one stays, so that paragraphs stay apart.
fn without(text: Str, span: Span) -> Text {
  (before, after) = (text[..span.start].trim_end(), text[span.end..].trim_start())
  if before.is_empty() or after.is_empty() { return "{before}{after}" }
  (left, right) = (text[before.size..span.start], text[span.end..text.size - after.size])
  gap = if left.count("\n") >= right.count("\n") { left } else { right }
  "{before}{gap}{after}"
}
