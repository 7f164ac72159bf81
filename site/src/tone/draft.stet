// The letter that's being written. Its text is read-only outside this file, so every edit that the
// page makes by itself has to get past the checks here, whatever proposed it.
import json { Json }
import unicode
import ../reading/consequences { Consequence, consequences_in }
import ../reading/facts { facts_in }
import ../reading/numbers { lettered_numbers }
import ../reading/splitting { is_quoted, sentence_spans }
import ../reading/substance { Substance, threatens }
import ../reading/words { Span }
import ../typing { shared_start }
import ./splicing { spliced, without }

// What the writer had written at `position`, before the page reworded it.
data Original { position: Size, wording: Text, own_words: Text }
Original is Json

pub type Draft { pub readonly text: Text, originals: List<Original> = [] }
pub Draft is Json

pub fn Draft.new(text: Str) -> Draft { Draft { text } }

// The writer may type whatever she likes.
pub fn Draft.retype(edit self, text: Str) {
  claim @text == text

  @originals.retain(original => text.contains(original.wording))
  unchanged = shared_start(@text, text)
  @renumber(sentence_spans(@text).count(span => span.end <= unchanged), text)
  @text = text
}

// Fills a blank draft with `letter`. It's refused if that has a consequence, since she hasn't
// chosen one for this draft.
pub fn Draft.start_from(edit self, letter: Str) -> Bool {
  claim has_nothing_unchosen(old @text, @text, none)
  claim result == ((old @text).is_blank() and not threatens(letter))
  claim if result { @text == letter } else { identical(self, old self) }

  // All of it counts as her own words, whatever she had tuned here before.
  claim if result { @originals.is_empty() }

  if not @text.is_blank() or threatens(letter) { return false }
  (@text, @originals) = (letter, [])
  true
}

// Puts `wording` in place of the sentence at `position`. Returns false if that's refused. Here
// and below, `invoice_key` is the `number_key` of the invoice's number, which is blank if it has
// none. The guard needs it to know that a word such as "spring" is that number.
pub fn Draft.reword(edit self, position: Size, wording: Str, invoice_key: Str) -> Bool {
  // The letter keeps its facts and its consequences.
  claim facts_in(@text) == facts_in(old @text)
  claim consequences_in(@text) == consequences_in(old @text)

  // So does each sentence by itself, which is how the page reads them.
  claim Substance(@text).sentences == Substance(old @text).sentences

  // Even a figure that the page doesn't understand keeps every digit and currency sign.
  claim figures_in(@text) == figures_in(old @text)
  claim lettered_numbers(@text, invoice_key) == lettered_numbers(old @text, invoice_key)
  claim result or identical(self, old self)

  // A wording that keeps to all that is never refused, and it replaces just its own sentence.
  claim result == may_reword(old @text, position, wording, invoice_key)
  claim if result and sentence_spans(old @text).get(position) is some(span) {
    @text.bytes == (old @text).bytes[..span.start] + wording.bytes + (old @text).bytes[span.end..]
  }

  // Her own words are remembered, so that she can go back to them.
  claim if result and sentence_spans(old @text).get(position) is some(span) {
    hers = (old self).own_words(position, (old @text)[span.start..span.end])
    wording == hers or @own_words(position, wording) == hers
  }

  before = Substance(@text)
  span = before.spans.get(position) else return false
  text = spliced(@text, span, wording)
  if not changes_only_tone(before, Substance(text)) { return false }
  if not keeps_number(@text, text, invoice_key) { return false }

  current = copy @text[span.start..span.end]
  own_words = @own_words(position, current)
  if @find_original(position, current) is some(index) { _ = @originals.remove(index) }

  // It goes first, to win a tie with one that was left by a sentence that used to be here.
  if wording != own_words {
    @originals.insert(0, Original { position, wording, own_words })
  }

  @text = text
  true
}

// Takes out the sentence at `position`, unless a fact would go with it.
pub fn Draft.cut(edit self, position: Size, invoice_key: Str) -> Bool {
  claim facts_in(@text) == facts_in(old @text) and figures_in(@text) == figures_in(old @text)
  claim Substance(@text).shown_facts() == Substance(old @text).shown_facts()
  claim lettered_numbers(@text, invoice_key) == lettered_numbers(old @text, invoice_key)
  claim has_nothing_unchosen(old @text, @text, none)
  claim result or identical(self, old self)

  // A cut that keeps to all that is never refused.
  claim result == may_cut(old @text, position, invoice_key)
  claim if result {
    @text == without(old @text, sentence_spans(old @text)[position])
  }

  before = Substance(@text)
  text = without(@text, before.spans.get(position) else return false)
  after = Substance(text)
  if not keeps_facts(before, after) or adds_unchosen(before, after, none) { return false }
  if not keeps_number(@text, text, invoice_key) { return false }
  @originals.retain(original => original.position != position)
  @renumber(position + 1, text)
  @text = text
  true
}

// Those of the wordings that `reword` would take. The letter as it stands is read just once.
pub fn Draft.safe_wordings(self, position: Size, wordings: [Text], invoice_key: Str) -> List<Text> {
  claim every wording in wordings {
    result.has(wording) == may_reword(@text, position, wording, invoice_key)
  }

  claim every wording in result { wordings.has(wording) }

  before = Substance(@text)
  span = before.spans.get(position) else return []
  wordings.filter(wording => {
    text = spliced(@text, span, wording)
    changes_only_tone(before, Substance(text)) and keeps_number(@text, text, invoice_key)
  })
}

pub fn Draft.can_cut(self, position: Size, invoice_key: Str) -> Bool {
  claim result == may_cut(@text, position, invoice_key)

  var trial = copy self
  trial.cut(position, invoice_key)
}

// Adds a sentence after the one at `position`, or at the end if there's no such sentence. If it
// would land inside a fact there, as in "850⏎EUR", it goes to the next safe place. The only new
// consequence that it may bring in is `chosen`.
pub fn Draft.add(edit self, position: Size, sentence: Str, chosen: Consequence?) -> Bool {
  claim has_nothing_unchosen(old @text, @text, chosen)

  // The letter keeps its facts in their order, and gains only the sentence's own.
  claim if result { has_just_their_facts(old @text, sentence, @text) }
  claim if result { is_put_into(old @text, sentence, @text) } else { identical(self, old self) }

  // If it's safe where it was asked for, that's where it goes. It's refused only if it's safe
  // nowhere from there on.
  claim if may_add(old @text, position, sentence, chosen) {
    result and @text == with_sentence(old @text, position, sentence)
  }

  claim result or every at in position..=sentence_spans(old @text).size {
    not may_add(old @text, at, sentence, chosen)
  }

  for at in position..=max(position, sentence_spans(@text).size) {
    if safe_addition(@text, at, sentence, chosen) is some(text) {
      @renumber(at + 1, text)
      @text = text
      return true
    }
  }

  false
}

// The writer's own words for the sentence at `position`, which now reads `wording`.
pub fn Draft.own_words(self, position: Size, wording: Str) -> Text {
  if @find_original(position, wording) is some(index) {
    @originals[index].own_words
  } else {
    wording
  }
}

// Typing can leave a position out of date, so the nearest will do, unless it's another sentence's.
fn Draft.find_original(self, position: Size, wording: Str) -> Size? {
  exact =
    @originals.find_where(original => original.wording == wording and original.position == position)
  if exact is not none { return exact }
  matching = @originals.filter(
    original => original.wording == wording and not @reads(original.position, wording)
  )
  @originals.find(try matching.min_by(original => (Int(original.position) - position).abs()))
}

fn Draft.reads(self, position: Size, wording: Str) -> Bool {
  sentence_spans(@text).get(position) is some(span) and @text[span.start..span.end] == wording
}

// Her own words for the sentences from `first` on follow them to their places in `next`.
fn Draft.renumber(edit self, first: Int, next: Str) {
  claim @text == old @text

  if @originals.is_empty() { return }
  shift = sentence_spans(next).size - sentence_spans(@text).size
  for edit original in @originals {
    if original.position >= first { original.position = Size(max(0, original.position + shift)) }
  }
}

// These three say which edits the rules allow. They're kept apart from the code's own checks, so
// that a slip in one is caught by the other.
pub spec fn may_reword(text: Str, position: Size, wording: Str, invoice_key: Str) -> Bool {
  span = sentence_spans(text).get(position) else return false
  after = spliced(text, span, wording)
  facts_in(after) == facts_in(text)
    and figures_in(after) == figures_in(text)
    and lettered_numbers(after, invoice_key) == lettered_numbers(text, invoice_key)
    and consequences_in(after) == consequences_in(text)
    and Substance(after).sentences == Substance(text).sentences
}

spec fn may_cut(text: Str, position: Size, invoice_key: Str) -> Bool {
  span = sentence_spans(text).get(position) else return false
  after = without(text, span)
  facts_in(after) == facts_in(text)
    and figures_in(after) == figures_in(text)
    and lettered_numbers(after, invoice_key) == lettered_numbers(text, invoice_key)
    and Substance(after).shown_facts() == Substance(text).shown_facts()
    and has_nothing_unchosen(text, after, none)
}

spec fn may_add(text: Str, position: Int, sentence: Str, chosen: Consequence?) -> Bool {
  after = with_sentence(text, position, sentence)
  has_just_their_facts(text, sentence, after) and has_nothing_unchosen(text, after, chosen)
}

spec fn figures_in(text: Str) -> List<Char> {
  text.char_list().filter(char => unicode.category(char) is :decimal_number | :currency_symbol)
}

pub spec fn has_nothing_unchosen(before: Str, after: Str, chosen: Consequence?) -> Bool {
  (had, has) = (consequences_in(before), consequences_in(after))
  (was, now) = (Substance(before), Substance(after))
  every it: Consequence {
    chosen == it or (if has.has(it) { had.has(it) }) and (if now.shows(it) { was.shows(it) })
  }
}

spec fn has_just_their_facts(before: Str, sentence: Str, after: Str) -> Bool {
  added = facts_in(sentence)
  gains_just(facts_in(before), added, facts_in(after))
    and gains_just(Substance(before).shown_facts(), added, Substance(after).shown_facts())
}

spec fn gains_just(before: [Text], added: [Text], after: [Text]) -> Bool {
  any at in 0..=before.size { after == before[..at] + added + before[at..] }
}

// Every byte of the letter is still there, with the sentence and a gap put in at one place.
spec fn is_put_into(before: [u8], sentence: [u8], after: [u8]) -> Bool {
  any at in 0..=before.size {
    after == before[..at] + sentence + before[at..]
      or after == before[..at] + " " + sentence + before[at..]
      or after == before[..at] + "\n\n" + sentence + before[at..]
  }
}

fn safe_addition(text: Str, position: Int, sentence: Str, chosen: Consequence?) -> Text? {
  claim (result is not none) == may_add(text, position, sentence, chosen)
  claim result is none or result == with_sentence(text, position, sentence)

  longer = with_sentence(text, position, sentence)
  (before, after, added) = (Substance(text), Substance(longer), facts_in(sentence))
  is_safe = adds_only(before.whole.facts, added, after.whole.facts)
    and adds_only(before.shown_facts(), added, after.shown_facts())
    and not adds_unchosen(before, after, chosen)
  if is_safe { longer } else { none }
}

fn changes_only_tone(before: Substance, after: Substance) -> Bool {
  after.whole == before.whole
    and after.sentences == before.sentences
    and after.figures == before.figures
}

fn keeps_number(before: Str, after: Str, invoice_key: Str) -> Bool {
  lettered_numbers(after, invoice_key) == lettered_numbers(before, invoice_key)
}

fn keeps_facts(before: Substance, after: Substance) -> Bool {
  after.whole.facts == before.whole.facts
    and after.shown_facts() == before.shown_facts()
    and after.figures == before.figures
}

fn adds_only(before: [Text], added: [Text], after: [Text]) -> Bool {
  claim result == gains_just(before, added, after)

  for at in 0..=before.size {
    if after == before[..at] + added + before[at..] { return true }
  }

  false
}

fn adds_unchosen(before: Substance, after: Substance, chosen: Consequence?) -> Bool {
  after.whole.consequences.any(it => not before.whole.consequences.has(it) and chosen != it)
    or Consequence.all.any(it => after.shows(it) and not before.shows(it) and chosen != it)
}

fn with_sentence(text: Str, position: Int, sentence: Str) -> Text {
  claim is_put_into(text, sentence, result)

  end = sentence_spans(text).get(position)?.end else text.trim_end().size
  shares_line = end > 0 and text[end - 1] is '.' | '!' | '?' and not is_quoted(text, end)
  gap = if end == 0 { "" } else if shares_line { " " } else { "\n\n" }
  spliced(text, Span { start: end, end }, "{gap}{sentence}")
}
