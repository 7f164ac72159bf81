// Finds the lists in a letter, whose lines the page otherwise reads as sentences of their own.
import ../reading/letter { Letter }
import ../reading/words { Span, Token, touches_next, word_at }

// The positions of the sentences in the list that the one at `at` leads into, if it does.
pub fn list_after(letter: Letter, at: Int) -> Span {
  (sentences, start) = (letter.sentences, at + 1)
  tokens = sentences[at].tokens

  // A long line runs on, and so it can end with its list's first label.
  has_first_label =
    word_at(tokens, tokens.size - 3) == ":" and is_item_label(tokens[tokens.size - 2..])
  leads_in = has_first_label or word_at(tokens, tokens.size - 1) == ":"
  if not leads_in or start == sentences.size { return Span { start, end: start } }

  is_marked = has_first_label or has_marker(sentences[start].tokens)
  var end = start, is_spaced_out = is_marked
  while end < sentences.size {
    line_breaks = letter.gap_before(end).count("\n")
    if line_breaks > 0 and is_marked and not has_marker(sentences[end].tokens) { break }
    if line_breaks > 1 and not is_spaced_out { break }
    if line_breaks == 1 { is_spaced_out = false }
    end += 1
  }

  Span { start, end }
}

// An item's label, such as "2." or "b)". One with a full stop is read as a sentence by itself.
pub fn is_item_label(tokens: [Token]) -> Bool {
  [label, mark] = tokens else return false
  mark.word is "." | ")" and label.word.size <= if label.has_digit() { 2 } else { 1 }
}

fn has_marker(tokens: [Token]) -> Bool {
  is_bullet = tokens[0].word is "-" | "–" | "—" | "*" | "•"
    and not (touches_next(tokens, 0) and not tokens[1].is_word())
  is_bullet or is_item_label(tokens[..min(2, tokens.size)])
}
