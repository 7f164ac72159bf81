// Cuts a sentence into the stretches that the page highlights.
import ./facts { find_facts }
import ./sentence { Kind, Sentence, kind_of }

pub data Piece { text: Text, kind: Kind? = none, is_fact: Bool = false }

// Joined together, the pieces are the sentence.
pub fn pieces_of(sentence: Sentence) -> List<Piece> {
  facts = find_facts(sentence.tokens)
  var pieces = List<Piece>(), end = 0
  for at, token in sentence.tokens {
    (kind, is_fact) = (kind_at(sentence, at), facts.any(fact => fact.run.has(at)))
    if pieces.last() is some(last) and last.kind == kind and last.is_fact == is_fact {
      pieces[pieces.size - 1].text.add(sentence.text[end..token.end])
    } else {
      if end < token.start { pieces.push(Piece { text: sentence.text[end..token.start] }) }
      pieces.push(Piece { text: sentence.text[token.start..token.end], kind, is_fact })
    }

    end = token.end
  }

  pieces
}

fn kind_at(sentence: Sentence, at: Int) -> Kind? {
  // One cue can lie inside another, and then the inner one shows.
  cues = sentence.cues.filter(cue => cue.run.has(at) and kind_of(cue.tone) is not none)
  if cues.min_by(cue => cue.run.end - cue.run.start) is some(inner) { return kind_of(inner.tone) }
  if sentence.threats.any(threat => threat.run.has(at)) { return :consequence }
  if sentence.deadlines.any(deadline => deadline.run.has(at)) { return :deadline }

  // A request's highlight takes in its verb, as in "please pay".
  ask = try sentence.ask
  if ask.run.has(at) or (at == ask.run.end and ask.opener.form == :action) {
    :request
  } else {
    none
  }
}
