// Finds the clauses in which the writer says why she wants to be paid, as in "as I need to close my
// books".
import ./phrases { Phrases }
import ./requests { Ask }
import ./words { Token, clause_start, word_at }

// "As" and "since" give a reason only if a subject follows, unlike "as agreed" or "since January".
const subjects = Phrases(["i|we|you|he|she|they|it|this|that|there|my|our|your|the"])
const verbs = Phrases(["is|are|has|have|need|needs|want|wants|will|must"])
const recalling = Phrases(["i|we|you have? agreed|discussed|mentioned|explained|know"])

// These leave the reason for another point, even with no comma before them.
const turns = Phrases([
  "or|otherwise|please|kindly",
  "and|so then? you|it|this|the|payment|must|should|is|if|unless|£|$|€",
  "so pay",
])

pub fn is_in_reason(tokens: [Token], at: Int, ask: Ask?) -> Bool {
  for start in reverse clause_start(tokens, at)..at {
    if not opens_reason(tokens, start) { continue }
    goes_on_to_ask = ask is some(request) and start + 1 < request.run.start <= at
    return not goes_on_to_ask and not turns.occur_in(tokens[start..at])
  }

  false
}

fn opens_reason(tokens: [Token], at: Int) -> Bool {
  if tokens[at].word is not "as" | "since" { return tokens[at].word == "because" }

  // As in "as soon as you can".
  if word_at(tokens, at - 2) == "as" { return false }
  has_subject =
    subjects.end_from(tokens, at + 1) is not none or verbs.end_from(tokens, at + 2) is not none
  has_subject and recalling.end_from(tokens, at + 1) is none
}
