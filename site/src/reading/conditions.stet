// Finds the "if" and "unless" clauses that hedge a request for payment, or its date. No list could
// hold them all, so every such clause counts, and it's the harmless ones that are listed.
import ./consequences { find_resolve }
import ./cues { Cue, find_cues }
import ./facts { has_amount }
import ./phrases { Phrases }
import ./sentence { Sentence, kind_of, mentions_debt }
import ./words { Span, Token, clause_start, is_clause_break, word_at }

const inviting = Phrases(["let me|us know"])

const determiners = Phrases(["a|an|the|my|your|any|some"])
const terms = Phrases(["date|day|time|amount|fee|funds|transfer"])

const thanking =
  Phrases(["would be very|really|so? grateful", "would really|greatly? appreciate it?"])

// In "if possible by Friday", the sentence resumes at the last word of this.
const terse =
  Phrases(["if at? all? possible|convenient by|on|in|before|within|via|to|the|it|payment"])

// These begin a new clause, even with no comma before them.
const joins = Phrases([
  "and|or|so|as|because|since|before i|we|it|this|there|please|let|else|if|unless|thanks|thank",
  "and|or|so|as|because|since|before a? late|interest",
  "so that",
  "after|failing which",
  "otherwise",
])

const unpaid = Phrases([
  "if|is|are|was|remains|remain|stays|goes|left|still unpaid|outstanding|overdue|owing|owed",
  "it|payment is|arrives late",
  "fail|fails|failed|refuse|refuses|yet to pay|settle",
])

const paid = Phrases([
  "paid|settled|received|arrive|arrives|arrived|cleared|clears",
  "you|not pay|settle",
  "had a|the? chance|time to pay|settle",
  "round|around to it|paying|settling",
  "go|goes|gone|come|comes through",
  "reach|reaches|reached me|us|my|our",
  "in my|our bank? account",
  "i|we still? do|have? not? yet? receive|have|had|get|got|see|seen it|this|payment|the|your|£|$|€",
  "it|payment|money is|has not? yet|already? been? made|sent|processed",
  "make|made|send|sent|arranged|processed|transferred the|a? it|payment|money|funds|£|$|€",
])

// These leave "paid" unsaid, so they count only if they're the whole clause.
const unsaid = Phrases([
  "if you|it still? have|has|did not yet|already? been? done? so|it|this|that? yet|already?",
  "if you have not yet? had a|the chance yet?",
  "if not yet|already done?",
  "unless you already? have already? done? so|it|this|that? already?",
])

// These sound like those, but are about something else, such as whether the client has been paid.
const other_matters = Phrases([
  "can|could|able|unable|rather|prefer|waiting|wrong|monthly|quarterly|later",
  "your own? client|clients|customer|customers|publisher|funding|budget|grant",
  "invoice has|did not yet? arrived|arrive|reached|reach",
  "you have not? yet|already? been paid",
  "you have not? yet|already? received",
  "you do? not? are|get not? yet? paid",
  "paid|pay you",
])

const forms_of_pay = Phrases(["pay|pays|paid|paying|payment|payments|payable"])

// The sentence's cues, with its conditions among them. A clause takes the place of a listed phrase
// that it begins with, such as "if you can", so that it counts once.
pub fn with_conditions(sentence: Sentence) -> List<Cue> {
  if not makes_demand(sentence) { return sentence.cues }
  clauses = hedging_clauses(sentence)
  var cues = sentence.cues.filter(
    cue => not clauses.any(run => run.start == cue.run.start)
      and not is_misheard(sentence.tokens, cue)
  )
  for run in clauses { cues.push(Cue { tone: :condition, run }) }
  if hinted_condition(sentence) is some(run) { cues.push(Cue { tone: :hint, run }) }
  cues.sorted_by(cue => cue.run.start)
}

pub fn hedging_clauses(sentence: Sentence) -> List<Span> {
  var clauses = List<Span>()
  if not makes_demand(sentence) { return clauses }
  tokens = sentence.tokens
  for at, token in tokens {
    if token.word is not "if" | "unless" or is_in_opening(sentence, at) { continue }
    run = Span { start: at, end: clause_end(sentence, at) }
    if inviting.start_before(tokens, at) is not none {
      if asks_permission(tokens[at..run.end]) { clauses.push(run) }
      continue
    }

    is_harmless = not wants_payment(sentence)
      or (thanking.start_before(tokens, at) is not none and has_demand(sentence, at, run.end))
      or is_about_being_unpaid(tokens[at..run.end])
      or leads_to_threat(sentence, run)
      or follows_threat(sentence, run)
    if not is_harmless { clauses.push(run) }
  }

  clauses
}

// The hedging clauses that an amount may depend on, as in "If you pay in cash, please pay £800".
pub fn price_conditions(sentence: Sentence) -> List<Span> {
  if not has_amount(sentence.tokens) { return [] }
  hedging_clauses(sentence)
    .filter(run => forms_of_pay.occur_in(sentence.tokens[run.start..run.end]))
}

// Whether the clause is a condition on what follows it, as in "but if that's hard, call me".
pub fn opens_new_point(tokens: [Token], clause: Span) -> Bool {
  word_at(tokens, clause.start - 1) is ";" | "and" | "but" | "or" | "as" | "because" | "though"
    | "although"
}

fn wants_payment(sentence: Sentence) -> Bool {
  (sentence.ask?.is_for_payment else false) or not sentence.deadlines.is_empty()
}

fn makes_demand(sentence: Sentence) -> Bool {
  wants_payment(sentence) or not sentence.threats.is_empty()
}

// After "let me know", only a listed hedge counts, as "if that's okay" does.
fn asks_permission(clause: [Token]) -> Bool {
  listed = find_cues(clause).first_where(cue => cue.run.start == 0) else return false
  rest = clause[listed.run.end..]

  // "If you can use a card" and "if it's okay to post the prints" only begin like one.
  is_about_something_else = (clause[1].word == "you" or word_at(rest, 0) == "to")
    and determiners.occur_in(rest)
    and not (mentions_debt(rest) or terms.occur_in(rest))
  word_at(rest, 0) != "not" and not is_about_something_else
}

// Whether the request or a deadline begins from the token `start` up to `end`.
pub fn has_demand(sentence: Sentence, start: Int, end: Int) -> Bool {
  (sentence.ask is some(ask) and start <= ask.run.start < end)
    or sentence.deadlines.any(deadline => start <= deadline.run.start < end)
}

// The list hears "if you can" in "if you can't". After "let me know", it's the clause that's
// judged.
fn is_misheard(tokens: [Token], cue: Cue) -> Bool {
  tokens[cue.run.start].word == "if"
    and (inviting.start_before(tokens, cue.run.start) is not none
      or word_at(tokens, cue.run.end) == "not")
}

// The "if you could" of "It would be great if you could", unless that opening has a hedge already.
fn hinted_condition(sentence: Sentence) -> Span? {
  ask = try sentence.ask
  is_marked = sentence.cues.any(cue => kind_of(cue.tone) == :hedge and ask.run.has(cue.run.start))
  if ask.opener.is_direct or is_marked { return none }
  start = try sentence.tokens[..ask.run.end].find_last_where(token => token.word == "if")
  if is_in_opening(sentence, start) { Span { start, end: ask.run.end } } else { none }
}

// "If you could pay" opens a request, but "if you could manage it" is a condition like any other.
fn is_in_opening(sentence: Sentence, at: Int) -> Bool {
  sentence.ask is some(ask) and ask.run.has(at) and (ask.is_for_payment or ask.run.start < at)
}

fn clause_end(sentence: Sentence, start: Int) -> Int {
  tokens = sentence.tokens
  if terse.end_from(tokens, start) is some(end) { return end - 1 }

  // A clause that opens the sentence runs on, as in "If the invoice (1042) is late and I…".
  runs_on = not has_demand(sentence, 0, start) and word_at(tokens, start - 1) != "("
  for at in start + 1..tokens.size {
    is_over = match tokens[at].word {
      "if" | "unless" => true
      "(" | ")" => not runs_on
      "." => not (tokens.get(at + 1)?.has_digit() else false)
      word if is_clause_break(word) => not sentence.dates.any(date => date.run.has(at))
      _ if sentence.ask is some(ask) and ask.run.start == at and ask.is_for_payment => true
      else => not runs_on and joins.end_from(tokens, at) is not none
    }

    if is_over { return at }
  }

  tokens.size
}

fn is_about_being_unpaid(clause: [Token]) -> Bool {
  if unsaid.end_from(clause, 0) == clause.size { return true }
  if other_matters.occur_in(clause) { return false }
  is_in_question =
    clause.any(token => token.word is "unless" | "not" | "no" | "nothing" | "already")
  unpaid.occur_in(clause) or (is_in_question and paid.occur_in(clause))
}

// "If you ignore this, I will sue" does, but "Pay if you can, or I will sue" doesn't.
fn leads_to_threat(sentence: Sentence, clause: Span) -> Bool {
  tokens = sentence.tokens
  threat = sentence.threats.first_where(it => it.run.start > clause.start) else return false
  if clause.has(threat.run.start) { return true }
  between = tokens[clause.end..threat.run.start]
  looks_ahead = not has_demand(sentence, 0, clause.start)
    or opens_new_point(tokens, clause)
    or (word_at(between, 0) == "," and word_at(between, 1) is "i" | "we" | "then" | "there" | "a")
  looks_ahead
    and not has_demand(sentence, clause.end, threat.run.start)
    and not between.any(token => token.word is "or" | "otherwise" | ";")
}

// "I will sue if you ignore this" does, but "Pay to avoid a late fee if you can" doesn't.
fn follows_threat(sentence: Sentence, clause: Span) -> Bool {
  tokens = sentence.tokens
  threat = sentence.threats.last_where(it => it.run.start < clause.start) else return false
  if not has_demand(sentence, 0, clause.start) { return true }
  is_warning = find_resolve(tokens, threat) is not none
    or word_at(tokens, threat.run.end) is "apply" | "applies"
  is_warning
    and clause_start(tokens, clause.start) <= threat.run.start
    and not has_demand(sentence, threat.run.start, clause.start)
}
