// Finds the doubts that a rewording has to keep. Without its "perhaps", "Perhaps you have paid"
// concedes the debt. No list could hold all that might be conceded, so every doubt about a
// statement stays, and it's the harmless statements that are listed.
import ./consequences { find_resolve }
import ./facts { find_facts }
import ./phrases { Phrases }
import ./sentence { Sentence }
import ./words { Span, Token, is_clause_break, word_at }

// `about` is the first token of what's doubted.
pub data Doubt { run: Span, about: Int }

const doubting = Phrases([
  "maybe|perhaps|possibly|probably|hopefully|ideally|preferably|may|might",
  "i think|believe|guess|suppose that?",
  "it seems|appears|looks like|that?",
  "i may|might|could be wrong|mistaken about|on? this|that|it|here? ,? but?",
  "i may|might have missed it|this|something ,? but",
  "probably my fault|mistake ,? but",
])

// A doubt doesn't reach past a turn.
const turns = Phrases([";|but|so|though|although|however|otherwise"])
const joins = Phrases(["and|or|as|because|since|if|unless"])

const asking = Phrases(["have|has|did|do|is|are|was|can|could|will|would|when|why|how|what|where"])

// These tell "it is due on 15 March" from "it will arrive by 15 March" and "you paid the invoice
// due on 15 March".
const obliging = Phrases([
  "due|payable|deadline|until|must|should|would|can|could|need|needs|expect", "has|have to",
])

const reporting =
  Phrases(["already|not|never|was|were|did|had", "you|have|has paid|sent|settled|made|been"])

const unpaid = Phrases([
  "is|are|remains|remain|be still|now|already? a? little|very|long|slightly? overdue|unpaid|outstanding|owing|owed",
  "has|have now? been|gone overdue|unpaid|outstanding",
  "is|are|be still|now? still|now|past due",
  "it|this|invoice|invoices|payment is|are|be still|now? a? little|very|running? late",
  "there|you is|have still? a|an overdue|unpaid|outstanding",
  "you still|now? owe",
  "you still? have|did not yet? paid|pay|settled",
  "you have? forgot|forgotten|yet to pay",
  "i|we am|are still? unpaid|owed",
  "i|we am|are still? waiting for|to be? the|my|your? payment|paid|money|£|$|€",
  "i|we still? have|did not yet? been|get paid",
  "i|we still? have|did not yet? receive|received|had|got|seen a|any|the|my|your? payment|money|£|$|€",
  "has|have not yet? been paid|settled",
  "is|are not yet? paid|settled",
  "payment|money|£|$|€ still? has|did not yet? arrive|arrived|come|been made|received|through?",
  "payment has|have been overlooked",
])

const harmless = Phrases(["that|which? i|we sent you?"])

// Any of these shows that the words around it state something.
const stating = Phrases([
  "i|we|you|he|she|they|there|what|which|who|that|because",
  "am|is|are|was|were|has|have|had|do|does|did|will|would|can|could|should|must",
  "paid|sent|got|went|came|lost|no|not|never|nothing|none|neither",
])

// These take back some of the debt, or go on to another subject.
const qualifying = Phrases(["only|just|less|half|part|refund", "and|or|as|since the|my|your|a"])

pub fn lasting_doubts(sentence: Sentence) -> List<Doubt> {
  doubts = doubting.find_all(sentence.tokens)
  if doubts.is_empty() { return [] }
  clauses = clauses_of(sentence, doubts)
  demands = clauses.filter(clause => is_demand(sentence, clause))
  said = said_at(sentence, doubts).filter(at => not demands.any(demand => demand.has(at)))
  stops = turns.find_all(sentence.tokens).filter(turn => not doubts.any(run => run.overlaps(turn)))
  doubts.filter_map(run => {
    clause = try clauses.first_where(it => it.has(run.start))
    if demands.has(clause) or is_question(sentence, clause) { return none }
    scope = scope_of(sentence.tokens, run, clause, stops)
    about = said.filter(at => scope.has(at))
    statement = about.map(at => sentence.tokens[at])
    is_harmless = statement.is_empty()
      or (not demands.is_empty() and is_fragment(statement))
      or says_unpaid(statement)
    if is_harmless { none } else { Doubt { run, about: about[0] } }
  })
}

// The runs between a sentence's marks and joining words. A request always begins a new one.
fn clauses_of(sentence: Sentence, doubts: [Span]) -> List<Span> {
  tokens = sentence.tokens
  var clauses = List<Span>(), start = 0
  for at, token in tokens {
    is_join = is_clause_break(token.word)
      or turns.end_from(tokens, at) is not none
      or joins.end_from(tokens, at) is not none
    opens_request = sentence.ask?.run.start == at
    if opens_request or (is_join and not doubts.any(run => run.has(at))) {
      clauses.push(Span { start, end: at })
      start = if opens_request { at } else { at + 1 }
    }
  }

  clauses + [Span { start, end: tokens.size }]
}

// Whether the clause is her request, its day or a warning, which tuning is there to make firm.
fn is_demand(sentence: Sentence, clause: Span) -> Bool {
  if sentence.ask is some(ask) and clause.has(ask.run.start) { return true }
  is_warning = sentence.threats.any(threat => match find_resolve(sentence.tokens, threat) {
    some(resolve) => resolve.run.overlaps(clause) or threat.run.overlaps(clause)
    none => threat.run.overlaps(clause)
      and word_at(sentence.tokens, threat.run.end) is "apply" | "applies"
  })

  words = sentence.tokens[clause.start..clause.end]
  sets_day = sentence.deadlines.any(it => it.run.overlaps(clause)) and obliging.occur_in(words)
  (is_warning or sets_day) and not reporting.occur_in(words)
}

// "Did you maybe miss it?" is still in doubt without its "maybe".
fn is_question(sentence: Sentence, clause: Span) -> Bool {
  sentence.text.ends_with("?") and asking.end_from(sentence.tokens, clause.start) is not none
}

// Where the words are that say something, leaving out padding, dates and numbers. A shouted "NOT"
// or a "got lost" is a cue that does say something.
fn said_at(sentence: Sentence, doubts: [Span]) -> List<Int> {
  idle = doubts
    + sentence.cues.filter(cue => cue.tone is not :heat | :mishap).map(cue => cue.run)
    + find_facts(sentence.tokens).filter(fact => fact.kind != :amount).map(fact => fact.run)
  var said = List<Int>()
  for at, token in sentence.tokens {
    is_said = (token.is_word() or token.word is "£" | "$" | "€") and not token.has_digit()
    if is_said and not idle.any(run => run.has(at)) { said.push(at) }
  }

  said
}

// A doubt covers its clause and what follows. One that ends its clause, as in "You have paid, I
// think", covers what came before as well.
fn scope_of(tokens: [Token], doubt: Span, clause: Span, stops: [Span]) -> Span {
  start = if doubt.end < clause.end {
    clause.start
  } else {
    stops.last_where(turn => turn.end <= doubt.start)?.end else 0
  }

  Span { start, end: stops.first_where(turn => turn.start >= doubt.end)?.start else tokens.size }
}

// As in "Please pay, perhaps by card".
fn is_fragment(words: [Token]) -> Bool {
  words[0].word is not "it" | "the" | "my" | "your" and not stating.occur_in(words)
}

// Whether the words say that she's still unpaid, and nothing else.
fn says_unpaid(words: [Token]) -> Bool {
  (known, asides) = (unpaid.find_all(words), harmless.find_all(words))
  var rest = List<Token>()
  for at, word in words {
    if not known.any(run => run.has(at)) and not asides.any(run => run.has(at)) { rest.push(word) }
  }

  not known.is_empty() and not stating.occur_in(rest) and not qualifying.occur_in(rest)
}
