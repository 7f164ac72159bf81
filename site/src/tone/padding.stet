// Takes the apologies, hedges and shouting off a sentence, and leaves what it says in the writer's
// own words. Each rung of a ladder is built around what's left.
import unicode
import ../reading/conditions { has_demand, hedging_clauses, opens_new_point, price_conditions }
import ../reading/consequences { find_threats }
import ../reading/cues { find_cues, is_shouted }
import ../reading/dates { any_day }
import ../reading/doubts { lasting_doubts }
import ../reading/facts { find_facts, is_amount }
import ../reading/phrases { Phrases }
import ../reading/requests { find_ask }
import ../reading/sentence { Sentence, mentions_debt }
import ../reading/words { Span, Token, is_clause_break, quote, tokenize, word_at }
import ./casing { quiet }

const asides = Phrases([
  "ideally|hopefully|preferably|maybe|perhaps|possibly|probably|damn|bloody|fucking",
  "if at? all? possible",
  "if that|it is ok|okay|alright|convenient with? you?",
  "if|when you get|have a|the chance|moment|minute",
  "at some point",
  "a little? bit",
  "at your convenience|leisure",
])

const preambles = Phrases([
  ",|:|;|.|-|–|—|…|and|but|so|just|anyway|frankly|honestly|unfortunately",
  "i think|believe|guess|suppose that?",
  "i am afraid that?",
  "it seems|appears|looks like|that",
  "just a quick|friendly|gentle|little? reminder|note to? say? that",
  "please note that",
])

const afterthoughts = Phrases([
  "please|thanks|and|but",
  "thank you",
  "if|when|whenever you can|like|wish",
  "if you are able",
  "or so|thereabouts|whenever",
  "or else",
  "or is|would that be? too soon|tight|difficult",
  "that|it would be really|so? great|lovely|helpful|amazing|wonderful",
])

const chasing = Phrases([
  "i? am? so|really|very? sorry to chase|bother|nag|pester|trouble you? again? about|over|with|for",
  "i? am? so|really|very? sorry to chase up?",
])

const weary = Phrases(["i am so? fed up with|of", "i am so? sick and? tired? of"])

// These make no sense without the "if" that follows them.
const leaning = Phrases([
  "even|only|except|especially",
  "i? am? not sure",
  "i do not know",
  "i? was|am? just? wondering|wondered|wonder|checking",
  "it looks|seems as",
  "no worries|problem",
])

// These go with the hedge that follows them, and nothing else in the sentence depends on the two.
const inviting = Phrases([
  ";? and|but|so? please? just|do? let me|us know",
  ";? and|but|so? please? can|could|would|will you please|just? let me|us know",
  ";? and|but|so? please? feel free to let me|us know",
])

const undertaking = Phrases(["i|we will|shall|may|might", "i|we am|are going to"])
const foretelling = Phrases(["will|shall|may|might|would"])
const stating = Phrases(["am|is|are"])

// The sentence without its hedging clauses. One stays if a fact or a consequence would go with it,
// or if something besides the request depends on it.
pub fn without_conditions(sentence: Sentence) -> Text {
  tokens = sentence.tokens

  // What she says that she will do may be a consequence, though it's not one that's listed.
  undertakings = undertaking.find_all(tokens).filter(run => word_at(tokens, run.start - 1) != "if")
  kept = find_facts(tokens).map(fact => fact.run)
    + sentence.threats.map(threat => threat.run)
    + undertakings
  runs = hedging_clauses(sentence).filter_map(clause => {
    run = with_dependents(sentence, clause)
    is_invited = inviting.start_before(tokens, clause.start) is not none
    is_needed = kept.any(other => other.overlaps(run))
      or (not is_invited and (governs_earlier(sentence, run) or governs_later(sentence, run)))
    if is_needed { none } else { run }
  })

  omit(sentence.text, tokens, runs)
}

// As in "Pay it, as the deal is off if you don't", or "Pay £850, or £800 if you use cash".
fn governs_earlier(sentence: Sentence, run: Span) -> Bool {
  tokens = sentence.tokens
  is_new_point = tokens[run.start].word is ";" | "and" | "but" | "or"
  start = point_start(tokens, run.start)
  if is_new_point or not has_demand(sentence, 0, start) { return false }
  point = tokens[start..run.start]
  is_offer = word_at(tokens, start - 1) is "or" | "but" | "plus" | "less" | "minus"
    and not find_facts(point).is_empty()
  is_offer or (has_outcome(point) and not has_demand(sentence, start, run.start))
}

// As in "If you ignore this, the deal is off, so please pay".
fn governs_later(sentence: Sentence, run: Span) -> Bool {
  tokens = sentence.tokens
  for at in run.end..tokens.size {
    if has_demand(sentence, at, at + 1) {
      return has_outcome(tokens[run.end..max(run.end, point_start(tokens, at))])
    }
  }

  false
}

// "The deal is off" has one, but "it is overdue" only gives a reason.
fn has_outcome(words: [Token]) -> Bool {
  foretelling.occur_in(words) or (stating.occur_in(words) and not mentions_debt(words))
}

// Where the point that leads up to the token `at` begins.
fn point_start(tokens: [Token], at: Int) -> Int {
  join = tokens[..at].find_last_where(
    token => is_clause_break(token.word)
      or token.word is "and" | "or" | "so" | "as" | "because" | "since" | "plus" | "less" | "minus"
  )
  (join else -1) + 1
}

// A clause takes with it the words and marks that it would leave stranded.
fn with_dependents(sentence: Sentence, clause: Span) -> Span {
  (tokens, end) = (sentence.tokens, clause.end)
  start = leaning.start_before(tokens, clause.start)
    else inviting.start_before(tokens, clause.start)
    else clause.start
  before = word_at(tokens, start - 1)
  is_closed = end == tokens.size or is_clause_break(tokens[end].word)

  // "But if that's hard, we can wait" mustn't become "but we can wait".
  if is_closed and opens_new_point(tokens, clause) and not has_demand(sentence, end, tokens.size) {
    return Span { start: clause.start - 1, end: tokens.size }
  }

  if start == 0 or before is "and" | "but" | "so" | "that" | ";" {
    return with_punctuation(tokens, start, end)
  }

  if not (is_closed and is_clause_break(before)) { return Span { start, end } }

  // Both marks go where the clause interrupts another, as in "Pay it, if you can, by Friday".
  is_interruption = before == "("
    or word_at(tokens, start - 2) is "and" | "but" | "so" | "you" | "please"
    or sentence.deadlines.any(deadline => deadline.run.start == end + 1)
  Span { start: start - 1, end: if is_interruption { end + 1 } else { end } }
}

// The result has no full stop, and is empty if the sentence was all padding. Padding is told by the
// words alone, whatever letter they're in. So another invoice's day is read here as a day for
// payment, and "I think invoice 1043 is due on 29 March" can lose its "I think".
pub fn bare(sentence: Str) -> Text {
  trimmed(without_asides(leveled(without_padding_clauses(calmed(sentence)))))
}

// Shouted words go back to lower case. Amounts and invoice numbers keep their capitals.
fn calmed(text: Str) -> Text {
  tokens = tokenize(text)
  facts = find_facts(tokens)
  is_all_capitals = text == unicode.upper(text)
  var calm = "", end = 0
  for at, token in tokens {
    written = text[token.start..token.end]
    is_fixed = facts.any(fact => fact.kind != :date and fact.run.has(at))
    is_loud = not is_fixed and (is_all_capitals or is_shouted(tokens, at))
    calm.add(text[end..token.start])
    calm.add(if is_loud { quiet(written) } else { written })
    end = token.end
  }

  calm
}

fn without_padding_clauses(text: Str) -> Text {
  tokens = tokenize(text)
  var dropped = List<Span>(), start = 0
  while start < tokens.size {
    end = start
      + (tokens[start..].find_where(token => is_clause_break(token.word)) else tokens[start..].size)
    if is_padding(tokens[start..end]) { dropped.push(with_punctuation(tokens, start, end)) }
    start = end + 1
  }

  omit(text, tokens, dropped)
}

// A clause that only begins with "if you can" or "ideally" goes on to say something, and stays.
fn is_padding(clause: [Token]) -> Bool {
  cue = find_cues(clause).first() else return false

  // "Don't feel you need to rush" asks for nothing.
  asks = find_ask(clause) is some(ask) and (ask.is_for_payment or not cue.run.has(ask.run.end))
  has_substance = asks or find_facts(clause).size + find_threats(clause).size > 0
  if has_substance or cue.run.start > preambles.skip(clause, 0) { return false }
  match cue.tone {
    :groveling | :apology | :heat => word_at(clause, cue.run.end) != "that"
    :waiver | :excuse | :mishap => not mentions_debt(clause)
    :condition | :softener | :hint | :pressure => cue.run.end == clause.size
  }
}

// A clause takes its brackets with it, or else the ", but" that follows it.
fn with_punctuation(tokens: [Token], start: Int, end: Int) -> Span {
  if word_at(tokens, end) == ")" and start > 0 {
    return Span { start: start - 1, end: if tokens[start - 1].word == "(" { end + 1 } else { end } }
  }

  var next = end
  while is_clause_break(word_at(tokens, next))
      and tokens[next].word != "("
      and not is_amount(tokens, next) {
    next += 1
  }

  Span { start, end: next }
}

// "Sorry to chase invoice 12" and "I'm sick of waiting for £850" can't be dropped, since they hold
// facts, so they're given a level opening instead.
fn leveled(text: Str) -> Text {
  tokens = tokenize(text)
  if weary.end_from(tokens, 0) is some(verb) and word_at(tokens, verb).ends_with("ing") {
    return "I have been {quote(text, tokens, verb, tokens.size)}"
  }

  end = chasing.end_from(tokens, 0) else return text
  if not mentions_debt(tokens[end..min(end + 2, tokens.size)]) { return text }
  rest = quote(text, tokens, end, tokens.size).replace_first(", but ", " but ")
  "I am following up on {rest.replace_first(" but ", "; ")}"
}

// The words that open a request are left for its new wording to replace.
fn without_asides(text: Str) -> Text {
  tokens = tokenize(text)
  opener = find_ask(tokens)?.run else Span { start: 0, end: 0 }
  runs = asides.find_all(tokens).filter(
    run => not opener.has(run.start)
      and word_at(tokens, run.end) is not "to" | "of" | "over" | "under" | "more" | "less"
  )
  omit(text, tokens, runs)
}

fn trimmed(text: Str) -> Text {
  sentence = Sentence.alone(text, any_day)
  tokens = sentence.tokens
  kept = find_facts(tokens).map(fact => fact.run)
    + price_conditions(sentence)
    + lasting_doubts(sentence).map(doubt => doubt.run)
  first_kept = min(
    find_ask(tokens)?.run.start else tokens.size,
    kept.map(run => run.start).min() else tokens.size,
  )
  start = min(preamble_end(tokens), first_kept)
  var end = tokens.size
  while end > start and not kept.any(run => run.end == end) {
    is_stray_mark = not tokens[end - 1].is_word()
      and tokens[end - 1].word is not ")" | "]" | "%" | "”" | "’" | "\"" | "'"
    end = if is_stray_mark { end - 1 } else { afterthoughts.start_before(tokens, end) else break }
  }

  quote(text, tokens, start, end)
}

// Any cue that leads into "that" is a preamble too, as in "It is ridiculous that".
fn preamble_end(tokens: [Token]) -> Int {
  start = preambles.skip(tokens, 0)
  cue = find_cues(tokens).first_where(it => it.run.start == start) else return start
  if word_at(tokens, cue.run.end) == "that" { cue.run.end + 1 } else { start }
}

// Each token that stays keeps the space that was before it. A run stays if it would take any of a
// condition that the price depends on, or take a doubt and leave what's doubted.
fn omit(text: Str, tokens: [Token], runs: [Span]) -> Text {
  sentence = Sentence.alone(text, any_day)
  needed = price_conditions(sentence)
    + lasting_doubts(sentence)
      .filter(doubt => not runs.any(run => run.has(doubt.about)))
      .map(doubt => doubt.run)
  dropped = runs.filter(run => not needed.any(other => other.overlaps(run)))
  var kept = "", end = 0
  for at, token in tokens {
    if not dropped.any(run => run.has(at)) { kept.add(text[end..token.end]) }
    end = token.end
  }

  kept.trim()
}
