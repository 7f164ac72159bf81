// Finds what a sentence asks for, and how directly.
import ./facts { has_amount, is_amount }
import ./phrases { Phrases }
import ./words { Span, Token, clause_start, is_clause_break, word_at }

// What follows a request's opening words: "pay the fee", "payment of the fee" or just "the fee".
pub type Form = action | thing | topic

pub table Opener | form: Form | firmness: Int | is_direct: Bool {
  nudge          | :topic     | 28            | false
  wondering      | :action    | 32            | false
  wishing        | :action    | 38            | false
  able           | :action    | 44            | false
  could          | :action    | 52            | true
  please         | :action    | 60            | true
  asking         | :action    | 66            | true
  needing        | :action    | 72            | true
  command        | :action    | 76            | true
  insisting      | :action    | 80            | true
  hoping_for     | :thing     | 34            | false
  would_like     | :thing     | 54            | true
  expecting      | :thing     | 66            | true
  requiring      | :thing     | 72            | true
  demanding      | :thing     | 80            | true
}

// `run` is the opening words, such as "could you please". A bare command has none.
pub data Ask { opener: Opener, run: Span, is_for_payment: Bool }

fn phrases_of(opener: Opener) -> Phrases {
  match opener {
    :nudge => Phrases([
      "i? was|am? just? wondering|checking if|whether you have|would? had|got a chance|moment to look|see|pay at?",
      "have|did you had|get|have a chance|moment to look|see|pay at?",
      "is? there? any update|updates|news on|about",
      "i? am? just checking|following in|up on|about|with",
      "i? just? wanted to check|follow in|up on|about",
    ])
    :wondering => Phrases([
      "i|we? was|am|were|are? just? wondering|wondered|wonder|hoping|hope if|whether|that? you could|might|would|can",
      "i? just? wanted to ask|see|check if|whether you could|might|would|can",
      "is? there? any chance|way that? you could|can|might",
      "do you think you could|can|might",
      "maybe|perhaps you could",
    ])
    :wishing => Phrases([
      "it would be really|so? great|lovely|nice|good|helpful|amazing|wonderful if you could",
      "if you could",
    ])
    :able => Phrases([
      "would|will|might|are you be? able to",
      "would|is it be? possible for? you? to",
      "would|do you mind",
    ])
    :could => Phrases([
      "please? could|can|would|will you",
      "i|we would be very|really|so? grateful if you could|would",
      "i|we would really|greatly? appreciate it? if you could|would",
    ])
    :please => Phrases(["please|kindly ,?"])
    :asking => Phrases([
      "i|we am|are asking you to",
      "i|we am|are writing to ask you to",
      "i|we must|would? ask|like you to",
      "i|we must|would|kindly? ask|request that you",
    ])
    :needing =>
      Phrases(["i|we really|now? need|expect|require|want you to", "you really|now? need|have to"])
    :command => Phrases([])
    :insisting => Phrases(["you must", "i|we must? insist|demand that? you"])
    :hoping_for => Phrases([
      "i|we was|am|were|are just|really? hoping to have|get|receive",
      "it would be really|so? great|lovely|nice|good|helpful|amazing|wonderful to have|get|receive",
    ])
    :would_like => Phrases([
      "i|we would really|greatly? appreciate|like",
      "i|we would really? like to have|get|receive",
      "i|we would be very? grateful for",
    ])
    :expecting =>
      Phrases(["i|we expect|request", "i|we am|are asking for", "i|we am|are writing to request"])
    :requiring => Phrases(["i|we really|now? need|require|want"])
    :demanding => Phrases(["i|we demand", "i|we must have|receive", "i|we must? insist on"])
  }
}

const openers = Opener.all.map(opener => (opener, phrases_of(opener)))

const fillers =
  Phrases(["please|kindly|just|maybe|perhaps|possibly", ", please|maybe|perhaps ,", "be able to"])

const question_words = Phrases(["when|why|how|what|where|if|unless|whether|do|not", "how soon"])

const denying =
  Phrases(["not|never think|feel|believe|say|saying|said|mean|suggest|suggesting that?"])

const gladness = Phrases([
  "would be really|so|very|much? great|lovely|nice|good|helpful|amazing|wonderful|grateful|appreciated",
  "would really|greatly? appreciate|help",
])

// What follows these is a list of things that the writer has to do, or that the client may.
const listing = Phrases([
  "i|we really|still|also? have|need|want got? to",
  "i|we really|still|also? can|could|must",
  "you can|could|may",
])

// These follow "please" or "would you" without asking for anything.
const courtesies = Phrases([
  "note|find|see|accept|forgive|excuse|ignore|disregard|like|prefer|rather|be|have|think|understand|and",
  "feel free",
  "take your time",
  "do not hesitate|worry",
  "let me know if you have|need",
])

const paying = Phrases([
  "pay|paying|settle|settling|remit",
  "send|sending|make|making|arrange|arranging|process|processing|transfer|transferring|wire|clear|release me|us|over|for? the|my|this|that|a|your? full|outstanding|overdue|remaining|immediate? payment|money|balance|amount|fee|funds|deposit|£|$|€",
  "get|getting this|it|that paid|settled",
  "get|getting the|my|this invoice paid|settled",
  "make? sure|ensure that? the|my|this? payment|invoice|balance|it|this is made|paid|settled",
  "arrange for the|my|this? invoice|balance|it|this to be paid|settled",
])

const not_paying = Phrases([
  "pay close|more? attention|no|nothing|heed|to|rate|rates|day|:",
  "pay me|us? a visit",
  "settle down|for|on",
])

const in_time = Phrases(["no later than", "on or before"])

pub const news_words = [
  "details|confirmation|date|dates|schedule|terms|reference|advice|receipt|update|updates|status",
  "information|info|news|progress|report|timeline|timing|timescale|timeframe|eta|estimate|plan",
  "notification|notice|acknowledgment|acknowledgement|proof|evidence|record|records|history",
  "summary|statement|breakdown|instructions|method|link|options|arrangements|paperwork|documents",
  "reminder|commitment|assurance",
].join("|")

const paperwork = Phrases(["payment? due|run|processing|tracking? {news_words}"])

// In "pay for the attention of Mina" or "pay as it needs attention", it's money that's paid.
const after_paying = Phrases([
  "for|to|by|in|on|with|before|as|so|because|since|or|which|that|it",
  "pay|give|draw|bring|need|needs",
])

const guessing = Phrases(["is|was|has|got|went|will|must|may|might be?"])

const payment = Phrases([
  "the|my|your|this? full|prompt|immediate|outstanding|overdue|remaining? payment|settlement|balance|£|$|€",
  "the|my money by|before|now|today|within|!",
  "this|it|that paid|settled",
  "the|my|this invoice paid|settled",
])

const invoice = Phrases([
  "the|my|that|this? last|outstanding|overdue|unpaid? invoice|invoices|bill|balance|fee|#|£|$|€",
])

// The first request in a sentence. It's for payment if any part of it is, as in "Please check the
// invoice and pay it".
pub fn find_ask(tokens: [Token]) -> Ask? {
  for at in 0..tokens.size {
    if is_only_discussed(tokens, at) or qualifies_price(tokens, at) { continue }
    if ask_at(tokens, at) is some(ask) and not is_in_condition(tokens, ask) { return ask }
  }

  none
}

// As in "When can you pay", "Which account will you pay from" or "I don't think you need to pay".
fn is_only_discussed(tokens: [Token], at: Int) -> Bool {
  if question_words.start_before(tokens, at) is not none
      or denying.start_before(tokens, at) is not none {
    return true
  }

  if word_at(tokens, at + 1) != "you" or tokens[at].word is not "can" | "could" | "will" | "would" {
    return false
  }

  clause = tokens[clause_start(tokens, at)..at]
  first = if word_at(clause, 0) is "by" | "on" | "from" | "so" | "and" { 1 } else { 0 }
  word_at(clause, first) is "which" | "what"
}

// "If you could pay" asks, but not in "It is £800 if you could pay in cash", or "If you could pay
// in cash, it is £800". It still asks in "If you could pay, that would be great, as it is £800".
fn qualifies_price(tokens: [Token], at: Int) -> Bool {
  if tokens[at].word != "if" or word_at(tokens, at - 1) is "and" | "but" | "so" { return false }
  stop = at + (tokens[at..].find_where(token => token.word == ",") else tokens.size - at)
  has_amount(tokens[clause_start(tokens, at)..at])
    or (has_amount(tokens[stop..]) and not gladness.occur_in(tokens[at..]))
}

// In "If you think you need to check it, please pay", it isn't "you need to" that does the asking.
fn is_in_condition(tokens: [Token], ask: Ask) -> Bool {
  (start, end) = (ask.run.start, ask.run.end)
  stop = end + (tokens[end..].find_where(token => token.word == ",") else return false)
  tokens[clause_start(tokens, start)..start + 1].any(token => token.word is "if" | "unless")
    and ask.opener.form == :action
    and (not includes_paying(tokens[..stop], end) or has_amount(tokens))
    and stop + 1 < tokens.size
    and (ask_at(tokens, stop + 1)?.is_for_payment else false)
}

fn ask_at(tokens: [Token], at: Int) -> Ask? {
  starts_clause = at == 0
    or is_clause_break(tokens[at - 1].word)
    or (at == 1 and tokens[0].word is "just" | "so" | "now")

  // "Pay online at…" only says how to.
  is_order = not tokens[at].word.ends_with("ing")
    and word_at(tokens, at + 1) is not "online" | "here" | "via"
  if starts_clause and is_order and is_paying(tokens, at) and not is_in_list(tokens, 0, at) {
    return Ask { opener: :command, run: Span { start: at, end: at }, is_for_payment: true }
  }

  asks = openers.filter_map(((opener, phrases)) => {
    end = fillers.skip(tokens, try phrases.end_from(tokens, at))
    complete(opener, Span { start: at, end }, tokens)
  })

  asks.max_by(ask => ask.run.end)
}

// Opening words make a request only if the right sort of thing follows them.
fn complete(opener: Opener, run: Span, tokens: [Token]) -> Ask? {
  follows = match opener.form {
    :action => (try tokens.get(run.end)).is_word() and courtesies.end_from(tokens, run.end) is none
    :thing => payment.end_from(tokens, run.end) is some(end)
      and not is_paperwork(tokens, end)
      and not is_guess(tokens, end)
    :topic =>
      invoice.end_from(tokens, run.end) is not none or word_at(tokens, run.end).starts_with("inv-")
  }

  if not follows { return none }
  Ask { opener, run, is_for_payment: opener.form != :action or includes_paying(tokens, run.end) }
}

fn includes_paying(tokens: [Token], from: Int) -> Bool {
  for at in from..tokens.size {
    if tokens[at].word is "not" | "never" | "when" | "if" | "whether" { return false }
    if (at == from or tokens[at - 1].word is "and" | "then" | "please") and is_paying(tokens, at) {
      return not is_in_list(tokens, from, at)
    }
  }

  false
}

// As in "I have to buy paint, pay my rent and eat".
fn is_in_list(tokens: [Token], from: Int, at: Int) -> Bool {
  before = tokens[from..at]
  word_at(tokens, at - 1) is "," | "and" | "then"
    and word_at(tokens, at + 1) is not "me" | "us" | "up"
    and listing.find_all(before).any(run => word_at(before, run.end) is not "not" | "and" | ",")
}

fn is_paying(tokens: [Token], at: Int) -> Bool {
  if tokens[at].word is "send" | "transfer" | "wire" and is_amount(tokens, at + 1) { return true }
  end = paying.end_from(tokens, at) else return false
  is_idiom = not_paying.end_from(tokens, at) is not none and in_time.end_from(tokens, end) is none
  not is_idiom and not pays_attention(tokens, at) and not is_paperwork(tokens, end)
}

// As in "pay special attention" or "pay it your close and careful attention".
pub fn pays_attention(tokens: [Token], at: Int) -> Bool {
  if tokens[at].word is not "pay" | "paying" { return false }
  for next in (if word_at(tokens, at + 1) == "it" { at + 2 } else { at + 1 })..tokens.size {
    token = tokens[next]
    if token.word is "attention" | "heed" { return true }
    if not token.is_word() or token.has_digit() or after_paying.end_from(tokens, next) is not none {
      break
    }
  }

  false
}

// Asking for "payment details" or "the £850 payment status" isn't asking for payment.
fn is_paperwork(tokens: [Token], at: Int) -> Bool {
  is_figure = word_at(tokens, at + 1) == "payment" and tokens[at].has_digit()
  paperwork.end_from(tokens, if is_figure { at + 1 } else { at }) is not none
}

// "I expect the £850 is on its way" is one, but "I request payment is made" isn't.
fn is_guess(tokens: [Token], after_payment: Int) -> Bool {
  at = if tokens.get(after_payment)?.has_digit() else false {
    after_payment + 1
  } else {
    after_payment
  }

  guessing.end_from(tokens, at) is some(end)
    and word_at(tokens, end) is not "made" | "paid" | "settled"
}
