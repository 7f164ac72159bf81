// Tells a date by which payment is wanted from any other date, such as the day that an invoice was
// sent, a deadline that's only being recalled, or the day that the writer's rent is due.
import time { Date }
import ./dates { Mention, period_unit, running_from }
import ./phrases { Phrases }
import ./reasons { is_in_reason }
import ./requests { Ask }
import ./second_days { has_bare_rival, is_joined_on, is_latest_day, offers_choice }
import ./subjects { is_about_payment, is_time_to_pay }
import ./words { Span, Token, clause_start, word_at }

// `run` includes the words that lead up to the date, such as "no later than". `is_latest` says that
// it follows another deadline, as the end of a range or with "at the latest" after it.
pub data Deadline { run: Span, date: Mention, is_in_reason: Bool, is_latest: Bool }

// A loose date in her reason for asking is never a second due date, though it may be the only one.
pub fn Deadline.is_aside(self) -> Bool {
  @is_in_reason and @date.unclarity is some(:relative | :no_month | :month_end)
}

const leads = Phrases([
  "due? by|before|until|till|within the? this|next?",
  "due? no later than this|next?",
  "due? on or before",
  "due|payable on|in|at|:? this|next?",
  "in the next",
  "deadline is|:|to now|still?",
  "deadline for payment is",
  "due date is|:|to now|still?",
])

const leads_in_a_request = Phrases([
  "pay|paid|payment|full on|in|at",
  "pay|settle|send|transfer|clear|have|receive it|me on|in|at",
])

// After any other word, "until" says how long something else lasts.
const waiting = Phrases([
  "have|has|got|you|wait|extend|extended|extension|deadline|date|due|payable|payment|it|off|open",
])

const time_of_day = Phrases(["noon|midday|midnight|9am|12pm|3pm|4pm|5pm|6pm|17:00 on|,?"])

const retractions = Phrases([
  "was|were|been|fell|became originally|already? due",
  "originally|previously|initially due|payable",
  "was|were payable",
  "was|were meant? to be|pay",
  "asked|promised|said|told|supposed|missed|failed|gave",
  "i|we|reminder|letter|email had? previously|originally? requested|expected|wanted payment|it|this|that|the|you|to",
  "was|were requested|expected",
  "you|we agreed",
  "should have",
  "did|was not",
  "not need|have|due|before",
  "not pay until",
  "no need",
])

const replacing =
  Phrases(["instead of", "rather than", ",|and not", "original|previous|earlier|old"])

const resuming = Phrases(["to pay|settle", "for payment"])

// These lead from "within 30 days of" to the invoice, as in "the date on my invoice".
const toward_invoice = Phrases([
  "the|my|this|your|each|an|original|of|on|#",
  "date|day|receipt|receiving|issuing|sending|being",
])

const invoice_day =
  Phrases(["invoice|invoices|invoice's|invoiced|invoicing|inv|issue", "its date|issue"])

// How a date is led up to as a day for payment. `start` is the first token of those words.
data Lead { start: Int, looks_ahead: Bool, is_in_reason: Bool }

// Every day that's offered for payment is found first, since a later one can unsettle an earlier.
pub fn find_deadlines(tokens: [Token], dates: [Mention], ask: Ask?, sent: Date) -> List<Deadline> {
  offered = offered_days(tokens, dates, ask, sent)
  var deadlines = List<Deadline>()
  for deadline in offered {
    if states_terms(tokens, deadline.date, ask) { continue }
    var date = deadline.date
    if date.unclarity is none and has_rival(tokens, deadline, offered, ask, sent) {
      date.unclarity = :ambiguous
    }

    deadlines.push(Deadline { ..deadline, date })

    // "By March 15–20" is one date, but it sets two deadlines.
    if date.range_end is some(last) {
      deadlines.push(Deadline { ..deadline, date: Mention { ..date, day: last }, is_latest: true })
    }
  }

  deadlines
}

// A date is offered either by being joined on to the deadline before it, or by words of its own.
fn offered_days(tokens: [Token], dates: [Mention], ask: Ask?, sent: Date) -> List<Deadline> {
  var offered = List<Deadline>()
  for date in dates {
    previous = offered.last()
    is_latest = previous is some(first) and is_latest_day(tokens, first.date, date, sent)
    lead = if previous is some(first) and is_joined_on(tokens, first.date, date) {
      joined_lead(tokens, first, date)
    } else {
      own_lead(tokens, dates, date, ask, is_latest) else continue
    }

    offered.push(Deadline {
      run: Span { start: lead.start, end: date.run.end },
      date: if lead.looks_ahead { date.looking_ahead(sent) } else { date },
      is_in_reason: lead.is_in_reason,
      is_latest,
    })
  }

  offered
}

// A choice of days stays within the reason that the first is in, but an instalment leaves it.
fn joined_lead(tokens: [Token], first: Deadline, date: Mention) -> Lead {
  Lead {
    start: date.run.start,
    looks_ahead: true,
    is_in_reason: first.is_in_reason and offers_choice(tokens[first.run.end..date.run.start]),
  }
}

// A latest day needs no "by", and in a request for payment it counts whatever it's for.
fn own_lead(tokens: [Token], dates: [Mention], date: Mention, ask: Ask?, is_latest: Bool) -> Lead? {
  start = lead_start(tokens, date, ask) else if is_latest { date.run.start } else { return none }
  is_wanted =
    (is_latest and (ask?.is_for_payment else false)) or is_about_payment(tokens, date.run, ask)
  if not is_wanted or is_recalled(tokens, dates, date, start, ask) { return none }

  // An invoice that's "due 04/02/2027" may well be overdue, but "by" looks ahead.
  looks_ahead =
    is_latest or word_at(tokens, date.run.start - 1) is "by" | "before" | "until" | "till" | "than"
  Lead { start, looks_ahead, is_in_reason: is_in_reason(tokens, date.run.start, ask) }
}

fn lead_start(tokens: [Token], date: Mention, ask: Ask?) -> Int? {
  at = time_of_day.start_before(tokens, date.run.start) else date.run.start
  if leads.start_before(tokens, at) is some(start) {
    is_duration =
      tokens[start].word is "until" | "till" and waiting.start_before(tokens, start) is none
    if not is_duration { return start }
  }

  if is_time_to_pay(tokens, date.run) { return at }

  // "Please pay today" sets a deadline, but "Any news on the invoice today?" doesn't.
  request = try ask
  if not request.is_for_payment or request.opener.form == :topic { return none }
  if tokens[at].word is "today" | "tomorrow" | "this" | "next" { return at }
  if leads_in_a_request.start_before(tokens, at) is not none { at - 1 } else { none }
}

// "By 15 March or Friday" and "by 15 March, and Friday at the latest" don't settle on a day. Where
// both days are definite, it's left to the review to name the two.
fn has_rival(
  tokens: [Token],
  deadline: Deadline,
  offered: [Deadline],
  ask: Ask?,
  sent: Date,
) -> Bool {
  date = deadline.date
  has_bare_rival(tokens, date) or offered.any(other => {
    if other.date.day == date.day or other.date.is_definite(sent) { return false }
    is_further = (deadline.is_latest or other.is_latest)
      and other.date.unclarity == :relative
      and not other.is_aside()
      and not states_terms(tokens, other.date, ask)
    (start, end) =
      (min(date.run.end, other.date.run.end), max(date.run.start, other.date.run.start))
    is_further or offers_choice(tokens[start..end])
  })
}

// A period that runs from the invoice, or is only given as her terms, doesn't start with the
// letter.
fn states_terms(tokens: [Token], date: Mention, ask: Ask?) -> Bool {
  if period_unit(tokens, date.run.start) is none { return false }
  if not (ask?.is_for_payment else false) and tokens.any(token => token.word == "terms") {
    return true
  }

  at = toward_invoice.skip(tokens, running_from.end_from(tokens, date.run.end) else return false)
  invoice_day.end_from(tokens, at) is not none or word_at(tokens, at).starts_with("inv-")
}

// The dates after "by" that aren't only recalled, whatever is wanted by then. "Before" and the like
// have other uses, so they count only where payment is wanted. A latest day counts with no "by".
pub fn find_by_dates(
  tokens: [Token],
  dates: [Mention],
  deadlines: [Deadline],
  ask: Ask?,
) -> List<Mention> {
  dates.filter(date => {
    if deadlines.any(it => it.is_latest and it.date.run == date.run) { return true }
    start = lead_start(tokens, date, ask) else return false
    lead = tokens[start..date.run.start]
    is_by = lead.any(token => token.word == "by")
      or (lead.any(token => token.word is "before" | "until" | "till" | "than")
        and is_about_payment(tokens, date.run, ask))
    is_by and not is_recalled(tokens, dates, date, start, ask)
  })
}

// `start` is where the words that lead up to the date begin.
fn is_recalled(tokens: [Token], dates: [Mention], date: Mention, start: Int, ask: Ask?) -> Bool {
  // In "I asked you on 1 May to pay by 8 May", the recalling goes on past the first date.
  previous = dates.last_where(
    other => other.run.end <= date.run.start and resuming.end_from(tokens, other.run.end) is none
  )
  var from = max(previous?.run.end else 0, clause_start(tokens, start))
  if ask is some(request) and request.run.end <= start { from = max(from, request.run.end) }
  retractions.occur_in(tokens[from..date.run.start])
    or replacing.start_before(tokens, start) is not none
}

pub const plain_deadline = 60

const obliging = Phrases(["must", "has|have to be|arrive|reach"])
const needing = Phrases(["need|needs|require|required|expect"])
const wishing = Phrases(["should|could", "would like|love|help|be"])

// How firmly a sentence that makes no request states its deadline.
pub fn deadline_firmness(tokens: [Token]) -> Int {
  if obliging.occur_in(tokens) { return 76 }
  if needing.occur_in(tokens) { return 70 }
  if wishing.occur_in(tokens) { 48 } else { plain_deadline }
}
