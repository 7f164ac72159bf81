// Tells a date by which payment is wanted from any other date, such as the day that an invoice was
// sent, a deadline that's only being recalled, or the day that the writer's rent is due.
import time { Date }
import ./dates { Mention, day_of_month, period_unit, range_joins, running_from }
import ./facts { is_amount }
import ./phrases { Phrases }
import ./reasons { is_in_reason }
import ./requests { Ask }
import ./subjects { is_about_payment, is_time_to_pay }
import ./words { Span, Token, clause_start, is_clause_break, touches_next, word_at }

// `run` includes the words that lead up to the date, such as "no later than". `is_latest` says that
// it follows another deadline, as the end of a range or with "at the latest" after it.
pub data Deadline { run: Span, date: Mention, is_in_reason: Bool, is_latest: Bool = false }

// A loose date in her reason for asking is never a second due date, though it may be the only one.
pub fn Deadline.is_aside(self) -> Bool {
  @is_in_reason and @date.doubt is some(:relative | :no_month | :month_end)
}

const leads = Phrases([
  "due? by|before|until|till|within the? this|next?",
  "due? no later than this|next?",
  "due? on or before",
  "due|payable on|in|at|:? this|next?",
  "in the next",
  "deadline is|:|to now|still?",
  "deadline for payment is",
  "due date is|:|to now|still?",
])

const leads_in_a_request = Phrases([
  "pay|paid|payment|full on|in|at",
  "pay|settle|send|transfer|clear|have|receive it|me on|in|at",
])

// After any other word, "until" says how long something else lasts.
const waiting = Phrases([
  "have|has|got|you|wait|extend|extended|extension|deadline|date|due|payable|payment|it|off|open",
])

const time_of_day = Phrases(["noon|midday|midnight|9am|12pm|3pm|4pm|5pm|6pm|17:00 on|,?"])

const retractions = Phrases([
  "was|were|been|fell|became originally|already? due",
  "originally|previously|initially due|payable",
  "was|were payable",
  "was|were meant? to be|pay",
  "asked|promised|said|told|supposed|missed|failed|gave",
  "i|we|reminder|letter|email had? previously|originally? requested|expected|wanted payment|it|this|that|the|you|to",
  "was|were requested|expected",
  "you|we agreed",
  "should have",
  "did|was not",
  "not need|have|due|before",
  "not pay until",
  "no need",
])

const replacing =
  Phrases(["instead of", "rather than", ",|and not", "original|previous|earlier|old"])

const resuming = Phrases(["to pay|settle", "for payment"])

const or_else = Phrases([
  ",|(|-|–|—? or ,? else? failing? that? ,? at? the? very? latest? ,? by|on|before|within|in|between?",
])

const at_the_latest = Phrases([",|(? at the? very|absolute? latest"])
const and_then = Phrases([",? and then?"])
const the_rest = Phrases(["the rest|remainder|balance"])

// These lead from "within 30 days of" to the invoice, as in "the date on my invoice".
const toward_invoice = Phrases([
  "the|my|this|your|each|an|original|of|on|#",
  "date|day|receipt|receiving|issuing|sending|being",
])

const invoice_day =
  Phrases(["invoice|invoices|invoice's|invoiced|invoicing|inv|issue", "its date|issue"])

pub fn find_deadlines(tokens: [Token], dates: [Mention], ask: Ask?, sent: Date) -> List<Deadline> {
  var deadlines = List<Deadline>()
  for date in dates {
    is_latest = deadlines.last() is some(first) and is_latest_day(tokens, first, date, sent)
    if deadlines.last() is some(first)
        and joins_second_day(tokens[first.run.end..date.run.start])
        and not opens_clause(tokens, date.run) {
      deadlines.push(Deadline {
        run: date.run,
        date: date.looking_ahead(sent),
        is_in_reason: first.is_in_reason and offers_choice(tokens[first.run.end..date.run.start]),
        is_latest,
      })

      continue
    }

    lead = lead_start(tokens, date, ask)
    if lead is none and not is_latest { continue }
    start = lead else date.run.start
    is_wanted =
      (is_latest and (ask?.is_for_payment else false)) or is_about_payment(tokens, date.run, ask)
    if not is_wanted or is_recalled(tokens, dates, date, start, ask) { continue }

    // An invoice that's "due 04/02/2027" may well be overdue, but "by" looks ahead.
    looks_ahead = is_latest
      or word_at(tokens, date.run.start - 1) is "by" | "before" | "until" | "till" | "than"
    deadlines.push(Deadline {
      run: Span { start, end: date.run.end },
      date: if looks_ahead { date.looking_ahead(sent) } else { date },
      is_in_reason: is_in_reason(tokens, date.run.start, ask),
      is_latest,
    })
  }

  deadlines
    .filter(deadline => not states_terms(tokens, deadline.date, ask))
    .flat_map(deadline => with_range_end(with_rivals(tokens, deadline, deadlines, ask, sent)))
}

// A period that runs from the invoice, or is only given as her terms, doesn't start with the
// letter.
fn states_terms(tokens: [Token], date: Mention, ask: Ask?) -> Bool {
  if period_unit(tokens, date.run.start) is none { return false }
  if not (ask?.is_for_payment else false) and tokens.any(token => token.word == "terms") {
    return true
  }

  at = toward_invoice.skip(tokens, running_from.end_from(tokens, date.run.end) else return false)
  invoice_day.end_from(tokens, at) is not none or word_at(tokens, at).starts_with("inv-")
}

// Whether the date puts off a deadline that's still to come, as in "by 15 March to 2 April" or "by
// 15 March, and 2 April at the latest". "By 15 March - 14 days from now" is no range.
fn is_latest_day(tokens: [Token], first: Deadline, date: Mention, sent: Date) -> Bool {
  between = tokens[first.run.end..date.run.start]
  ends_range = date.doubt != :relative and range_joins.end_from(between, 0) == between.size
  first.date.day is some(day)
    and day >= sent
    and (ends_range or at_the_latest.end_from(tokens, date.run.end) is not none)
}

fn with_range_end(deadline: Deadline) -> List<Deadline> {
  last = deadline.date.range_end else return [deadline]
  [deadline, Deadline { ..deadline, date: Mention { ..deadline.date, day: last }, is_latest: true }]
}

// The dates after "by" that aren't only recalled, whatever is wanted by then. "Before" and the like
// have other uses, so they count only where payment is wanted. A latest day counts with no "by".
pub fn find_by_dates(
  tokens: [Token],
  dates: [Mention],
  deadlines: [Deadline],
  ask: Ask?,
) -> List<Mention> {
  dates.filter(date => {
    if deadlines.any(it => it.is_latest and it.date.run == date.run) { return true }
    start = lead_start(tokens, date, ask) else return false
    lead = tokens[start..date.run.start]
    is_by = lead.any(token => token.word == "by")
      or (lead.any(token => token.word is "before" | "until" | "till" | "than")
        and is_about_payment(tokens, date.run, ask))
    is_by and not is_recalled(tokens, dates, date, start, ask)
  })
}

// `start` is where the words that lead up to the date begin.
fn is_recalled(tokens: [Token], dates: [Mention], date: Mention, start: Int, ask: Ask?) -> Bool {
  // In "I asked you on 1 May to pay by 8 May", the recalling goes on past the first date.
  previous = dates.last_where(
    other => other.run.end <= date.run.start and resuming.end_from(tokens, other.run.end) is none
  )
  var from = max(previous?.run.end else 0, clause_start(tokens, start))
  if ask is some(request) and request.run.end <= start { from = max(from, request.run.end) }
  retractions.occur_in(tokens[from..date.run.start])
    or replacing.start_before(tokens, start) is not none
}

// Whether these words, between a deadline and another date, make that a deadline too.
fn joins_second_day(between: [Token]) -> Bool {
  if offers_choice(between) { return true }
  part = and_then.end_from(between, 0) else return false
  between.last()?.word == "on"
    and ((is_amount(between, part) and between.size - part <= 3)
      or the_rest.end_from(between, part) == between.size - 1)
}

// As in "or on 16 March I will add a late fee".
fn opens_clause(tokens: [Token], date: Span) -> Bool {
  is_set_off = word_at(tokens, date.start - 1) is "on" | "in" and word_at(tokens, date.end) == ","
  word_at(tokens, if is_set_off { date.end + 1 } else { date.end }) is "i" | "we" | "there" | "a"
    | "later"
}

fn offers_choice(between: [Token]) -> Bool { or_else.end_from(between, 0) == between.size }

// "By 15 March or Friday" and "by 15 March, and Friday at the latest" don't settle on a day. Where
// both days are definite, it's left to the review to name the two.
fn with_rivals(
  tokens: [Token],
  deadline: Deadline,
  all: [Deadline],
  ask: Ask?,
  sent: Date,
) -> Deadline {
  date = deadline.date
  has_loose_rival = all.any(other => {
    (start, end) =
      (min(date.run.end, other.date.run.end), max(date.run.start, other.date.run.start))
    is_further = (deadline.is_latest or other.is_latest)
      and other.date.doubt == :relative
      and not other.is_aside()
      and not states_terms(tokens, other.date, ask)
    other.date.day != date.day
      and not other.date.is_definite(sent)
      and (is_further or offers_choice(tokens[start..end]))
  })

  if date.doubt is none and (has_loose_rival or has_bare_rival(tokens, date)) {
    Deadline { ..deadline, date: Mention { ..date, doubt: :ambiguous } }
  } else {
    deadline
  }
}

// Whether a day with no month follows the date, as in "March 15 or 20", "March 30–2" or "15 March,
// 20th at the latest".
fn has_bare_rival(tokens: [Token], date: Mention) -> Bool {
  end = date.run.end
  is_dashed = word_at(tokens, end) == "–" and touches_next(tokens, end - 1)
  offered = if is_dashed { end + 1 } else { or_else.end_from(tokens, end) }
  at = offered else and_then.end_from(tokens, end) else end + 1
  if word_at(tokens, at - 1) == "the" or day_of_month(word_at(tokens, at)) is none { return false }
  ends_clause = at + 1 == tokens.size or is_clause_break(tokens[at + 1].word)
  (offered is not none and ends_clause) or at_the_latest.end_from(tokens, at + 1) is not none
}

fn lead_start(tokens: [Token], date: Mention, ask: Ask?) -> Int? {
  at = time_of_day.start_before(tokens, date.run.start) else date.run.start
  if leads.start_before(tokens, at) is some(start) {
    is_duration =
      tokens[start].word is "until" | "till" and waiting.start_before(tokens, start) is none
    if not is_duration { return start }
  }

  if is_time_to_pay(tokens, date.run) { return at }

  // "Please pay today" sets a deadline, but "Any news on the invoice today?" doesn't.
  request = try ask
  if not request.is_for_payment or request.opener.form == :topic { return none }
  if tokens[at].word is "today" | "tomorrow" | "this" | "next" { return at }
  if leads_in_a_request.start_before(tokens, at) is not none { at - 1 } else { none }
}

pub const plain_deadline = 60

const obliging = Phrases(["must", "has|have to be|arrive|reach"])
const needing = Phrases(["need|needs|require|required|expect"])
const wishing = Phrases(["should|could", "would like|love|help|be"])

// How firmly a sentence that makes no request states its deadline.
pub fn deadline_firmness(tokens: [Token]) -> Int {
  if obliging.occur_in(tokens) { return 76 }
  if needing.occur_in(tokens) { return 70 }
  if wishing.occur_in(tokens) { 48 } else { plain_deadline }
}
