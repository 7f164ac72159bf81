// Decides whose day a date is: the client's day to pay, or a day for something else, such as a
// reply, the writer's own bills, her next invoice or a payment update.
import ./phrases { Phrases }
import ./requests { Ask, news_words, pays_attention }
import ./words { Span, Token, is_clause_break, word_at }

const payment = Phrases([
  "pay|paying|paid|payment|payable|settle|settled|settling|settlement|remit|transfer|money|funds",
  "have|receive|received|get|need it|this",
  "it has|does not arrived|arrive",
  "rest|remainder|instalment|installment is due",
  "it|this is due",
  "the|my|a? new|final? deadline is|:|to",
  "due date",
])

const debt = Phrases(["invoice|invoices|balance|amount|fee|total|£|$|€"])
const allowing = Phrases(["you have until|till"])

// There are two lists of other subjects, since they hold a date to different degrees. One of these
// counts even in a request for payment, but any later word for payment takes the date back.
const other_business = Phrases([
  "let me know",
  "get back to me",
  "reply|respond|confirm|call|hear|away",
  "rent|mortgage|loan payment?",
  "tax bill|payment|return",
  "on holiday|vacation",
  "so that? i|we",
  "i|we have|need to pay",
  "i|we will|can send|deliver|finish|have|get|be it|this?",
  "project|your deadline is|:?",
])

const she_will =
  "i|we also|still|really? must|will|shall|should|can|would? not? also|still|then|soon|only?"

const she_is_to = "{she_will} have|need|want|like|plan|am|are also|still? got|going|due? to"
const she_is = "{she_will} am|are|be also|still?"

const next_invoice = "next month's|quarter's|monthly? invoice|invoices|bill"

// These sound like the client's payment, and so may the words that follow them, as in "I should pay
// the balance of my loan". So only a `returning` phrase takes the date back, and they don't count
// in a request for payment. "I have to pay" is on both lists, since it has to do both jobs.
const her_affairs = Phrases([
  "{she_will} pay|settle|transfer|owe|invoice|bill",
  "{she_is_to} pay|settle|transfer|invoice|bill",
  "{she_is} paying|settling|invoicing|billing",
  "{she_will} make|raise|issue|send a|an|another new? payment|invoice",
  "{she_is_to} make|raise|issue|send a|an|another new? payment|invoice",
  "i|we have a|some? bill|bills due|to",
  "i|we have a payment due|to",
  "my|our printer|printers|supplier|suppliers|assistant|landlord|bills must|needs|need|has|have to? be? paid|paying",
  "my|our printer's|supplier's|assistant's|landlord's",
  next_invoice,
])

const for_next_invoice = Phrases(["for|on the|my|your {next_invoice}"])

const news = Phrases([
  "payment|balance due|run|processing|tracking? {news_words}",
  "{news_words} on|of|about|regarding the|my|your|this? payment|invoice|balance",
])

const asking_for = Phrases([
  "send|sending|give|giving|provide|share|email me|us? with|over? a|an|the|your|some|any? quick|brief? £|$|€?",
  "i|we would? really? need|want|like|expect|require|appreciate a|an|the|your|some|any? quick|brief? £|$|€?",
])

// These come back to what the client owes now.
const returning = Phrases([
  ",|;|so|but|as|because|since you|this|payment|paying|invoice|invoices",
  ",|;|so|but|as|because|since the|your payment|invoice|balance|money|deadline|due|£|$|€",
  "so|but i|we|it|£|$|€",
  "and this|invoice|invoices",
  "need|expect|require|want|like|appreciate|receive it|this|payment|the|your",
  "if|unless",
])

type Subject = payment | other | unsaid

// A date belongs to whichever subject was raised last before it. If none was, it's for payment in
// a request for payment, or beside a word for the debt.
pub fn is_about_payment(tokens: [Token], date: Span, ask: Ask?) -> Bool {
  before = tokens[..date.start]
  asked_news = find_news(before)
  if ask?.is_for_payment else false {
    return last_subject(before, other_business.find_all(before) + asked_news) != :other
  }

  if for_next_invoice.end_from(tokens, date.end) is not none { return false }
  start = return_from(before, her_affairs.find_all(before) + asked_news) else return false
  rest = before[start..]
  match last_subject(rest, other_business.find_all(rest)) {
    :payment => true
    :other => false
    :unsaid => debt.occur_in(rest) or is_time_to_pay(tokens, date)
  }
}

// `others` are the runs that raise another subject than payment.
fn last_subject(words: [Token], others: [Span]) -> Subject {
  payment_end =
    payment.find_all(words).last_where(run => not pays_attention(words, run.start))?.end else 0
  if others.any(run => run.end >= payment_end) { return :other }
  if payment_end > 0 { :payment } else { :unsaid }
}

// Where the words come back to what the client owes, after the last of these digressions.
fn return_from(words: [Token], digressions: [Span]) -> Int? {
  last = digressions.max_by(run => run.end) else return 0
  last.end + (try returning.find_all(words[last.end..]).first()).start
}

// As in "you have 7 days to pay", or "you have until 15 March" with nothing after it.
pub fn is_time_to_pay(tokens: [Token], date: Span) -> Bool {
  next = word_at(tokens, date.end)
  if next == "to" { return word_at(tokens, date.end + 1) is "pay" | "settle" }
  allowing.start_before(tokens, date.start) is not none and (next == "" or is_clause_break(next))
}

// News of a payment that's asked for, unlike that in "pay using the payment details below".
fn find_news(tokens: [Token]) -> List<Span> {
  news.find_all(tokens).filter(run => {
    has_figure = run.start > 0 and tokens[run.start - 1].has_digit()
    asking_for.start_before(tokens, if has_figure { run.start - 1 } else { run.start }) is not none
  })
}
