// Notices when a day is for something that only sounds like the client's payment, such as the
// writer's own bills, her next invoice or a payment update.
import ./phrases { Phrases }
import ./requests { Ask, news_words }
import ./words { Span, Token }

const she_will =
  "i|we also|still|really? must|will|shall|should|can|would? not? also|still|then|soon|only?"

const she_is_to = "{she_will} have|need|want|like|plan|am|are also|still? got|going|due? to"
const she_is = "{she_will} am|are|be also|still?"

const next_invoice = "next month's|quarter's|monthly? invoice|invoices|bill"

const her_affairs = Phrases([
  "{she_will} pay|settle|transfer|owe|invoice|bill",
  "{she_is_to} pay|settle|transfer|invoice|bill",
  "{she_is} paying|settling|invoicing|billing",
  "{she_will} make|raise|issue|send a|an|another new? payment|invoice",
  "{she_is_to} make|raise|issue|send a|an|another new? payment|invoice",
  "i|we have a|some? bill|bills due|to",
  "i|we have a payment due|to",
  "my|our printer|printers|supplier|suppliers|assistant|landlord|bills must|needs|need|has|have to? be? paid|paying",
  "my|our printer's|supplier's|assistant's|landlord's",
  next_invoice,
])

const for_next_invoice = Phrases(["for|on the|my|your {next_invoice}"])

const news = Phrases([
  "payment|balance due|run|processing|tracking? {news_words}",
  "{news_words} on|of|about|regarding the|my|your|this? payment|invoice|balance",
])

const asking_for = Phrases([
  "send|sending|give|giving|provide|share|email me|us? with|over? a|an|the|your|some|any? quick|brief? £|$|€?",
  "i|we would? really? need|want|like|expect|require|appreciate a|an|the|your|some|any? quick|brief? £|$|€?",
])

// These come back to what the client owes now.
const returning = Phrases([
  ",|;|so|but|as|because|since you|this|payment|paying|invoice|invoices",
  ",|;|so|but|as|because|since the|your payment|invoice|balance|money|deadline|due|£|$|€",
  "so|but i|we|it|£|$|€",
  "and this|invoice|invoices",
  "need|expect|require|want|like|appreciate|receive it|this|payment|the|your",
  "if|unless",
])

// Where the words begin that may tie a date to the client's payment. It's none if the date is for
// one of those other things.
pub fn subject_start(tokens: [Token], date: Span, ask: Ask?) -> Int? {
  if ask?.is_for_payment else false { return 0 }
  if for_next_invoice.end_from(tokens, date.end) is not none { return none }
  before = tokens[..date.start]
  other = (her_affairs.find_all(before) + find_news(before)).max_by(run => run.end) else return 0
  other.end + (try returning.find_all(tokens[other.end..date.start]).first()).start
}

// News of a payment that's asked for, unlike that in "pay using the payment details below".
pub fn find_news(tokens: [Token]) -> List<Span> {
  news.find_all(tokens).filter(run => {
    has_figure = run.start > 0 and tokens[run.start - 1].has_digit()
    asking_for.start_before(tokens, if has_figure { run.start - 1 } else { run.start }) is not none
  })
}
