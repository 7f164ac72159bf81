// Notices when a day is for something that only sounds like the client's payment, such as the
// writer's own bills or her next invoice.
import ./phrases { Phrases }
import ./requests { Ask }
import ./words { Span, Token }

const she_will = "i|we also|still|really? must|will|shall|should|can|would? also|still|then|soon?"
const she_is_to = "{she_will} have|need|want|like|plan|am|are also|still? got|going|due? to"
const she_is = "{she_will} am|are|be also|still?"

const next_invoice = "next month's|quarter's|monthly? invoice|invoices|bill"

const her_affairs = Phrases([
  "{she_will} pay|settle|owe|invoice|bill",
  "{she_is_to} pay|settle|invoice|bill",
  "{she_is} paying|settling|invoicing|billing",
  "{she_will} make|raise|issue|send a|an|another new? payment|invoice",
  "{she_is_to} make|raise|issue|send a|an|another new? payment|invoice",
  "i|we have a|some? bill|bills due|to",
  "i|we have a payment due|to",
  "my|our printer|printers|supplier|suppliers|assistant|landlord|bills must|needs|need|has|have to? be paid",
  "my|our printer's|supplier's|assistant's|landlord's",
  next_invoice,
])

const for_next_invoice = Phrases(["for|on the|my|your {next_invoice}"])

// These come back to what the client owes now.
const returning = Phrases([
  ",|;|so|but|as|because|since you|this|payment|paying|invoice|invoices",
  ",|;|so|but|as|because|since the|your payment|invoice|balance|money|deadline|due|£|$|€",
  "so|but i|we|it|£|$|€",
  "and this|invoice|invoices",
  "need|expect|require|want|like|appreciate|receive it|this|payment|the|your",
  "if|unless",
])

// Where the words begin that may tie a date to the client's payment. It's none if the date is for
// one of those other things.
pub fn subject_start(tokens: [Token], date: Span, ask: Ask?) -> Int? {
  if ask?.is_for_payment else false { return 0 }
  if for_next_invoice.end_from(tokens, date.end) is not none { return none }
  other = her_affairs.find_all(tokens[..date.start]).last() else return 0
  other.end + (try returning.find_all(tokens[other.end..date.start]).first()).start
}
