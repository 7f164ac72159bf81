// The sentences that the writer can add with one press, to mend what the review found.
import time { Date }
import ../ledger/account { Account, number_key }
import ../reading/calendar { in_full }
import ../reading/letter { Letter }
import ../reading/phrases { Phrases }
import ./matching { Matching, amounts_in, numbers_in }
import ./undoing { Undoing, standing_deadline }

pub const plain_request = "Please pay the invoice."

pub fn due_date_sentence(due: Date) -> Text { "Payment is due by {in_full(due)}." }

// A deadline that's still running is kept. Otherwise the client gets a week.
pub fn suggested_due_date(earlier: [Letter], today: Date) -> Date? {
  if standing_deadline(earlier) is some(standing) and standing.due >= today { return standing.due }
  today.plus_days(7)
}

// Says openly that the deadline has moved. Nothing can be added that would excuse "no rush".
pub fn acknowledgment(undoing: Undoing) -> Text? {
  old_due = in_full(undoing.standing.due)
  match undoing.change {
    :reset(_) => "This extends the deadline of {old_due}, which has passed."
    :extended(_) => "This extends my earlier deadline of {old_due}."
    :shortened(_) => "This replaces my earlier deadline of {old_due}."
    :waived => none
  }
}

// Gives whichever of the invoice's number and what's owed aren't blank.
pub fn figures_sentence(account: Account) -> Text {
  invoice = "invoice {account.details.number}"
  owed = account.owed() else return "This is about {invoice}."
  subject: Text = if account.details.has_number() { " on {invoice}" } else { "" }
  "The amount outstanding{subject} is {owed.text()}."
}

const figures_leads = Phrases(["the amount outstanding", "this is about invoice"])

// The position of such a sentence that a payment or new details have made wrong. Adding another
// would leave the letter contradicting itself.
pub fn outdated_sentence(letter: Letter, account: Account, matching: Matching) -> Size? {
  (amounts, numbers) = (amounts_in(letter), numbers_in(letter, number_key(account.details.number)))
  for at, sentence in letter.sentences {
    is_wrong = (matching.amount != :fine and not amounts[at].is_empty())
      or (matching.number != :fine and not numbers[at].is_empty())
    if is_wrong and figures_leads.occur_in(sentence.tokens) { return at }
  }

  none
}

// The sentence that a new one should follow. That's the end of the paragraph that does the asking,
// which keeps it above the thanks and the signature.
pub fn place_to_add(letter: Letter) -> Size {
  sentences = letter.sentences
  asking = sentences.find_last_where(
    it => it.kinds.any(kind => kind is :request | :deadline | :consequence)
  )
  var at: Size =
    asking else sentences.find_last_where(it => it.firmness is not none) else sentences.size
  while at + 1 < sentences.size and not letter.gap_before(at + 1).contains("\n") { at += 1 }
  at
}
