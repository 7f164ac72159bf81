// The sentences that the writer can add with one press, to mend what the review found.
import time { Date }
import ../ledger/account { Account }
import ../reading/calendar { in_full }
import ../reading/letter { Letter }
import ./matching { Matching, gives_only_other_numbers, has_wrong_figure, matches_invoice }
import ./undoing { Undoing, standing_deadline }

pub const plain_request = "Please pay the invoice."

pub fn due_date_sentence(due: Date) -> Text { "Payment is due by {in_full(due)}." }

// A deadline that's still running is kept. Otherwise the client gets a week.
pub fn suggested_due_date(earlier: [Letter], today: Date) -> Date? {
  if standing_deadline(earlier) is some(standing) and standing.due >= today { return standing.due }
  today.plus_days(7)
}

// Says openly that the deadline has moved. Nothing can be added that would excuse "no rush".
pub fn acknowledgment(undoing: Undoing) -> Text? {
  old_due = in_full(undoing.standing.due)
  match undoing.change {
    :reset(_) => "This extends the deadline of {old_due}, which has passed."
    :extended(_) => "This extends my earlier deadline of {old_due}."
    :shortened(_) => "This replaces my earlier deadline of {old_due}."
    :waived => none
  }
}

// Figures are offered only where they're missing. Beside a wrong one, they'd leave the letter
// contradicting itself.
pub fn missing_figures(matching: Matching, account: Account) -> Text? {
  if matching.is_met() or matching.is_paid or matching.to_correct() is not none { return none }
  figures_sentence(account)
}

pub proof fn figures_are_never_added_to_a_wrong_one(letter: Letter, account: Account) {
  claim if Matching.new(letter, account) returns matching
      and missing_figures(matching, account) returns offer {
    (offer is none)
      == (has_wrong_figure(letter, account)
        or gives_only_other_numbers(letter, account)
        or matches_invoice(letter, account)
        or (account.owed() is some(owed) and owed.sum == 0))
  }
}

// Gives whichever of the invoice's number and what's owed aren't blank.
fn figures_sentence(account: Account) -> Text {
  invoice = "invoice {account.details.number}"
  owed = account.owed() else return "This is about {invoice}."
  subject: Text = if account.details.has_number() { " on {invoice}" } else { "" }
  "The amount outstanding{subject} is {owed.text()}."
}

// The sentence that a new one should follow. That's the end of the paragraph that does the asking,
// which keeps it above the thanks and the signature, and out of any quoted mail.
pub fn place_to_add(letter: Letter) -> Size {
  sentences = letter.sentences
  asking = sentences.find_last_where(
    it => it.kinds.any(kind => kind is :request | :deadline | :consequence)
      and not letter.quotes(it)
  )
  var at: Size = asking
    else sentences.find_last_where(it => it.firmness is not none and not letter.quotes(it))
    else sentences.find_last_where(it => not letter.quotes(it))
    else sentences.size
  while at + 1 < sentences.size and not letter.gap_before(at + 1).contains("\n") { at += 1 }
  at
}
