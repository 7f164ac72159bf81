// The words that show what a sentence's amounts are about.
import ../ledger/money { Money }
import ./consequences { find_threats }
import ./facts { Figure }
import ./phrases { Phrases }
import ./sentence { Sentence }

const owing = Phrases(["owe|owes|owed|owing|outstanding|balance", "amount due"])
const lateness = Phrases(["overdue|unpaid"])

pub fn says_owed(sentence: Sentence) -> Bool { owing.occur_in(sentence.tokens) }

pub fn says_overdue(sentence: Sentence) -> Bool { lateness.occur_in(sentence.tokens) }

// "I will add £12.50 of interest" has one too, though the amount breaks up the words for it.
pub fn has_consequence(sentence: Sentence, amounts: [Figure<Money>]) -> Bool {
  if not sentence.threats.is_empty() { return true }
  fees = amounts.filter(amount => amount.is_fee)
  rest = sentence.tokens.filter(token => {
    token.word is not "of" | "a" | "an"
      and not fees.any(fee => fee.start <= token.start < fee.start + fee.written.size)
  })

  not fees.is_empty() and not find_threats(rest).is_empty()
}
