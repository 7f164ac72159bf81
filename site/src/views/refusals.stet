// Says why a change to an invoice was refused.
import ../ledger/account { Refusal }
import ../ledger/book { BookRefusal }
import ../ledger/money { BadAmount, Currency }

// Makes the change, and says why if it's refused. `field` is "total" or "payment".
pub fn why_refused(
  field: Str,
  currency: Currency,
  change: fn() fails BadAmount | Refusal | BookRefusal,
) -> Text? {
  change() catch failure {
    return match failure {
      BadAmount(bad) => explain_amount(bad, field, currency)
      Refusal(refusal) => explain_refusal(refusal)
      BookRefusal(refusal) => explain_book_refusal(refusal)
    }
  }

  none
}

fn explain_amount(problem: BadAmount, field: Str, currency: Currency) -> Text {
  match problem {
    :unreadable => "Give the {field} in figures, in {currency.name}, such as 850 or 1,200.50."
    :too_precise => "A {field} can have at most two decimals."
    :too_small => "A {field} has to be above zero."
    :too_large => "A {field} has to be under a billion."
  }
}

fn explain_refusal(refusal: Refusal) -> Text {
  match refusal {
    :no_total => "Give the invoice a total first."
    :in_future => "A payment’s date can’t be after today."
    :more_than_owed(owed) => "That’s more than the {owed.text()} that’s owed."
    :less_than_paid(paid) =>
      "{paid.text()} has been paid, so the total can’t be blank or less than that."
  }
}

table explain_book_refusal(refusal: BookRefusal) -> Str {
  :number_taken => "Another invoice already has that number."
  :deleted      => "This invoice has been deleted in another tab."
}
