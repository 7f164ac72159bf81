import time { Date }
import ./ledger/account { Account, Details, Payment }
import ./ledger/money { Amount }
import ./reading/letter { Letter }
import ./review/readiness { Review }

pub fn day(text: Str) -> Date { Date.parse(text) else panic("the test's date is misspelled") }

// It's a Friday.
pub const today = day("2027-01-08")

// It's a Monday, and the day on which the page's tests start.
pub const first_of_march = day("2027-03-01")

pub fn pick(choices: [Text], choice: u8) -> Text { choices[choice % choices.size] }

// The key of an invoice that has no number.
pub const blank_key = ""

pub const toms_request = "Please pay £850 for invoice 1042."
pub const toms_letter = "Please pay £850 for invoice 1042 by 15 March."

pub fn toms(paid: Amount? = none) -> Account {
  var account = Account(Details { client: "Tom", number: "1042", total: 850 })
  if paid is some(amount) {
    account.pay(Payment { amount, day: first_of_march }, first_of_march)
  }

  account
}

// The review of a first letter. Unless it's given an account, no figure is checked.
pub fn review(text: Str, sent: Date = first_of_march, account: Account = Account()) -> Review {
  Review(Letter(text, sent), [], account)
}
