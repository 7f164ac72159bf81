// All of her invoices. No other file can change one, and each method here changes only the one that
// it's given.
import json { Json }
import time { Date }
import ../chase { Chase }
import ./account { Account, Details, Payment, number_key }

// Undo can give a chase the example's mark back, so details and payments have a mark of their own.
pub data Invoice {
  chase: Chase = Chase {},
  account: Account = Account(),
  has_own_account: Bool = false,
}

pub Invoice is Json

pub fn Invoice.is_example(self) -> Bool { @chase.is_example and not @has_own_account }

pub fn Invoice.offers_last_reminder(self) -> Bool {
  @chase.draft.text.is_blank() and not @chase.reminders.is_empty() and not @account.is_paid()
}

fn Invoice.adopt(edit self, account: Account) { (@account, @has_own_account) = (account, true) }

// Ids rise in the order added. None is used twice, since another tab may still have it open.
pub type Book { pub readonly invoices: Map<Int, Invoice>, next_id: Int }
  claim not @invoices.is_empty()
  claim every id, _ in @invoices { id < @next_id }
  // This is about the methods, since a claim about the value would compare every pair of invoices
  // each time that the book is read.
  claim every method {
    not has_distinct_numbers(old self) or has_distinct_numbers(self)
  }

pub Book is Json {
  is_saved = true
  version = 2

  // Before there was a book, the page saved one chase.
  fn upgrade(take chase: Chase) -> Book {
    claim result.invoices.size == 1 and result.invoices.get(1) == Invoice { chase }

    Book(Invoice { chase })
  }
}

pub type BookRefusal = number_taken | deleted

pub fn Book.new(first: Invoice) -> Book {
  var invoices = Map<Int, Invoice>()
  invoices[1] = first
  Book { invoices, next_id: 2 }
}

fn share_number(one: Details, other: Details) -> Bool {
  one.has_number() and number_key(one.number) == number_key(other.number)
}

spec fn has_distinct_numbers(book: Book) -> Bool {
  every id, one in book.invoices {
    key = number_key(one.account.details.number)
    key.is_empty() or every other_id, other in book.invoices {
      id == other_id or number_key(other.account.details.number) != key
    }
  }
}

spec fn keeps_all_but(id: Int, before: Book, after: Book) -> Bool {
  every other: Int {
    other == id or after.invoices.get(other) == before.invoices.get(other)
  }
}

// Adds a blank invoice, and returns its id.
pub fn Book.add(edit self) -> Int {
  claim keeps_all_but(result, old self, self) and @invoices.get(result) == Invoice {}
  claim every id, _ in old @invoices { id < result }

  @invoices[@next_id] = Invoice {}
  @next_id += 1
  @next_id - 1
}

// If it was the only one, a blank invoice takes its place.
pub fn Book.remove(edit self, id: Int) {
  claim not (old @invoices).has(id) or not @invoices.has(id)
  claim every other, invoice in old @invoices { other == id or @invoices.get(other) == invoice }
  claim every other, invoice in @invoices { (old @invoices).has(other) or invoice == Invoice {} }

  if not @invoices.has(id) { return }
  if @invoices.size == 1 { _ = @add() }
  @invoices.swap_remove(id)
}

// Adds a blank invoice, in place of `example` if that's still the example.
pub fn Book.replace_example(edit self, example: Int) -> Int {
  claim not (old @invoices).has(result) and @invoices.get(result) == Invoice {}
  claim every id, invoice in old @invoices {
    @invoices.get(id) == invoice or (id == example and invoice.is_example())
  }

  is_example = @invoices.get(example)?.is_example() else false
  added = @add()
  if is_example { @remove(example) }
  added
}

pub fn Book.set_chase(edit self, id: Int, chase: Chase) {
  claim keeps_all_but(id, old self, self)
  claim @invoices.get(id) == (old @invoices).get(id).map(invoice => Invoice { ..invoice, chase })

  if edit @invoices.get(id) is some(invoice) { invoice.chase = chase }
}

// Details and payments never alter a letter, and they make the invoice her own.
spec fn changes_only_account(id: Int, before: Book, after: Book) -> Bool {
  keeps_all_but(id, before, after)
    and after.invoices.get(id)?.chase == before.invoices.get(id)?.chase
    and after.invoices.get(id)?.is_example() != true
}

pub fn Book.set_details(edit self, id: Int, details: Details) {
  claim if fails { self == old self } else { changes_only_account(id, old self, self) }
  claim if succeeds { @invoices.get(id)?.account.details == details }

  var account = @account_of(id)
  if @invoices.any((at, other) => at != id and share_number(details, other.account.details)) {
    fail BookRefusal.number_taken
  }

  account.set_details(details)
  @invoices[id].adopt(account)
}

pub fn Book.pay(edit self, id: Int, payment: Payment, today: Date) {
  claim if fails { self == old self } else { changes_only_account(id, old self, self) }

  var account = @account_of(id)
  account.pay(payment, today)
  @invoices[id].adopt(account)
}

pub fn Book.remove_payment(edit self, id: Int, payment: Payment) {
  claim changes_only_account(id, old self, self)

  var account = copy @invoices.get(id)?.account else return
  account.remove_payment(payment)
  @invoices[id].adopt(account)
}

fn Book.account_of(self, id: Int) -> Account {
  @invoices.get(id)?.account else fail BookRefusal.deleted
}
