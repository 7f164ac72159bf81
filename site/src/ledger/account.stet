// An invoice's details and payments, which say what's owed.
import json { Json }
import time { Date }
import unicode
import ./money { Amount, Currency, Money, Sum }

pub data Details {
  client: Text = "",
  number: Text = "",
  currency: Currency = :pounds,
  total: Amount? = none,
}

pub Details is Json

pub data Payment { amount: Amount, day: Date }
pub Payment is Json

pub type Refusal = no_total | in_future | more_than_owed(Money) | less_than_paid(Money)

pub type Account { pub readonly details: Details, pub readonly payments: List<Payment> = [] }
  // No more is ever paid than the total, and nothing is paid without one.
  claim if @details.total is some(total) {
    @payments.sum(payment => payment.amount.units) <= total.units
  } else {
    @payments.is_empty()
  }

pub Account is Json

pub fn Account.new(details: Details = Details {}) -> Account { Account { details } }

// What two invoice numbers are compared by. It's empty if the number is blank.
pub fn number_key(number: Str) -> Text {
  unicode.name_key(unicode.trim(number).trim_prefix("#")).words().list().join(" ")
}

pub fn Details.has_number(self) -> Bool { not number_key(@number).is_empty() }

// As in "Tom, invoice 1042".
pub fn Details.title(self) -> Text {
  if not @has_number() {
    return if @client.is_blank() { "Unnamed invoice" } else { @client }
  }

  if @client.is_blank() { "Invoice {@number}" } else { "{@client}, invoice {@number}" }
}

pub fn Account.money(self, sum: Sum) -> Money { Money { currency: @details.currency, sum } }

fn Account.paid(self) -> Sum { Sum.units(@payments.sum(payment => payment.amount.units)) }

pub fn Account.owed(self) -> Money? {
  claim (result is none) == (@details.total is none)
  claim if result is some(owed) and @details.total is some(total) {
    owed.currency == @details.currency
      and owed.sum.units == total.units - @payments.sum(payment => payment.amount.units)
      and owed.sum >= 0
  }

  @money((try @details.total) - @paid())
}

pub fn Account.is_paid(self) -> Bool { @owed() is some(owed) and owed.sum == 0 }

// Whether this is the total, a payment or the sum of the payments.
pub fn Account.records(self, money: Money) -> Bool {
  money.currency == @details.currency
    and ((@details.total is some(total) and money.sum == total)
      or money.sum == @paid()
      or @payments.any(payment => money.sum == payment.amount))
}

// As in "£450 owed of £850".
pub fn Account.balance(self) -> Text {
  (some(owed), some(total)) = (@owed(), @details.total) else return "No total yet"
  if @payments.is_empty() { return "{owed.text()} owed" }
  if @is_paid() { return "{@money(total).text()} paid in full" }
  "{owed.text()} owed of {@money(total).text()}"
}

pub fn Account.set_details(edit self, details: Details) {
  claim succeeds
    == if details.total is some(total) {
      (old @payments).sum(payment => payment.amount.units) <= total.units
    } else {
      (old @payments).is_empty()
    }

  claim if fails { identical(self, old self) } else { @details == details }
  claim @payments == old @payments

  is_covered = if details.total is some(total) { @paid() <= total } else { @payments.is_empty() }
  if not is_covered { fail Refusal.less_than_paid(@money(@paid())) }
  @details = details
}

pub fn Account.pay(edit self, payment: Payment, today: Date) {
  claim succeeds
    == (payment.day <= today and (old self).owed() is some(owed) and payment.amount <= owed.sum)

  claim if fails { identical(self, old self) } else { @payments == old @payments + [payment] }
  claim @details == old @details

  owed = @owed() else fail Refusal.no_total
  if payment.day > today { fail Refusal.in_future }
  if payment.amount > owed.sum { fail Refusal.more_than_owed(owed) }
  @payments.push(payment)
}

// Of two that are alike, only one goes.
pub fn Account.remove_payment(edit self, payment: Payment) {
  claim @details == old @details
  claim if (old @payments).find(payment) is some(at) {
    @payments == (old @payments)[..at] + (old @payments)[at + 1..]
  } else {
    @payments == old @payments
  }

  if @payments.find(payment) is some(at) { _ = @payments.remove(at) }
}
