// Decides whether a letter is ready to send, and if it isn't, what stands in the way.
import time { Date }
import ../ledger/account { Account, number_key }
import ../reading/calendar { days_between }
import ../reading/dates { Unclarity }
import ../reading/debts { has_consequence, says_owed }
import ../reading/letter { Letter }
import ../reading/sentence { Sentence }
import ../reading/splitting { is_quoted }
import ./matching { Matching, amounts_in, matches_invoice, numbers_in }
import ./undoing { Undoing, find_undoing }

// In these, `at` is the position of the sentence that the finding is about.
pub type Request = direct(at: Size) | indirect(at: Size) | missing
pub type DueDate = definite(Date) | flawed(at: Size, flaw: Flaw) | missing

pub type Flaw = unclear(Unclarity) | past | hedged | waived | two_days(Date, Date) | far_off(Date)

// A day that's asked for, and is read as longer ago than this, was probably meant to be to come.
const most_days_ago = 180

// No other file can make or change one, so every review keeps the claims below.
pub type Review {
  pub readonly request: Request,
  pub readonly due: DueDate,
  pub readonly undoing: Undoing?,
  pub readonly outburst: Size?,
  pub readonly matching: Matching,
}

pub fn Review.new(letter: Letter, earlier: [Letter], account: Account) -> Review {
  // A letter is never ready unless one of its sentences asks for payment, directly and unhedged,
  // and isn't only quoted.
  claim if result.is_ready() { asks_directly(letter) }

  // Nor is it ready unless it wants payment by just one calendar day that's to come, and means it.
  claim if result.is_ready() { has_definite_due_date(letter) }

  // The due date that's shown is the one that the letter is listed with once it's sent, and the
  // letter sets no other definite one.
  claim if result.due is :definite(day) {
    letter.due() == day and every sentence in letter.sentences {
      every deadline in sentence.deadlines {
        not deadline.date.is_definite(letter.sent) or deadline.date.day == day
      }
    }
  }

  // The claims above share their idea of a clash with the code, and this one doesn't. A client who
  // gets a ready letter can't point to another day in it that's spelled out and still to come,
  // except a loose one in her reason for asking.
  claim if result.due is :definite(due) {
    every sentence in letter.sentences {
      every deadline in sentence.deadlines {
        if deadline.date.day is some(day)
            and deadline.date.unclarity != :relative
            and deadline.date.unclarity != :ambiguous {
          day == due
            or day < letter.sent
            or (deadline.date.unclarity == :no_month and day.day == due.day)
            or (deadline.is_in_reason and deadline.date.unclarity is some(:no_month | :month_end))
        }
      }
    }
  }

  // Nor is it ready if a request has a "by" date that the page put over 180 days in the past.
  claim if result.is_ready() { not asks_by_far_off_day(letter) }

  // Nor if it doesn't match its invoice.
  claim if result.is_ready() { matches_invoice(letter, account) }

  // So a client is never chased for an invoice that they've paid, and if a request has just one
  // amount, and that's no fee, paying it settles the invoice to the penny.
  claim if result.is_ready() and account.details.total is some(total) {
    paid = account.payments.sum(payment => payment.amount.units)
    paid < total.units and every at, row in amounts_in(letter) {
      if row is [only] and not only.is_fee and letter.sentences[at].is_direct_request() {
        only.value is some(asked)
          and asked.currency == account.details.currency
          and paid + asked.sum.units == total.units
      }
    }
  }

  // Nor is a client told that they owe two different sums. Warnings and sentences that name only
  // other invoices aside, wherever a ready letter says that one amount is owed, it's the true one.
  claim if result.is_ready() and account.details.total is some(total) {
    key = number_key(account.details.number)
    every at, row in amounts_in(letter) {
      (sentence, numbers) = (letter.sentences[at], numbers_in(letter, key)[at])
      if row is [only]
          and not only.is_fee
          and says_owed(sentence)
          and not has_consequence(sentence, row)
          and (numbers.is_empty() or any number in numbers { number.value == key }) {
        only.value is some(told)
          and told.currency == account.details.currency
          and account.payments.sum(payment => payment.amount.units) + told.sum.units == total.units
      }
    }
  }

  // A letter with a request and a due date is ready, unless it's angry, undoes a deadline or
  // doesn't match.
  claim if asks_directly(letter) and has_definite_due_date(letter) {
    result.is_ready()
      == (is_calm(letter)
        and find_undoing(letter, earlier) is none
        and matches_invoice(letter, account))
  }

  // The stamp's words say just that.
  claim result.stamp()
    == if asks_directly(letter)
        and has_definite_due_date(letter)
        and is_calm(letter)
        and find_undoing(letter, earlier) is none
        and matches_invoice(letter, account) {
          "Ready to send"
        } else {
          "Not ready"
        }

  // Each of the five checks is right by itself, even where another holds the letter back.
  claim (result.request is :direct(_)) == asks_directly(letter)
  claim (result.due is :definite(_)) == has_definite_due_date(letter)
  claim result.undoing == find_undoing(letter, earlier)
  claim (result.outburst is none) == is_calm(letter)
  claim result.matching.is_met() == matches_invoice(letter, account)

  Review {
    request: find_request(letter),
    due: find_due_date(letter),
    undoing: find_undoing(letter, earlier),
    outburst: letter.sentences.find_where(sentence => sentence.kinds.has(:outburst)),
    matching: Matching(letter, account),
  }
}

pub fn Review.is_ready(self) -> Bool {
  @request is :direct(_)
    and @due is :definite(_)
    and @undoing is none
    and @outburst is none
    and @matching.is_met()
}

pub fn Review.stamp(self) -> Text {
  if @is_ready() { "Ready to send" } else { "Not ready" }
}

spec fn asks_directly(letter: Letter) -> Bool {
  any sentence in letter.sentences {
    sentence.ask is some(ask)
      and ask.is_for_payment
      and ask.opener.is_direct
      and not sentence.kinds.has(:hedge)
      and not is_quoted(letter.text, sentence.span.start)
  }
}

spec fn has_definite_due_date(letter: Letter) -> Bool {
  is_set = any sentence in letter.sentences {
    not sentence.kinds.has(:hedge) and any deadline in sentence.deadlines {
      deadline.date.unclarity is none
        and deadline.date.day is some(day)
        and day >= letter.sent
        and is_only_day(letter, day)
    }
  }

  is_set
    and not asks_by_far_off_day(letter)
    and every sentence in letter.sentences { not sentence.sounds(:waiver) }
}

spec fn asks_by_far_off_day(letter: Letter) -> Bool {
  any sentence in letter.sentences {
    sentence.ask is not none and any date in sentence.by_dates {
      date.assumed_year is not none
        and date.day is some(day)
        and days_between(day, letter.sent) > 180
    }
  }
}

spec fn is_only_day(letter: Letter, day: Date) -> Bool {
  every sentence in letter.sentences {
    every deadline in sentence.deadlines {
      deadline.is_aside() or not deadline.date.clashes_with(day, letter.sent)
    }
  }
}

spec fn is_calm(letter: Letter) -> Bool {
  every sentence in letter.sentences { not sentence.kinds.has(:outburst) }
}

fn find_request(letter: Letter) -> Request {
  sentences = letter.sentences
  direct = sentences.find_where(it => it.is_direct_request() and not letter.quotes(it))
  if direct is some(at) { return :direct(at) }
  hint = sentences.find_where(it => it.asks_for_payment() and not letter.quotes(it))
  if hint is some(at) { :indirect(at) } else { :missing }
}

fn find_due_date(letter: Letter) -> DueDate {
  claim (result is :definite(_)) == has_definite_due_date(letter)
  claim if result is :definite(day) { letter.definite_due() == day and is_only_day(letter, day) }

  if letter.definite_due() is some(due) and find_clash(letter, due) is some((at, other)) {
    return :flawed(at, :two_days(min(due, other), max(due, other)))
  }

  sentences = letter.sentences
  if sentences.first_where(sentence => firm_day(sentence, letter.sent) is not none)
      is some(setter) {
    if sentences.find_where(sentence => sentence.sounds(:waiver)) is some(at) {
      return :flawed(at, :waived)
    }

    if find_far_off(letter) is some((at, day)) { return :flawed(at, :far_off(day)) }
    if firm_day(setter, letter.sent) is some(day) { return :definite(day) }
  }

  at = sentences.find_last_where(sentence => not sentence.deadlines.is_empty()) else return :missing
  :flawed(at, flaw_in(sentences[at], letter.sent))
}

// Returns another day that payment is wanted by, and the position of its sentence.
fn find_clash(letter: Letter, due: Date) -> (Size, Date)? {
  claim (result is none) == is_only_day(letter, due)

  for at, sentence in letter.sentences {
    clash = sentence.deadlines.first_where(
      deadline => not deadline.is_aside() and deadline.date.clashes_with(due, letter.sent)
    )
    if clash?.date.day is some(other) { return (at, other) }
  }

  none
}

// Returns a far-off day in a request, and the position of that request.
fn find_far_off(letter: Letter) -> (Size, Date)? {
  claim (result is not none) == asks_by_far_off_day(letter)

  for at, sentence in letter.sentences {
    if sentence.ask is none { continue }
    for date in sentence.by_dates {
      day = date.day else continue
      if date.assumed_year is not none and days_between(day, letter.sent) > most_days_ago {
        return (at, day)
      }
    }
  }

  none
}

fn firm_day(sentence: Sentence, sent: Date) -> Date? {
  if sentence.kinds.has(:hedge) { return none }
  (try sentence.deadlines.first_where(deadline => deadline.date.is_definite(sent))).date.day
}

fn flaw_in(sentence: Sentence, sent: Date) -> Flaw {
  if sentence.deadlines.any(deadline => deadline.date.is_definite(sent)) { return :hedged }
  unclarities = sentence.deadlines.filter_map(deadline => deadline.date.unclarity)
  if unclarities.first() is some(why) { :unclear(why) } else { :past }
}
