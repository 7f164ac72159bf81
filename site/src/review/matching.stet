// Checks a letter's figures against its invoice.
import ../ledger/account { Account, number_key }
import ../ledger/money { Money }
import ../reading/amounts { find_amounts }
import ../reading/debts { has_consequence, says_overdue, says_owed }
import ../reading/facts { Figure }
import ../reading/letter { Letter }
import ../reading/numbers { find_numbers }
import ../reading/words { Token, tokenize }

// A figure is wrong if the request at `at` has only others. Otherwise, if it's missing, `written`
// is whatever the letter has of its kind.
pub type Finding = fine | wrong(at: Size, written: List<Text>) | missing(written: List<Text>)

pub data Matching { is_paid: Bool, amount: Finding, number: Finding }

pub fn Matching.new(letter: Letter, account: Account) -> Matching {
  claim result.is_met() == matches_invoice(letter, account)

  // She's sent to correct the letter, and isn't offered the press that adds figures, just when it
  // has a wrong one or gives only other invoices' numbers.
  claim (result.wrong_request() is not none)
    == (has_wrong_figure(letter, account) or gives_only_other_numbers(letter, account))

  claim result.is_paid == (account.owed() is some(owed) and owed.sum == 0)

  key = number_key(account.details.number)
  Matching {
    is_paid: account.is_paid(),
    amount: if account.owed() is some(owed) {
      check(letter, amounts_in(letter), owed)
    } else {
      :fine
    },
    number: if key.is_empty() { :fine } else { check(letter, numbers_in(letter, key), key) },
  }
}

pub fn Matching.is_met(self) -> Bool { not @is_paid and @amount == :fine and @number == :fine }

// The position of a request that she has to correct herself.
pub fn Matching.wrong_request(self) -> Size? {
  if @amount is :wrong(at, _) { return at }
  if @number is :wrong(at, _) { at } else { none }
}

pub spec fn matches_invoice(letter: Letter, account: Account) -> Bool {
  key = number_key(account.details.number)
  not has_wrong_figure(letter, account)
    and (key.is_empty() or gives(numbers_in(letter, key), key))
    and if account.owed() is some(owed) { owed.sum > 0 and gives(amounts_in(letter), owed) }
}

pub spec fn has_wrong_figure(letter: Letter, account: Account) -> Bool {
  key = number_key(account.details.number)
  any at, sentence in letter.sentences {
    (amounts, numbers) = (amounts_in(letter)[at], numbers_in(letter, key)[at])
    is_request = sentence.ask is some(ask) and ask.is_for_payment
    names_this = not key.is_empty() and includes(numbers, key)
    names_only_others = not key.is_empty() and not numbers.is_empty() and not names_this
    counted = amounts.filter(amount => sentence.ask is none or not amount.is_fee)
    wants_payment = any deadline in sentence.deadlines {
      deadline.date.day is some(day) and day >= letter.sent
    }

    has_wrong_amount = account.owed() is some(owed)
      and not counted.is_empty()
      and not includes(counted, owed)
      and (is_request
        or (not has_consequence(sentence, amounts)
          and not names_only_others
          and (says_owed(sentence)
            or wants_payment
            or ((names_this or says_overdue(sentence)) and not recalls_account(counted, account)))))
    has_wrong_amount or (is_request and names_only_others)
  }
}

spec fn gives_only_other_numbers(letter: Letter, account: Account) -> Bool {
  key = number_key(account.details.number)
  not key.is_empty()
    and not gives(numbers_in(letter, key), key)
    and any row in numbers_in(letter, key) { not row.is_empty() }
}

// One of the amounts is the total, a payment or the sum of the payments.
spec fn recalls_account(amounts: [Figure<Money>], account: Account) -> Bool {
  any amount in amounts {
    amount.value is some(money)
      and money.currency == account.details.currency
      and ((account.details.total is some(total) and money.sum == total)
        or money.sum.units == account.payments.sum(payment => payment.amount.units)
        or any payment in account.payments { money.sum == payment.amount })
  }
}

spec fn gives<T: Equal>(figures: [List<Figure<T>>], right: T) -> Bool {
  any row in figures { includes(row, right) }
}

spec fn includes<T: Equal>(row: [Figure<T>], right: T) -> Bool {
  any figure in row { figure.value == right }
}

fn check<T: Equal + Owned + Copy>(letter: Letter, figures: [List<Figure<T>>], right: T) -> Finding {
  require figures.size == letter.sentences.size

  for at, row in figures {
    is_request = letter.sentences[at].ask?.is_for_payment else false
    asked = row.filter(figure => not figure.is_fee)
    if is_request and not asked.is_empty() and not asked.any(figure => figure.value == right) {
      return :wrong(at, asked.map(figure => figure.written))
    }
  }

  if figures.any(row => row.any(figure => figure.value == right)) { return :fine }
  :missing(figures.flat_map(row => row.map(figure => figure.written)))
}

// These two have a row for each sentence.
pub fn amounts_in(letter: Letter) -> List<List<Figure<Money>>> {
  List.filled_by(letter.sentences.size, at => {
    figures_at(letter, at, (text, tokens) => find_amounts(text, tokens))
  })
}

pub fn numbers_in(letter: Letter, key: Str) -> List<List<Figure<Text>>> {
  List.filled_by(letter.sentences.size, at => {
    figures_at(letter, at, (text, tokens) => find_numbers(text, tokens, key))
  })
}

// A short line ends its sentence, but "Please pay⏎£580" still asks for £580. So a request with no
// full stop, and no figure but a fee's, takes one that opens the next line.
fn figures_at<T: Owned + Copy>(
  letter: Letter,
  at: Int,
  find: fn(Str, [Token]) -> List<Figure<T>>,
) -> List<Figure<T>> {
  sentence = letter.sentences[at]
  own = find(sentence.text, sentence.tokens)
  next = letter.sentences.get(at + 1) else return own
  is_complete = sentence.ask is none
    or sentence.tokens.last()?.word is some("." | "!" | "?")
    or own.any(figure => figure.value is not none and not figure.is_fee)
  if is_complete { return own }
  both = letter.text[sentence.span.start..next.span.end]
  find(both, tokenize(both)).filter(it => sentence.span.start + it.start <= next.span.start)
}
