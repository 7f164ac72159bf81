// Checks a letter's figures against its invoice.
import time { Date }
import ../ledger/account { Account, number_key }
import ../ledger/money { Money }
import ../reading/amounts { find_amounts }
import ../reading/debts { has_consequence, says_overdue, says_owed }
import ../reading/facts { Figure }
import ../reading/letter { Letter }
import ../reading/numbers { find_numbers }
import ../reading/sentence { Sentence }
import ../reading/words { Token, tokenize }

// A figure is wrong if the sentence at `at` should have it, and has only others. If it's missing,
// `written` is whatever the letter has of its kind. Where those are other invoices' numbers, one
// may be a slip for this one, so that's kept apart as `only_others`.
pub type Finding =
  | fine
  | wrong(at: Size, written: List<Text>)
  | only_others(at: Size, written: List<Text>)
  | missing(written: List<Text>)

pub data Matching { is_paid: Bool, amount: Finding, number: Finding }

pub fn Matching.new(letter: Letter, account: Account) -> Matching {
  claim result.is_met() == matches_invoice(letter, account)
  claim (result.to_correct() is not none)
    == (has_wrong_figure(letter, account) or gives_only_other_numbers(letter, account))

  claim result.is_paid == (account.owed() is some(owed) and owed.sum == 0)

  key = number_key(account.details.number)
  numbers = numbers_in(letter, key)
  Matching {
    is_paid: account.is_paid(),
    amount: if account.owed() is some(owed) {
      check_amounts(letter, numbers, account, owed)
    } else {
      :fine
    },
    number: if key.is_empty() { :fine } else { check_numbers(letter, numbers, key) },
  }
}

pub fn Matching.is_met(self) -> Bool { not @is_paid and @amount == :fine and @number == :fine }

// The position of a sentence that she has to correct herself.
pub fn Matching.to_correct(self) -> Size? {
  if @amount is :wrong(at, _) | :only_others(at, _) { return at }
  if @number is :wrong(at, _) | :only_others(at, _) { at } else { none }
}

pub spec fn matches_invoice(letter: Letter, account: Account) -> Bool {
  key = number_key(account.details.number)
  not has_wrong_figure(letter, account)
    and (key.is_empty() or gives(numbers_in(letter, key), key))
    and if account.owed() is some(owed) { owed.sum > 0 and gives(amounts_in(letter), owed) }
}

pub spec fn has_wrong_figure(letter: Letter, account: Account) -> Bool {
  key = number_key(account.details.number)
  numbers = numbers_in(letter, key)
  (account.owed() is some(owed) and has_wrong_amount(letter, numbers, account, owed))
    or any at, row in numbers {
      is_request(letter.sentences[at]) and not row.is_empty() and not includes(row, key)
    }
}

spec fn has_wrong_amount(
  letter: Letter,
  numbers: [List<Figure<Text>>],
  account: Account,
  owed: Money,
) -> Bool {
  any at, row in amounts_in(letter) {
    misstates(letter.sentences[at], letter.sent, row, numbers[at], account, owed)
  }
}

spec fn misstates(
  sentence: Sentence,
  sent: Date,
  amounts: [Figure<Money>],
  numbers: [Figure<Text>],
  account: Account,
  owed: Money,
) -> Bool {
  counted = amounts.filter(amount => sentence.ask is none or not amount.is_fee)
  names_this = includes(numbers, number_key(account.details.number))
  wants_payment = any deadline in sentence.deadlines {
    deadline.date.day is some(day) and day >= sent
  }

  needs_owed = not has_consequence(sentence, amounts)
    and (names_this or numbers.is_empty())
    and (says_owed(sentence)
      or wants_payment
      or ((names_this or says_overdue(sentence)) and not recalls_account(counted, account)))
  not counted.is_empty() and not includes(counted, owed) and (is_request(sentence) or needs_owed)
}

spec fn is_request(sentence: Sentence) -> Bool { sentence.ask is some(ask) and ask.is_for_payment }

pub spec fn gives_only_other_numbers(letter: Letter, account: Account) -> Bool {
  key = number_key(account.details.number)
  not gives(numbers_in(letter, key), key)
    and any row in numbers_in(letter, key) { not row.is_empty() }
}

// One of the amounts is the total, a payment or the sum of the payments.
spec fn recalls_account(amounts: [Figure<Money>], account: Account) -> Bool {
  any amount in amounts {
    amount.value is some(money)
      and money.currency == account.details.currency
      and ((account.details.total is some(total) and money.sum == total)
        or money.sum.units == account.payments.sum(payment => payment.amount.units)
        or any payment in account.payments { money.sum == payment.amount })
  }
}

spec fn gives<T: Equal>(figures: [List<Figure<T>>], right: T) -> Bool {
  any row in figures { includes(row, right) }
}

spec fn includes<T: Equal>(row: [Figure<T>], right: T) -> Bool {
  any figure in row { figure.value == right }
}

fn check_amounts(
  letter: Letter,
  numbers: [List<Figure<Text>>],
  account: Account,
  owed: Money,
) -> Finding {
  require numbers.size == letter.sentences.size
  spec is_wrong = has_wrong_amount(letter, numbers, account, owed)
  claim (result is :wrong(_, _)) == is_wrong and result is not :only_others(_, _)
  claim (result == :fine) == (not is_wrong and gives(amounts_in(letter), owed))

  amounts = amounts_in(letter)
  for at, row in amounts {
    wrong = wrong_amounts(letter.sentences[at], letter.sent, row, numbers[at], account, owed)
    if not wrong.is_empty() { return :wrong(at, written_in([wrong])) }
  }

  if amounts.any(row => has(row, owed)) { :fine } else { :missing(written_in(amounts)) }
}

// The first rule that fits the sentence decides.
fn wrong_amounts(
  sentence: Sentence,
  sent: Date,
  amounts: [Figure<Money>],
  numbers: [Figure<Text>],
  account: Account,
  owed: Money,
) -> List<Figure<Money>> {
  claim result.is_empty() == not misstates(sentence, sent, amounts, numbers, account, owed)

  counted = amounts.filter(amount => sentence.ask is none or not amount.is_fee)
  if counted.is_empty() or has(counted, owed) { return [] }
  if sentence.asks_for_payment() { return counted }

  names_this = has(numbers, number_key(account.details.number))
  names_only_others = not numbers.is_empty() and not names_this
  if has_consequence(sentence, amounts) or names_only_others { return [] }

  wants_payment = sentence.deadlines.any(it => it.date.day is some(day) and day >= sent)
  if says_owed(sentence) or wants_payment { return counted }

  is_on_record = counted.any(amount => amount.value is some(money) and account.records(money))
  if (names_this or says_overdue(sentence)) and not is_on_record { counted } else { [] }
}

fn check_numbers(letter: Letter, numbers: [List<Figure<Text>>], key: Str) -> Finding {
  for at, row in numbers {
    if letter.sentences[at].asks_for_payment() and not row.is_empty() and not has(row, key) {
      return :wrong(at, written_in([row]))
    }
  }

  if numbers.any(row => has(row, key)) { return :fine }
  first = numbers.find_where(row => not row.is_empty()) else return :missing([])
  :only_others(first, written_in(numbers))
}

fn has<T: Equal>(row: [Figure<T>], right: T) -> Bool { row.any(figure => figure.value == right) }

fn written_in<T>(rows: [List<Figure<T>>]) -> List<Text> {
  rows.flat_map(row => row.map(figure => figure.written))
}

// These two have a row for each sentence.
pub fn amounts_in(letter: Letter) -> List<List<Figure<Money>>> {
  List.filled_by(letter.sentences.size, at => {
    figures_at(letter, at, (text, tokens) => find_amounts(text, tokens))
  })
}

pub fn numbers_in(letter: Letter, key: Str) -> List<List<Figure<Text>>> {
  // While the invoice's own number is blank, none can be told to be another's.
  claim if key.is_empty() {
    every row in result { row.is_empty() }
  }

  List.filled_by(letter.sentences.size, at => {
    if key.is_empty() { return [] }
    figures_at(letter, at, (text, tokens) => find_numbers(text, tokens, key))
  })
}

// A short line ends its sentence, but "Please pay⏎£580" still asks for £580. So a request with no
// full stop, and no figure but a fee's, takes one that opens the next line.
fn figures_at<T: Owned + Copy>(
  letter: Letter,
  at: Int,
  find: fn(Str, [Token]) -> List<Figure<T>>,
) -> List<Figure<T>> {
  sentence = letter.sentences[at]
  own = find(sentence.text, sentence.tokens)
  next = letter.sentences.get(at + 1) else return own
  is_complete = sentence.ask is none
    or sentence.tokens.last()?.word is some("." | "!" | "?")
    or own.any(figure => figure.value is not none and not figure.is_fee)
  if is_complete { return own }
  both = letter.text[sentence.span.start..next.span.end]
  find(both, tokenize(both)).filter(it => sentence.span.start + it.start <= next.span.start)
}
