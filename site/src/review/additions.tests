import ../helpers { day, pick, today }
import ../ledger/account { Details }
import ../ledger/money { Amount, Currency }
import ../tone/draft { Draft }
import ./readiness { Review }
import ./undoing { find_undoing }

expect place_to_add(Letter("Hi,\nPlease pay. It is late.\n\nSorry!\nMina", today)) == 2
expect suggested_due_date([Letter("Pay by 12 January.", today)], today) == day("2027-01-12")
expect suggested_due_date([Letter("Pay by 7 January.", today)], today) == day("2027-01-15")

test "the additions make a letter ready, however far the deadline has moved" {
  earlier = [Letter("Pay by {each("3 March 2025", "10 January", "20 January")}.", today)]
  text = "{plain_request} {due_date_sentence(day("2027-01-15"))}"
  undoing = find_undoing(Letter(text, today), earlier) else panic("the deadline has moved")
  review = Review(Letter("{text} {acknowledgment(undoing) else ""}", today), earlier, Account())
  expect review.is_ready() and review.due == :definite(day("2027-01-15"))
}

expect figures_sentence(Account(Details { total: 450 })) == "The amount outstanding is £450."
expect figures_sentence(Account(Details { number: "#7" })) == "This is about invoice #7."

const numbers: List<Text> = [
  "", "1042", "#1042", "INV-7", "a7", "abc", "AB 12", "27/014", "2027-03-01", "No. 5", "15", "May",
  "2027.3", "Invoice 9", "12 (b)", "B", "Ü-1", "0",
]

test "adding the figures makes a letter ready, and leaves its score and due date" (
  total: Amount?,
  choices: [u8; 2],
) {
  currency = Currency.all[choices[0] % 3]
  account = Account(Details { number: pick(numbers, choices[1]), currency, total })
  if total is none and not account.details.has_number() { return }
  var draft = Draft("Hi Tom,\nPlease pay by 15 January.\nMina")
  expect not Review(Letter(draft.text, today), [], account).is_ready()
  expect draft.add(1, figures_sentence(account), none)
  letter = Letter(draft.text, today)
  expect Review(letter, [], account).is_ready()
  expect letter.firmness() == 60 and letter.due() == day("2027-01-15")
}
