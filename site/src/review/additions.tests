import ../helpers { day, pick, review, today, toms }
import ../ledger/account { Details }
import ../ledger/money { Amount, Currency }
import ../tone/draft { Draft }
import ./readiness { Review }
import ./undoing { find_undoing }

expect place_to_add(Letter("Hi,\nPlease pay. It is late.\n\nSorry!\nMina", today)) == 2
expect suggested_due_date([Letter("Pay by 12 January.", today)], today) == day("2027-01-12")
expect suggested_due_date([Letter("Pay by 7 January.", today)], today) == day("2027-01-15")

test "the additions make a letter ready, however far the deadline has moved" {
  earlier = [Letter("Pay by {each("3 March 2025", "10 January", "20 January")}.", today)]
  text = "{plain_request} {due_date_sentence(day("2027-01-15"))}"
  undoing = find_undoing(Letter(text, today), earlier) else panic("the deadline has moved")
  found = Review(Letter("{text} {acknowledgment(undoing) else ""}", today), earlier, Account())
  expect found.is_ready() and found.due == :definite(day("2027-01-15"))
}

expect figures_sentence(Account(Details { total: 450 })) == "The amount outstanding is £450."
expect figures_sentence(Account(Details { number: "#7" })) == "This is about invoice #7."

const numbers: List<Text> = [
  "", "1042", "#1042", "INV-7", "a7", "abc", "AB 12", "27/014", "2027-03-01", "No. 5", "15", "May",
  "2027.3", "Invoice 9", "12 (b)", "B", "Ü-1", "0",
]

test "adding the figures makes a letter ready, and leaves its score and due date" (
  total: Amount?,
  choices: [u8; 2],
) {
  currency = Currency.all[choices[0] % 3]
  account = Account(Details { number: pick(numbers, choices[1]), currency, total })
  if total is none and not account.details.has_number() { return }
  var draft = Draft("Hi Tom,\nPlease pay by 15 January.\nMina")
  expect not review(draft.text, sent: today, account: account).is_ready()
  expect draft.add(1, figures_sentence(account), none)
  letter = Letter(draft.text, today)
  expect Review(letter, [], account).is_ready()
  expect letter.firmness() == 60 and letter.due() == day("2027-01-15")
}

// Tom has paid £400 of the £850 on invoice 1042.
const remarks: List<Text> = [
  "",
  "Thanks for the £400.",
  "The covers were £425 each.",
  "You owe £450.",
  "The £850 is overdue.",
  "This is about invoice 1042.",
  "If it isn't paid, I will add a £40 late fee.",
]

const slips: List<Text> = [
  "You still owe £850.",
  "Invoice 1042 for £580 is overdue.",
  "Please pay invoice 1024.",
]

test "a letter is ready after the press for figures just when it had no slip" (choices: [u8; 3]) {
  account = toms(paid: 400)
  var parts: List<Text> = [
    pick(remarks, choices[0]),
    "Please pay by 15 January.",
    pick(remarks, choices[1]),
  ]
  slip = each([""] + slips)
  parts.insert(choices[2] % 4, slip)
  var draft = Draft(parts.join(" "))
  letter = Letter(draft.text, today)
  if missing_figures(Matching(letter, account), account) is some(sentence) {
    expect slip == "" and draft.add(place_to_add(letter), sentence, none)
  }

  expect review(draft.text, sent: today, account: account).is_ready() == (slip == "")
}

test "no figures are offered while the letter gives only another invoice's number" {
  account = Account(Details { number: "1042", total: each<Amount?>(none, 850) })
  text = "Thanks for paying invoice 1040. Please pay by 15 January."
  expect missing_figures(Matching(Letter(text, today), account), account) is none
  both = Letter("{text} This is about invoice 1042.", today)
  expect (missing_figures(Matching(both, account), account) is none)
    == (account.details.total is none)
}

test "an added request never lands in quoted mail" {
  quoted = "> Hi Tom. Please pay by 15 January.\n> Sorry!"
  var draft = Draft(each("Any news?\n\n{quoted}", "{quoted}\n\nIt is overdue.", quoted))
  expect not review(draft.text, sent: today).is_ready()
  expect draft.add(place_to_add(Letter(draft.text, today)), plain_request, none)
  expect review(draft.text, sent: today).is_ready() and draft.text.contains(quoted)
}
