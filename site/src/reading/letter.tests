import ../helpers { day, today }

test "a letter's firmness is the mean of its scored sentences" {
  letter = Letter("Hi Jo,\nSorry! No rush. Could you pay? Please pay by Friday.\nMina", today)
  expect letter.firmness() == 39  // (22 + 20 + 52 + 60) / 4 is 38.5.
  expect letter.scores(:request) == [52, 60]
}

expect Letter("Hi Jo,", today).firmness() is none
expect Letter("Pay by 20 January. Pay by 12 January.", today).due() == day("2027-01-20")

expect Letter("I expect payment within 30 days. Pay by 12 January.", today).due()
  == day("2027-01-12")

test "any text can be read, on any day" (text: Text, sent: Date) {
  expect Letter(text, sent).sentences.is_empty() == text.is_blank()
}
