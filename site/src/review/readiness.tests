// The rating as a whole. Its other tests are in tests/ready, with a file for each subject.
import ../helpers { review, today }

expect review("Please pay by 15 January.", sent: today).is_ready()
expect review("Sorry! Could you pay? It is due on 8 January.", sent: today).is_ready()
expect not review("", sent: today).is_ready()
expect not review("Pay by 15 January. This is ridiculous.", sent: today).is_ready()

expect not Review(
  Letter("Pay by 15 January.", today),
  [Letter("Pay by 9 January.", today)],
  Account(),
).is_ready()

test "ordinary firm letters are ready" {
  letters = [
    "Invoice 12 was due on 1 December. Please make payment in full by Friday 15th January.",
    "I'd be grateful if you could settle the balance by January 15, 2027.",
    "Kindly arrange payment of $1,200 no later than 2027-01-15.",
    "Please ensure this is paid by 15 Jan.",
    "Please could you arrange for this to be paid by 15 January?",
    "Please send 850 EUR by 15 January.",
    "As I mentioned, please pay by 15 January so I can close my books.",
    "Please pay the invoice for the holiday cards by 15 January.",
    "Please pay the amount I requested by 15 January.",
    "Please pay the attached invoice.\n\nAmount: £850\nDue date: 15/01/2027",
  ]
  expect letters.filter(text => not review(text, sent: today).is_ready()) == []
}

test "letters that only look ready aren't" {
  letters = [
    "Please send payment details by 15 January.",
    "I need payment confirmation by 15 January.",
    "Please pay so I can book flights before 15 January.",
    "Please pay by 15 January or so.",
    "Please pay by 15 January if you like.",
    "Please pay by 15 January, if convenient.",
    "Please pay by 15 January or whenever.",
    "Please pay by 15 January or 20 January.",
    "Please pay after 15 January.",
    "Please pay, but not before 15 January.",
    "Please pay. Don't pay until 15 January.",
    "Please pay. I will send a new invoice by 15 January.",
    "Please pay. My tax payment is due on 15 January.",
    "I will pay you by 15 January.",
    "I would like to know if you could pay by 15 January.",
    "Please don't pay by 15 January.",
    "Pay online at example.com. It is due on 15 January.",
  ]
  expect letters.filter(text => review(text, sent: today).is_ready()) == []
}
