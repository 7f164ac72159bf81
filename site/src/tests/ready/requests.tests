// What counts as a direct request for payment, and what only looks like one.
import ../../helpers { day, pick, review, today, toms, toms_letter, toms_request }

const unasked = "Invoice 1042 for £850 is overdue."

const news: List<Text> = [
  "payment update",
  "payment status",
  "payment information",
  "payment info",
  "payment news",
  "payment status update",
  "payment progress report",
  "payment timeline",
  "payment plan",
  "payment notification",
  "payment commitment",
  "payment due date",
  "payment confirmation",
  "balance update",
  "£850 payment update",
  "update on the payment",
  "status of your payment",
]

expect review("Payment is due by 15 January. Please reply.", sent: today).request == :missing
expect review("Hello. Any chance you could pay?", sent: today).request == :indirect(1)

test "paying no later than a day is a request for payment" {
  text = each(
    "Please pay no later than 15 March.",
    "Could you pay no later than 15 March?",
    "I need you to pay no later than 15 March.",
  )
  expect review(text).is_ready() and review(text).due == :definite(day("2027-03-15"))
  expect review("Please pay no attention to my last email.").request == :missing
}

test "a letter that mentions paying, but doesn't ask for it, isn't ready" {
  letters = [
    "I have to buy paint, pay my assistant and cover the rent.",
    "Please reply so I can buy paint and pay my rent.",
    "I expect the payment is already on its way.",
    "Don't feel you need to pay.",
    "Which account will you pay from?",
  ]
  expect letters.filter(text => review("{text} It is due by 15 March.").is_ready()) == []
}

test "a letter that asks only for news or attention, or only quotes a request, isn't ready" {
  found = review(
    each(
      "{unasked} Could you send me a payment update by 15 March?",
      "{unasked} Please send me the payment status by 15 March.",
      "{unasked} I need payment information by 15 March.",
      "Invoice 1042 for £850 is due by 15 March. Please pay special attention to my new bank details.",
      "Any news?\n\n> {toms_letter}",
    ),
    account: toms(),
  )
  expect found.request == :missing and not found.is_ready()
}

test "a letter that asks for payment is ready, whatever else it asks for or quotes" {
  found = review(
    each(
      "{unasked} Please send payment by 15 March.",
      "{unasked} Please make payment promptly, by 15 March.",
      "{unasked} I need payment in full by 15 March.",
      "{toms_letter}\n\n> {toms_letter}",
      "{toms_letter} Could you send me a payment update?",
    ),
    account: toms(),
  )
  expect found.is_ready()
}

test "asking for any news of a payment is like asking for a reply" (choices: [u8; 2]) {
  opening = pick(
    ["Please send me a", "Could you send over the", "Send me your", "I need the", "I'd like your"],
    choices[0],
  )
  asking = "{opening} {pick(news, choices[1])}"
  expect review("{unasked} {asking} by 15 March.", account: toms()).request == :missing
  expect review("{toms_request} {asking} by 15 March.", account: toms()).due == :missing
  expect review("{toms_letter} {asking} by 8 March.", account: toms()).is_ready()
  expect review("{toms_request} {asking}, as invoice 1042 is due on 15 March.", account: toms())
    .is_ready()
  expect review("{asking}, and please pay £850 for invoice 1042 by 15 March.", account: toms())
    .is_ready()
}

test "paying any sort of attention isn't payment, but paying beside it is" (choices: [u8; 2]) {
  opening = pick(["Please pay", "Pay", "You must pay", "Would you mind paying"], choices[0])
  sort = pick(
    ["", "special", "very close", "zzz", "close and careful", "this your urgent", "a bit more"],
    choices[1],
  )
  heeding = "{opening} {sort} attention to my new bank details"
  expect review("Invoice 1042 for £850 is due by 15 March. {heeding}.", account: toms()).request
    == :missing
  expect review("{toms_request} {heeding} by 15 March.", account: toms()).due == :missing
  expect review(
    "{heeding}, and please pay £850 for invoice 1042 by 15 March.",
    account: toms(),
  ).request != :missing
}

test "attention that only follows a request for payment leaves it one" {
  rest = each(
    "for the attention of Mina",
    "and pay attention",
    "as it needs attention",
    "£850, attention Mina",
  )
  expect review("Please pay {rest}.", account: toms()).request == :direct(0)
}

test "a request counts just when its line isn't quoted, whatever is on the lines around it" (
  choices: [u8; 4],
) {
  neighbors: List<Text> = [
    "",
    "Any news?",
    "Could you take a look at the message that I sent you last week,",
    "On 25 February 2027 at 10:00, Mina <mina@example.com> wrote:",
  ]
  (above, opening) = (pick(neighbors, choices[0]), pick(["", "Hi Tom. ", "Sorry! "], choices[1]))
  (mark, gap) =
    (pick([">", "> ", ">> ", "  > "], choices[2]), pick(["\n", "\r\n", "\n\n"], choices[3]))
  expect review("{above}{gap}{mark}{opening}{toms_letter}{gap}Mina", account: toms()).request
    == :missing
  expect review("{mark}{above}{gap}{opening}{toms_letter}{gap}{mark}Mina", account: toms())
    .is_ready()
}
