import ../helpers
import ./dates { find_dates }
import ./requests { find_ask }
import ./words { tokenize }

fn due(text: Str) -> List<Text> {
  tokens = tokenize(text)
  found = find_deadlines(tokens, find_dates(tokens, helpers.today), find_ask(tokens), helpers.today)
  found.filter_map(deadline => deadline.date.day?.text())
}

test "each of these wants payment by 15 January, and by no other day" {
  text = each(
    "Please pay by 15 January.",
    "Please pay on 15 January.",
    "Payment is due by 5pm on Friday.",
    "Due date: 15 January",
    "You have 7 days to pay.",
    "I have extended the deadline to 15 January.",
    "As we agreed please settle up within a week.",
    "Please pay the invoice I sent on 1 December by 15 January.",
    "Invoice 7, which was due on 1 December, must be paid no later than 15 January.",
    "If it is not paid by 15 January, I will stop work.",
  )
  expect due(text) == ["2027-01-15"]
}

test "these dates aren't deadlines for payment" {
  text = each(
    "The invoice was due on 15 January.",
    "I asked for payment by 15 January.",
    "You don't need to pay by 15 January.",
    "Please confirm receipt of the invoice by 15 January.",
    "Please pay, as I have to pay my rent by 15 January.",
    "The sketches are due by 15 January.",
    "I am away until 15 January.",
    "Please pay the invoice, which is 30 days late.",
  )
  expect due(text) == []
}

test "\"on\" and \"until\" set a deadline only after words about paying or waiting" {
  verb = each("sent", "emailed", "drew", "finished", "zzzed")
  expect due("Please pay the invoice, I {verb} it on 15 January.") == []
  expect due("Please pay for what you {verb} me on 15 January.") == []
  absence = each("travelling", "on leave", "in Rome", "out of the studio", "zzzing")
  expect due("Please pay the invoice, as I'm {absence} {each("until", "till")} 15 January.") == []
}

test "these want payment on 15 January, or wait for it until then" {
  text = each(
    "Please pay it on 15 January.",
    "Please pay me on 15 January.",
    "Please settle it on 15 January.",
    "Please pay in full on 15 January.",
    "Please pay, you have until 15 January.",
    "Please pay, I can wait until 15 January.",
    "I will hold the invoice open until 15 January.",
    "I will give you until 15 January to pay.",
    "I have extended the payment deadline until 15 January.",
    "You've got until 15 January to settle the invoice.",
  )
  expect due(text) == ["2027-01-15"]
}
