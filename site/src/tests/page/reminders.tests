// Pasting in an earlier reminder, and the deadline that it's read with.
import test_tabs { css, open_tab }
import ../../helpers { toms_letter }
import ./steps { listed, paste_reminder, reminded, stamp, unmet, write }

with test_tabs

test "a pasted reminder takes its place by date, and its deadline is read from that day" {
  tab = open_tab("/")
  paste_reminder(tab, "2027-02-01", "Please pay by Friday.")
  expect tab.texts(css(".reminder .score")) == ["17", "60", "46"]
  expect tab.texts(css(".reminder small")) == [
    "Sent 25 January, no deadline",
    "Sent 1 February, due 5 February",
    "Sent 8 February, due 22 February",
    "Quietly undid reminder 2’s deadline",
  ]
}

test "a reminder needs its text, and a day that isn't in the future" {
  tab = open_tab("/")
  tab.click("Paste a reminder")
  tab.click("Save reminder")
  expect tab.is_visible("Paste the reminder’s text first.")
  tab.type("What you wrote", "Please pay.")
  for sent in ["", "2027-03-02"] {
    tab.type("Sent on", sent)
    tab.click("Save reminder")
    expect tab.is_visible("Give the day you sent it, which can’t be after today.")
  }

  tab.click("Cancel")
  expect tab.count(css(".reminder")) == 2
}

test "a reminder can be corrected, removed and brought back" {
  tab = open_tab("/")
  tab.click(css("b", text: "Reminder 1"))
  tab.type("What you wrote", "You must pay.")
  tab.click("Save reminder")
  tab.click(css("b", text: "Reminder 2"))
  tab.click("Remove")
  expect tab.texts(css(".reminder .score")) == ["80"]
  tab.click("Undo")
  expect tab.texts(css(".reminder .score")) == ["80", "46"]
}

test "Escape asks before it throws away what's been put in a reminder" {
  tab = open_tab("/")
  tab.click(each(css("b", text: "Reminder 1"), css("button", text: "Paste a reminder")))
  (field, value) = each(("What you wrote", "You must pay."), ("Sent on", "2027-02-02"))
  tab.type(field, value)
  tab.press("escape")
  tab.click("Keep editing")
  expect tab.value(field) == value
  tab.press("escape")
  tab.click("Discard")
  expect tab.count(css("dialog")) == 0 and tab.texts(css(".reminder .score")) == ["17", "46"]

  // With nothing to lose, it just closes.
  tab.click(css("b", text: "Reminder 1"))
  tab.press("escape")
  expect tab.count(css("dialog")) == 0
}

test "a reminder is due on the day that she asked for" {
  set_time_limit(120s)
  (text, due) = each(
    ("Please pay £850 by Friday.\n\nMina\nTerms: payment due within 30 days", "12 February"),
    ("Please pay £850 within 14 days of 1 February.", "15 February"),
    ("Please pay £850 by 22 February. I will invoice the second cover by 30 March.", "22 February"),
    ("Please pay £850 within 14 days of this email.", "22 February"),
  )
  tab = reminded("2027-02-08", text)
  expect tab.texts(css(".reminder small")) == ["Sent 8 February, due {due}"]
  expect listed(tab) == ["Tom | 1042 | £850 | Chase now"]
  write(tab, toms_letter)
  expect tab.texts(unmet) == ["Undoes an earlier deadline"]
  expect tab.is_visible("Reminder 1 said {due}. This says 15 March, as if they hadn’t missed it.")
}

test "terms that run from the invoice set no deadline in a reminder" {
  set_time_limit(120s)
  terms = each(
    "Invoice 1042 is overdue. My terms are payment within 30 days of the invoice date.",
    "Payment is due within 30 days of the invoice date.",
  )
  tab = reminded("2027-02-08", terms)
  expect tab.texts(css(".reminder small")) == ["Sent 8 February, no deadline"]
  expect listed(tab) == ["Tom | 1042 | £850 | Chase now"]
  write(tab, toms_letter)
  expect tab.texts(stamp) == ["Ready to send"] and tab.texts(unmet) == []
}
