// Adding and deleting invoices, and their details and payments.
import test_tabs { css, open_tab }
import ../../helpers { toms_letter }
import ./steps {
  balance, copied_letter, empty_desk, give_details, heading, listed, paste_reminder, record_payment,
  refusal, selected, stamp, toms_invoice, write,
}

with test_tabs

test "\"New invoice\" erases the example only if it's untouched" {
  tab = open_tab("/")
  expect tab.texts(heading) == ["Tom, invoice 1042"]
  touch = each("nothing", "tuned", "typed")
  if touch == "tuned" { tab.click("Firmer") }
  if touch == "typed" { write(tab, "Please pay.") }
  tab.click("New invoice")
  expect tab.texts(heading) == ["Unnamed invoice"] and tab.is_focused("Draft")
  expect tab.count(css(".reminder")) == 0 and tab.is_disabled("Undo")
  tab.click("Delete this invoice")
  tab.click("Delete")
  expect tab.texts(heading)
    == [if touch == "nothing" { "Unnamed invoice" } else { "Tom, invoice 1042" }]
}

test "a second invoice is measured by itself, and nothing done to it changes the first" {
  set_time_limit(120s)
  tab = toms_invoice()
  paste_reminder(tab, "2027-02-08", "Please pay £850 for invoice 1042 by 22 February.")
  write(tab, toms_letter)
  shown = css(".invoice-bar hgroup, .verdict, .sheet, .checklist, .reminder")
  toms = tab.texts(shown)
  tab.click("New invoice")
  give_details(tab, "Ana", "INV-7", "1,200.50", currency: "€")
  write(tab, "Please pay €1.200,50 for invoice inv-7 by 15 March.")
  expect tab.is_visible("A first reminder") and tab.texts(stamp) == ["Ready to send"]
  tab.click("Mark as sent")
  while not tab.is_disabled("Undo") { tab.click("Undo") }
  tab.reload()
  expect tab.texts(heading) == ["Ana, invoice INV-7"] and tab.count(css(".reminder")) == 0
  tab.click("Delete this invoice")
  expect tab.is_visible("Delete this invoice?")
  tab.click("Delete")
  expect tab.texts(shown) == toms and listed(tab) == ["Tom | 1042 | £850 | Chase now"]
}

test "her own words are deleted only after she confirms it" {
  tab = open_tab("/")
  write(tab, "Please pay.")
  tab.click("Delete this invoice")
  tab.click("Cancel")
  expect tab.texts(selected) == ["Please pay."]
  tab.click("Delete this invoice")
  tab.click("Delete")
  expect tab.value("Draft") == ""
}

test "payments are listed, kept and removed one at a time, and leave the letter alone" {
  tab = open_tab("/")
  before = (copied_letter(tab), tab.texts(css(".score, .reminder small")))
  for day in ["2027-02-10", "2027-03-01"] { expect record_payment(tab, "400", day: day) is none }
  give_details(tab, "Thomas", "1043", "1.200,50", currency: "€")
  tab.reload()
  expect (copied_letter(tab), tab.texts(css(".score, .reminder small"))) == before
  expect tab.texts(heading) == ["Thomas, invoice 1043"]
  expect tab.texts(balance) == ["€400.50 owed of €1,200.50"]
  tab.click("Payments")
  tab.click("Remove €400 of 10 February 2027")
  expect tab.texts(css(".payments b, .payments small")) == ["€400", "1 March 2027"]
  expect tab.texts(balance) == ["€800.50 owed of €1,200.50"]
}

test "a change that's refused says why, and changes nothing" {
  tab = empty_desk()
  expect tab.texts(balance) == ["No total yet"] and not tab.is_visible("Payments")
  give_details(tab, "", "A7", "100.30")
  expect record_payment(tab, "100.10") is none
  expect tab.texts(balance) == ["£0.20 owed of £100.30"]
  saved = tab.stored(:local, "chase")
  expect record_payment(tab, "0.21") == "That’s more than the £0.20 that’s owed."
  expect record_payment(tab, "£0") == "A payment has to be above zero."
  expect record_payment(tab, "0.005") == "A payment can have at most two decimals."
  expect record_payment(tab, "0.10", day: "2027-03-02") == "A payment’s date can’t be after today."
  expect record_payment(tab, "0.10", day: "") == "Give the day that it was paid."
  too_low = "£100.10 has been paid, so the total can’t be blank or less than that."
  for (total, why) in [
    ("100", too_low),
    ("", too_low),
    ("1000000000", "A total has to be under a billion."),
  ] {
    give_details(tab, "Changed", "A8", total)
    expect tab.texts(refusal) == [why]
    tab.click("Cancel")
  }

  expect tab.stored(:local, "chase") == saved
  expect record_payment(tab, "0.20") is none and tab.texts(balance) == ["£100.30 paid in full"]
  tab.click("New invoice")
  give_details(tab, "Ana", "#a7", "5")
  expect tab.texts(refusal) == ["Another invoice already has that number."]
  expect tab.texts(heading) == ["Unnamed invoice"]
}

test "a total or a payment in words is refused, with the way to write it" {
  tab = toms_invoice()
  expect record_payment(tab, "eight hundred")
    == "Give the payment in figures, in pounds, such as 850 or 1,200.50."
  give_details(tab, "Tom", "1042", "eight hundred")
  expect tab.texts(refusal) == ["Give the total in figures, in pounds, such as 850 or 1,200.50."]
}
