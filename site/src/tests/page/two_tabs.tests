// Two tabs that are open on the same book.
import test_tabs { css, open_tab }
import ./steps { copied_letter, give_details, record_payment, refusal, reminded, selected, write }

with test_tabs

test "two tabs share the letter, and Undo in one can't erase the other's work" {
  (first, second) = (open_tab("/"), open_tab("/"))
  first.click("Firmer")
  second.click("Firmer")
  expect first.texts(selected) == ["It would be great if you could pay the £850 by 15 March."]
  expect first.is_disabled("Undo")
}

test "two tabs on different invoices each keep to their own, with their own Undo" {
  first = open_tab("/")
  write(first, "For Tom.")
  second = open_tab("/")
  second.click("New invoice")
  for text in ["Please pay", "Please pay me."] {
    write(first, "Tom: {text}")
    write(second, "Ana: {text}")
  }

  first.click("Undo")
  expect copied_letter(first).starts_with("Hi Tom,")
  first.click("Redo")
  for tab in [first, second] { tab.reload() }
  expect copied_letter(first) == "Tom: Please pay me."
  expect copied_letter(second) == "Ana: Please pay me."
}

test "a reminder that's open in one tab doesn't take the place of a letter filed in another" {
  (first, second) = (open_tab("/"), open_tab("/"))
  for tab in [first, second] { tab.click(css("b", text: "Reminder 2")) }
  second.click("Remove")
  second.click("Mark as sent")
  first.click(each("Save reminder", "Remove"))
  expect first.texts(css(".reminder small")).has("Sent 1 March, due 15 March")
}

test "two tabs with forms open can't overpay an invoice, or give two the same number" {
  (first, second) = (open_tab("/"), open_tab("/"))
  first.click("Payments")
  first.type("Amount in £", "500")
  expect record_payment(second, "500") is none
  first.click("Record payment")
  expect first.texts(refusal) == ["That’s more than the £350 that’s owed."]
  first.click("Close")
  first.click("Details")
  first.type("Invoice number", "B2")
  second.click("New invoice")
  give_details(second, "", "b2", "")
  first.click("Save details")
  expect first.texts(refusal) == ["Another invoice already has that number."]
}

test "when another tab deletes the open invoice, what she was doing doesn't reach the next" {
  set_time_limit(120s)
  first = open_tab("/")
  write(first, "For Tom.")
  first.click("New invoice")
  first.type("Draft", "For Ana.")
  second = open_tab("/")
  pending = each("typing", "reminder", "details", "deleting")
  if pending == "reminder" { first.click("Paste a reminder") }
  if pending == "details" { first.click("Details") }
  if pending == "deleting" { first.click("Delete this invoice") }
  second.click("Delete this invoice")
  second.click("Delete")
  if pending == "deleting" { first.click("Delete") }
  expect first.is_visible("The invoice that was open here has been deleted in another tab.")
  expect first.count(css("dialog")) == 0
  if pending == "typing" { expect not first.is_focused("Draft") }
  expect copied_letter(first) == "For Tom."
}
