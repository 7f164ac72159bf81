// Starting a letter from the last reminder.
import test_tabs { BrowserTab, css, open_tab }
import ../../helpers { toms_letter }
import ./steps {
  copied_letter, invoice_check, paste_reminder, record_payment, reminded, selected, stamp,
  toms_invoice, unmet, write,
}

with test_tabs

const start = "Start from my last reminder"
const missed_letter = "Sorry to bother you. Could you pay £850 for invoice 1042 by 22 February?"
const signed_letter = "Hi Tom,\n\nPlease pay £850 for invoice 1042 by 15 March.\n\nBest,\nMina"
const left_out = "Reminder 1 warned of a consequence, so that part was left out. Add it again if you still mean it."

fn first_reminder(tab: BrowserTab) -> Text {
  tab.click(css("b", text: "Reminder 1"))
  text = tab.value("What you wrote")
  tab.click("Cancel")
  text
}

test "one press starts the letter from her last reminder, as one step that's saved" {
  tab = reminded("2027-02-25", signed_letter)
  tab.click(each("Write", "Tune"))
  tab.click(start)
  expect tab.value("Draft") == signed_letter
    and tab.is_focused("Draft")
    and not tab.is_visible(start)
  expect tab.texts(css(".postmark b, .verdict h2, .stamp"))
    == ["60", "Holds steady", "Ready to send"]
  expect not tab.is_visible(left_out)
  tab.click("Undo")
  expect tab.value("Draft") == "" and tab.is_visible(start) and tab.count(css(".reminder")) == 1
  tab.click("Redo")
  expect tab.value("Draft") == signed_letter
  tab.reload()
  expect copied_letter(tab) == signed_letter
}

test "the press is offered only on a blank letter about an unpaid invoice that has a reminder" {
  tab = reminded("2027-02-25", signed_letter)
  tab.type("Draft", "  \n")
  tab.click(start)
  expect tab.value("Draft") == signed_letter
  tab.type("Draft", "")
  expect tab.is_visible(start)
  match each("words", "paid", "new invoice") {
    "words" => tab.type("Draft", "Hi")
    "paid" => expect record_payment(tab, "850") is none
    else => tab.click("New invoice")
  }

  expect not tab.is_visible(start)
}

test "words that she types in another tab take the offer away" {
  first = reminded("2027-02-25", signed_letter)
  second = open_tab("/")
  expect first.is_visible(start)
  second.type("Draft", "Hi")
  expect first.value("Draft") == "Hi" and not first.is_visible(start)
}

test "the last reminder is the highest-numbered one, even if it has no score" {
  tab = reminded("2027-02-25", signed_letter)
  paste_reminder(tab, "2027-02-08", missed_letter)
  tab.click(start)
  expect tab.value("Draft") == signed_letter
  tab.click("Undo")
  paste_reminder(tab, "2027-02-25", "Any news?")
  tab.click(start)
  expect tab.value("Draft") == "Any news?"
}

test "a letter that she has just marked as sent can begin the next" {
  tab = toms_invoice()
  write(tab, signed_letter)
  tab.click("Mark as sent")
  tab.click(start)
  expect tab.value("Draft") == signed_letter and tab.count(css(".reminder")) == 1
}

test "a day that has gone by comes over as it was, and changing it leaves the reminder alone" {
  tab = reminded("2027-02-08", missed_letter)
  tab.click(start)
  expect tab.value("Draft") == missed_letter and tab.texts(stamp) == ["Not ready"]
  expect tab.is_visible("That day has already gone by.")
  tab.type("Draft", missed_letter.replace("22 February", "15 March"))
  expect tab.texts(unmet) == ["Undoes an earlier deadline"]
  expect first_reminder(tab) == missed_letter
  expect tab.texts(css(".reminder small")) == ["Sent 8 February, due 22 February"]

  // Her typing is a step of its own.
  tab.click("Undo")
  expect tab.value("Draft") == missed_letter
}

test "an amount that's no longer owed comes over as it was, and the check shows it" {
  tab = reminded("2027-02-25", signed_letter)
  expect record_payment(tab, "400") is none
  tab.click(start)
  expect tab.value("Draft") == signed_letter and tab.texts(stamp) == ["Not ready"]
  expect tab.texts(invoice_check)
    == ["Your request says £850, but £450 is owed. This is invoice 1042."]
  tab.type("Draft", signed_letter.replace("£850", "£450"))
  expect tab.texts(stamp) == ["Ready to send"]
}

test "the wording that came over is tuned as her own words" {
  set_time_limit(120s)
  tab = reminded("2027-02-08", missed_letter)
  tab.click(start)
  tab.click("Start tuning")
  tab.press("up")
  expect tab.texts(selected) == ["Please pay £850 for invoice 1042 by 22 February."]
  expect first_reminder(tab) == missed_letter
  tab.click("Gentler")
  expect tab.texts(selected) == ["Could you pay £850 for invoice 1042 by 22 February?"]
  expect tab.texts(css(".rung[aria-pressed=true] small")).has("As first written")
  expect first_reminder(tab) == missed_letter
}

test "a reminder's consequence comes over only when she chooses it again" {
  set_time_limit(120s)
  (label, ending) = each(
    ("Pausing work", ". If it isn’t paid by then, I may need to pause work."),
    ("A late fee", ", or I will add a £40 late fee."),
  )
  warned = signed_letter.replace("March.", "March{ending}")
  tab = reminded("2027-02-25", warned)
  tab.click(start)
  expect tab.value("Draft") == signed_letter and tab.is_visible(left_out)
  expect tab.count(css(".chosen")) == 0 and first_reminder(tab) == warned
  tab.click("Add: {label}")
  expect tab.texts(css(".chosen .name")) == [label]
}

test "only her request comes over from a reminder with a warning, and she's told so" {
  set_time_limit(120s)
  warned = each(
    "{toms_letter} If this goes to court, you must pay my costs as well.",
    "{toms_letter} If I add a late fee, you must pay £890.",
    "{toms_letter} If it remains unpaid I will:\n- add a late fee\n- pause work",
    "To avoid a late fee, please pay £850 for invoice 1042 by 15 March.",
    "Please pay £850 for invoice 1042 by 15 March, or I will add a late fee.",
  )
  tab = reminded("2027-02-25", warned)
  tab.click(start)
  expect tab.value("Draft") == toms_letter and tab.is_visible(left_out)
}

test "a reminder that's nothing but a warning leaves the letter blank, and she's told why" {
  tab = reminded("2027-02-25", "I will take legal action.")
  tab.click(start)
  expect tab.value("Draft") == "" and tab.is_visible(left_out)
}

test "the press is on a phone's first screen, and is next to the field for the keyboard" {
  set_time_limit(120s)
  tab = reminded("2027-02-25", signed_letter)
  tab.resize(each(320, 390), 740)
  tab.reload()
  box = tab.bounding_box(start)
  expect box.y >= 0.0 and box.y + box.height <= 740.0
  expect not tab.overflows_horizontally(css("html")) and tab.is_focused("Draft")
  tab.press("shift+tab")
  expect tab.is_focused(start)
  tab.press("enter")
  expect tab.value("Draft") == signed_letter and tab.is_focused("Draft")
}

test "the undo keys take the press back, and never replay older typing into the letter" {
  set_time_limit(120s)
  tab = reminded("2027-02-25", signed_letter)
  tab.paste("Draft", "Hello")
  for _ in 0..5 { tab.press("backspace") }
  tab.click(start)
  tab.press("ctrl+z")
  expect tab.value("Draft") == "" and tab.is_visible(start)
  tab.press("ctrl+shift+z")
  expect tab.value("Draft") == signed_letter

  // Once she types, the keys are the field's own again.
  tab.press("x")
  expect tab.value("Draft").size == signed_letter.size + 1
  for _ in 0..4 { tab.press("ctrl+z") }
  expect tab.value("Draft") == signed_letter
}
