// Picking a sentence, and moving it along its ladder.
import test_tabs { css, open_tab }
import ../../helpers { toms_letter }
import ./steps {
  copied_letter, empty_desk, give_details, own_request, selected, stamp, toms_invoice, unmet, write,
}

with test_tabs

test "the arrow keys move a sentence up its ladder and back to her own words" {
  tab = open_tab("/")
  expect tab.texts(css(".rung .score")) == ["80", "72", "60", "52", "38", "20", "14"]
  for _ in 0..4 { tab.press("up") }
  expect tab.texts(selected) == ["Please pay the £850 by 15 March."]
  expect tab.texts(css(".rung[aria-pressed=true] .score")) == ["60"]
  for _ in 0..4 {
    tab.press("up")
    expect tab.texts(css(".paper .fact")) == ["#1042", "£850", "15 March"]
  }

  expect tab.texts(css(".paper .score")) == ["16", "45", "80", "20", "91"]
  for _ in 0..8 { tab.press("down") }
  expect tab.texts(selected) == [own_request]
}

test "left and right go through the scored sentences, and stop at the ends" {
  tab = open_tab("/")
  for _ in 0..4 { tab.press("right") }
  expect tab.texts(selected) == ["Honestly, this is getting ridiculous."]
  tab.click("Gentler")
  expect tab.texts(selected) == ["To be clear, I cannot keep waiting for payment."]
  for _ in 0..7 { tab.press("left") }
  tab.click(css(".wording", text: "Sorry to chase this."))
  expect tab.texts(css(".paper .score")) == ["22", "45", "14", "20", "56"]
}

test "Enter opens the text, where arrow keys don't reword, and Escape goes back" {
  tab = open_tab("/")
  tab.press("enter")
  expect tab.is_focused("Draft")
  tab.press("up")
  tab.press("escape")
  expect tab.texts(selected) == [own_request]
  expect tab.is_focused(css(".sentence[aria-pressed=true]"))
}

test "the arrow keys work straight after a click on the Tune tab" {
  tab = open_tab("/")
  write(tab, "Please pay.")
  tab.press("up")
  expect tab.texts(selected) == ["I need you to pay."]
}

test "what she types is read, and it's still there after a reload, with her own words" {
  tab = open_tab("/")
  write(tab, "Dear Jo,\nWould you mind paying $90?")
  tab.click("Firmer")
  tab.reload()
  expect tab.texts(selected) == ["Could you please pay $90?"]
  tab.press("down")
  expect tab.texts(selected) == ["Would you mind paying $90?"]
}

test "a sentence with no safe rewording says so, and the arrow keys leave it alone" {
  tab = toms_invoice()
  text = "Perhaps you have already paid invoice 1042. {toms_letter}"
  write(tab, text)
  tab.click(css("#sentence-0"))
  expect tab.texts(css(".rung .score")) == ["45"] and not tab.is_visible("Cut it")
  expect tab.is_visible("There’s no safe rewording of this one. You can change it under Write.")
  tab.press(each("up", "down"))
  expect copied_letter(tab) == text
}

test "only a sentence with no facts can be cut, and Undo brings it back" {
  tab = open_tab("/")
  expect not tab.is_visible("Cut it") and tab.is_disabled("Undo")
  tab.press("right")
  tab.click("Cut it")
  expect tab.texts(css(".paper .score")) == ["16", "45", "14", "91"]
  tab.press("ctrl+z")
  expect tab.texts(selected) == ["No rush at all."]
  tab.click("Redo")
  expect tab.count(css(".sentence")) == 4
}

test "a double click cuts one sentence, and clears the example without a question" {
  tab = open_tab("/")
  tab.press("right")
  tab.double_click("Cut it")
  expect tab.texts(css(".paper .score")) == ["16", "45", "14", "91"]
  tab.double_click("Start my own")
  expect tab.count(css("dialog")) == 0 and tab.value("Draft") == ""
}

test "a condition is highlighted, and the letter is ready once a firmer rung drops it" {
  tab = empty_desk()
  write(tab, "Could you pay the £850 by 15 March, if that's possible?")
  expect tab.texts(css(".paper .piece[data-kind=hedge]")) == ["if that's possible"]
  expect tab.texts(stamp) == ["Not ready"]
  tab.click(css(".wording", text: "Please pay the £850 by 15 March."))
  expect tab.texts(stamp) == ["Ready to send"]
}

test "asking permission is a hedge, which a firmer rung drops along with \"let me know\"" {
  tab = empty_desk()
  write(tab, "Please pay by 12 March, and let me know if anything is unclear.")
  expect tab.texts(stamp) == ["Ready to send"]
  write(tab, "Please pay by 12 March, let me know if that's okay.")
  expect tab.texts(stamp) == ["Not ready"]
  expect tab.texts(css(".paper .piece[data-kind=hedge]")) == ["if that's okay"]
  tab.click(css(".wording", text: "Please pay by 12 March."))
  expect tab.texts(stamp) == ["Ready to send"]
}

test "another invoice's day is no deadline, and its sentence is tuned as a statement" {
  set_time_limit(120s)
  tab = toms_invoice()
  write(tab, "Please pay £850 for invoice 1042. Invoice 1043 is due on 15 March.")
  expect tab.texts(unmet) == ["No due date"] and tab.texts(stamp) == ["Not ready"]
  expect tab.count(css(".paper .piece[data-kind=deadline]")) == 0
  tab.click(css("#sentence-1"))
  expect tab.texts(css(".rung .score")) == ["56", "50", "45", "36"]
  tab.click("Firmer")
  expect tab.texts(selected) == ["To be clear, invoice 1043 is due on 15 March."]
  expect tab.texts(css(".paper .score")) == ["60", "56"]
}

test "the firmest wording of every sentence brings in no consequence, and keeps the facts" {
  tab = open_tab("/")
  for position in 1..=5 {
    tab.click(css("#sentence-{position}"))
    for _ in 0..6 { tab.press("up") }
  }

  expect tab.texts(css(".paper .score")) == ["56", "56", "80", "56", "91"]
  expect tab.texts(css(".paper .fact")) == ["#1042", "£850", "15 March"]
  expect tab.count(css(".chosen")) == 0
}

test "tuning keeps the invoice's number and what's owed, whatever the number looks like" {
  tab = empty_desk()
  number = each("inv-7", "spring")
  give_details(tab, "", number, "1200.50")
  write(tab, "Sorry to bother you about invoice {number}. Please pay by 15 March.")
  tab.click("Add what’s missing")
  for position in [0, 2] {
    tab.click(css("#sentence-{position}"))
    expect not tab.is_visible("Cut it")
    expect tab.texts(css(".wording")).all(rung => rung.contains("invoice {number}"))
    for _ in 0..3 { tab.press("up") }
  }

  expect tab.texts(selected)
    == ["To be clear, the amount outstanding on invoice {number} is £1,200.50."]
  expect tab.texts(stamp) == ["Ready to send"]
}
