// What's saved in the browser, and what happens when it can't be saved or read.
import test_tabs { BrowserTab, css, open_tab, wait }
import ../../helpers { toms_letter }
import ./steps {
  balance, copied_letter, heading, open_with_saved, own_request, record_payment, selected,
  switch_to, toms_invoice, write,
}

with test_tabs

// This is what the page saved before it had a book.
const old_save = `{"reminders":[{"id":2,"sent":"2027-01-25","text":"Sorry! Please pay."},{"id":1,"sent":"2027-02-08","text":"Please pay £850 by 22 February."}],"draft":{"text":"It was due on 22 February. Please pay £580 by 15 March.","originals":[{"position":1,"wording":"Please pay £580 by 15 March.","own_words":"Kindly pay £580 by 15 March."}]},"is_example":false}`

fn tells_of_loss(tab: BrowserTab) -> Bool {
  tab.screen().contains("Your saved letters couldn’t be read.")
}

test "letters that were saved before the book open as one invoice with blank details" {
  tab = open_with_saved(old_save)
  for _ in 0..2 {
    expect tab.texts(heading) == ["Unnamed invoice"] and not tells_of_loss(tab)
    expect copied_letter(tab) == "It was due on 22 February. Please pay £580 by 15 March."
    expect tab.texts(css(".reminder small"))
      == ["Sent 25 January, no deadline", "Sent 8 February, due 22 February"]

    expect tab.texts(css(".stamp, .verdict h2")) == ["Holds steady", "Ready to send"]
    expect tab.is_visible("Kindly pay £580 by 15 March.")

    // This saves it in the new layout.
    tab.click("Firmer")
    tab.click("Undo")
    tab.reload()
  }
}

test "a first visit, and a reload after a save, tell of no loss" {
  tab = open_tab("/")
  expect not tells_of_loss(tab)
  write(tab, "Please pay.")
  tab.reload()
  expect not tells_of_loss(tab) and tab.texts(selected) == ["Please pay."]
}

test "she's told if her saved letters couldn't be read" {
  tab = open_with_saved("not a letter")
  expect tells_of_loss(tab) and tab.texts(selected) == [own_request]
}

test "however a save is damaged, the example never takes its place unexplained" {
  set_time_limit(120s)
  tab = open_tab("/")
  write(tab, "Please pay.")
  saved = tab.stored(:local, "chase") else panic("nothing was saved")
  damaged = match each("emptied", "cut short", "wrong date", "wrong type", "wrong shape") {
    "emptied" => ""
    "cut short" => saved.first_bytes(saved.size - 1)
    "wrong date" => saved.replace("2027-01-25", "2027-01-32")
    "wrong type" => saved.replace(`"Please pay."`, "12")
    else => "[{saved}]"
  }

  // She's told both while the page is open and when she comes back.
  tab.store(:local, "chase", damaged)
  wait(1s)
  expect tells_of_loss(tab)
  tab.reload()
  expect tells_of_loss(tab)

  // Starting again ends the notice, and doesn't destroy what couldn't be read.
  tab.click("Start my own")
  expect not tells_of_loss(tab) and tab.stored(:local, "chase.unread") == damaged
}

test "she can go on writing when the browser won't save" {
  tab = open_tab("/")
  tab.set_storage_full(true)
  write(tab, "Please pay.")
  tab.click("Firmer")
  expect tab.texts(selected) == ["I need you to pay."]
}

test "when the browser won't save, a payment or a new invoice doesn't lose what she has written" {
  tab = toms_invoice()
  tab.set_storage_full(true)
  write(tab, toms_letter)
  expect record_payment(tab, "400") is none
  tab.click("New invoice")
  expect tab.texts(heading) == ["Unnamed invoice"]
  switch_to(tab, "Tom")
  expect tab.texts(selected) == [toms_letter] and tab.texts(balance) == ["£450 owed of £850"]
}
