// The list of invoices, its order and its layout.
import json
import test_tabs { BrowserTab, css, open_tab, wait }
import ../../chase { Chase }
import ../../example { example_invoice }
import ../../helpers { first_of_march, pick }
import ../../ledger/account { Details }
import ../../ledger/book { Book }
import ../../ledger/money { Amount }
import ./steps {
  give_details, heading, listed, open_with_saved, paste_reminder, record_payment, switch_to,
  toms_invoice, write,
}

with test_tabs

const name_parts: List<Text> = ["W", "0", "HF-", "2027/", "Cover ", "é", "請求"]

fn open_with_invoices(count: Int) -> BrowserTab {
  example = example_invoice(first_of_march)
  var book = Book(example)
  for number in 1..count {
    id = book.add()
    book.set_chase(id, example.chase)
    client = "Featherstonehaugh Publishing {number}"
    book.set_details(id, Details { client, number: "INV-2027-{number}", total: 999_999_999.99 })
  }

  open_with_saved(json.encode(book))
}

// Text that's cut short is still read by `texts`, so only the layout can show that it's hidden.
fn hides_part_of_list(tab: BrowserTab, width: Int) -> Bool {
  tab.overflows_horizontally(css(".invoice-list, .invoice-list :is(div, table, td, td *)"))
    or tab.bounding_boxes(css(".invoice-list td"))
      .any(cell => cell.x < 0.0 or cell.x + cell.width > F64(width))
}

test "the list has those to chase now, then those that are waiting, and then those that are paid" {
  set_time_limit(120s)
  tab = open_tab("/")
  deadlines: List<(Text, Text)> = [
    ("A", "1 February"),
    ("B", "15 March"),
    ("C", ""),
    ("D", "22 February"),
    ("E", "1 March"),
    ("F", "5 January"),
  ]
  for at, (client, deadline) in deadlines {
    tab.click("New invoice")
    give_details(tab, client, "{at + 1}", "{at + 1}00")
    if deadline != "" {
      paste_reminder(tab, "2027-01-04", "Please pay by {deadline}.")
    }

    if client is "A" | "B" { expect record_payment(tab, "100") is none }
  }

  expect listed(tab) == [
    "F | 6 | £600 | Chase now",
    "D | 4 | £400 | Chase now",
    "C | 3 | £300 | Chase now",
    "E | 5 | £500 | Waiting until 1 March",
    "B | 2 | £100 | Waiting until 15 March",
    "A | 1 | £0 | Paid",
  ]
  expect tab.is_visible("3 to chase now")
  switch_to(tab, "D")
  write(tab, "Please pay by 8 March.")
  tab.click("Mark as sent")
  expect listed(tab).map(row => row.first_chars(1)).join("") == "FCEDBA"
  wait(24h)
  expect listed(tab)[1] == "E | 5 | £500 | Chase now"
}

test "thirty invoices leave the letter on a phone's first screen, and each can be reached" {
  set_time_limit(120s)
  tab = open_with_invoices(30)
  tab.resize(360, 740)
  expect tab.bounding_box(css("#sentence-1")).y < 600
  expect not tab.overflows_horizontally(css("html"))
  tab.click("Invoices")
  expect not tab.overflows_horizontally(css(".invoice-list"))
  tab.scroll_by(css(".invoice-list table"), 0, 5000)
  tab.click("Featherstonehaugh Publishing 28")
  expect tab.texts(heading) == ["Featherstonehaugh Publishing 28, invoice INV-2027-28"]
}

test "the list shows each whole deadline, number and amount, from a phone's width upward" {
  set_time_limit(120s)
  tab = toms_invoice()
  paste_reminder(tab, "2027-02-22", "Please pay by 15 March.")
  tab.click("New invoice")
  give_details(tab, "Ana", "HF-COVER-2027-000142", "12,500.50", currency: "€")
  paste_reminder(tab, "2027-02-22", "Please pay by 28 September 2028.")
  expect listed(tab) == [
    "Tom | 1042 | £850 | Waiting until 15 March",
    "Ana | HF-COVER-2027-000142 | €12,500.50 | Waiting until 28 September 2028",
  ]
  tab.click("Invoices")
  for width in [360, 768, 1280, 1920] {
    tab.resize(width, 800)
    expect (width, hides_part_of_list(tab, width)) == (width, false)
  }
}

test "whatever its rows hold, the list hides none of it at any width" (
  rows: [(Amount, u8, u8, u16); 3],
  extra_width: u16,
) {
  set_time_limit(120s)
  var book = Book(example_invoice(first_of_march))
  book.set_details(1, Details { number: "W".repeat(80), total: 999_999_999.99 })
  for at, (total, part, length, days) in rows {
    id = book.add()
    name = pick(name_parts, part).repeat(length % 60)
    book.set_details(id, Details { client: name, number: "{name}{at}", total })
    due = first_of_march.plus_days(days % 1000) else panic("that's in the calendar")
    var chase = Chase {}
    chase.put_reminder(none, first_of_march, "Please pay by {due}.")
    book.set_chase(id, chase)
  }

  tab = open_with_saved(json.encode(book))
  tab.click("Invoices")
  for width in [320, 768, 769, 1920, 320 + Int(extra_width % 1000)] {
    tab.resize(width, 3000)
    expect tab.count(css(".invoice-list .row-link")) == 4
    expect (width, hides_part_of_list(tab, width)) == (width, false)
  }
}
