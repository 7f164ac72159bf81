// The page as a whole. Its other tests are in tests/page, with a file for each subject.
import test_tabs { css, open_blank_tab, open_tab, wait }
import ./tests/page/steps { copied_letter, give_details, stamp, unmet, write }

with test_tabs

test "the example letter is scored and highlighted" {
  tab = open_tab("/")
  expect tab.texts(css(".paper .score")) == ["16", "45", "14", "20", "91"]
  expect tab.texts(css(".paper .fact")) == ["#1042", "£850", "15 March"]
  expect tab.texts(css(".paper .piece[data-kind=hedge]"))
    == ["I think", "just wondering", "maybe", "if that’s okay", "No rush"]
}

// The due dates cross the end of a month and of a year, and fall on a leap day.
test "the first letter in README.md goes as it says, on any day" {
  set_time_limit(120s)
  (days_on, due) = each(
    (0, "Monday 8 March 2027"),
    (60, "Friday 7 May 2027"),
    (305, "Friday 7 January 2028"),
    (358, "Tuesday 29 February 2028"),
  )
  tab = open_blank_tab()
  wait(24h * days_on)
  tab.visit("/")
  tab.click("New invoice")
  give_details(tab, "Ana", "17", "300")
  hint = "I was just wondering if you could maybe pay the £300 for invoice 17?"
  tab.type("Draft", "Hi Ana,\n\n{hint}\n\nMina")
  rating = css(".postmark b, .stamp")
  expect tab.texts(rating) == ["22", "Not ready"]
  expect tab.texts(unmet) == ["Only hints", "No due date"]
  tab.click("Tune the request")
  for _ in 0..3 { tab.press("up") }
  tab.click("Add it")
  expect tab.texts(rating) == ["60", "Ready to send"]
  expect copied_letter(tab)
    == "Hi Ana,\n\nPlease pay the £300 for invoice 17. Payment is due by {due}.\n\nMina"
  tab.click("Mark as sent")
  expect tab.texts(css(".reminder .score")) == ["60"]
}

test "she clears the example, writes a letter, copies it, and measures the next against it" {
  tab = open_tab("/")
  tab.click("Start my own")
  expect tab.count(css(".reminder")) == 0 and tab.is_focused("Draft")
  expect tab.is_disabled("Copy letter") and tab.texts(stamp) == ["Not ready"]
  write(tab, "Hi Jo,\n\nAny chance you could pay €1.200,50 by March 9?\n\nAl")
  expect tab.is_visible("A first reminder")
  for _ in 0..2 { tab.click("Firmer") }
  tab.click("Copy letter")
  expect tab.copied() == "Hi Jo,\n\nCould you please pay €1.200,50 by March 9?\n\nAl"
  expect tab.is_visible("Copied. Paste it into your mail.")
  tab.click("Mark as sent")
  expect tab.texts(css(".reminder small")) == ["Sent 1 March, due 9 March"]
  expect tab.value("Draft") == "" and tab.is_disabled("Mark as sent")
  write(tab, "Please pay by March 12.")
  expect tab.is_visible("This letter is 8 points firmer than reminder 1.")
  expect tab.is_visible("Reminder 1 said 9 March. This quietly gives them until 12 March.")
  write(tab, "Please pay by March 5.")
  expect tab.is_visible("Reminder 1 said 9 March. This quietly brings it forward to 5 March.")
}

test "the page fits a phone, even with a very long word in the letter" {
  tab = open_tab("/")
  tab.resize(360, 740)
  write(tab, "Please pay at {"x".repeat(120)}.")
  expect not tab.overflows_horizontally(css("html"))
}

test "the keyboard can reach every tooltip" {
  tab = open_tab("/")
  expect tab.texts(css("[data-tip]:not(button):not([tabindex='0'])")) == []
  tab.focus(css(".strand[data-kind=consequence] .before"))
  wait(1s)
  expect tab.texts(css("[role=tooltip]")) == ["Reminder 2: 57"]
}

test "a random session doesn't break the page" {
  set_time_limit(120s)
  tab = open_tab("/")
  tab.run_random_steps(80)
}
