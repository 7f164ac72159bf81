// The second check, that the letter has one definite due date.
import test_tabs { css, open_tab, wait }
import ../../helpers { toms_letter, toms_request }
import ./steps {
  copied_letter, due_check, empty_desk, give_details, reminded, stamp, toms_invoice, write,
}

with test_tabs

test "the due date that's suggested is the deadline that's still running" {
  tab = reminded("2027-02-25", toms_letter)
  write(tab, toms_request)
  expect tab.value("Due date") == "2027-03-15"
  tab.click("Add it")
  expect copied_letter(tab)
    == "Please pay £850 for invoice 1042. Payment is due by Monday 15 March 2027."
  expect tab.texts(stamp) == ["Ready to send"]
}

test "a letter that's left open stops being ready when its due date goes by" {
  tab = open_tab("/")
  give_details(tab, "Tom", "", "")
  write(tab, "It was due on 22 February. Please pay by 1 March.")
  expect tab.texts(stamp) == ["Ready to send"]
  wait(16h)
  expect tab.texts(stamp) == ["Not ready"] and tab.is_visible("That day has already gone by.")
  tab.click("Rewrite the date")
  expect tab.is_focused("Draft")
}

test "the check says why a day is unclear, but a period with a latest day is clear" {
  set_time_limit(120s)
  tab = toms_invoice()
  two_days = "That could mean two days. Name one, and spell out its month."
  for (ending, rating, detail) in [
    ("by Friday.", "Not ready", "It depends on when they read it. Name the day and the month."),
    ("by 03/04/2027.", "Not ready", two_days),
    ("by 15 March or Friday.", "Not ready", two_days),
    ("by 15 March, and Friday at the latest.", "Not ready", two_days),
    ("within 14 days (15 March at the latest).", "Ready to send", "Monday 15 March 2027."),
  ] {
    write(tab, "Please pay £850 for invoice 1042 {ending}")
    expect (ending, tab.texts(stamp), tab.texts(due_check)) == (ending, [rating], [detail])
  }
}

test "a letter with two due dates isn't ready, and goes by the later if it's sent anyway" {
  tab = empty_desk()
  write(tab, "Please pay by 15 March. If it isn't paid by 29 March, I will add a late fee.")
  expect tab.texts(stamp) == ["Not ready"]
  expect tab.is_visible(
    "It wants payment by both Monday 15 March 2027 and Monday 29 March 2027. Keep to one."
  )
  tab.click("Mark as sent")
  expect tab.texts(css(".reminder small")) == ["Sent 1 March, due 29 March"]
}

test "a loose date in her reason isn't a second due date, before or after it's sent" {
  tab = empty_desk()
  write(tab, "Please pay by 15 March, or by the end of the month.")
  expect tab.texts(stamp) == ["Not ready"]
  write(tab, "Please pay by 15 March, as I need to close my books by the end of the month.")
  expect tab.texts(stamp) == ["Ready to send"] and tab.is_visible("Monday 15 March 2027.")
  tab.click("Mark as sent")
  expect tab.texts(css(".reminder small")) == ["Sent 1 March, due 15 March"]
}

test "another invoice's day is a second due date only if the request gives no number" {
  tab = toms_invoice()
  other = "Invoice 1043 for £300 is due on 29 March."
  write(tab, "{toms_letter} {other}")
  expect tab.texts(stamp) == ["Ready to send"] and tab.texts(due_check) == ["Monday 15 March 2027."]
  write(tab, "Please pay £850 by 15 March. {other} This is about invoice 1042.")
  expect tab.texts(stamp) == ["Not ready"] and tab.is_visible("Matches the invoice")
  expect tab.texts(due_check)
    == ["It wants payment by both Monday 15 March 2027 and Monday 29 March 2027. Keep to one."]
}

test "where the year that was assumed leaves no due date, the check shows it" {
  tab = empty_desk()
  gone = "That day has already gone by."
  (text, flaw, taken) = each(
    ("Please pay invoice 12 (due 1 August).", gone, "1 August 2026"),
    ("Please pay by 31 May.", gone, "31 May 2026"),
    ("Please pay by Monday 31 May.", "The weekday doesn’t match the date.", "31 May 2026"),
    ("Please pay by 29 February.", "There’s no such day in the calendar.", "2027"),
    ("Please pay by 31 May. Due date: 1 February", gone, "31 May 2026 and 1 February 2027"),
  )
  write(tab, text)
  expect tab.texts(stamp) == ["Not ready"]
  expect tab.texts(due_check)
    == [flaw, "With no year given, the page took {taken}. You can write the year."]
}

test "the check says nothing of the year if she wrote it, or it isn't what's wrong" {
  tab = empty_desk()
  (text, detail) = each(
    ("Please pay by 31 May 2026.", "That day has already gone by."),
    ("Please pay by 31 May 2027.", "Monday 31 May 2027."),
    ("Please pay by Tuesday 15 March.", "The weekday doesn’t match the date."),
    ("Pay it (due 1 August) by 15 March, ideally.", "It’s hedged, so it reads as a suggestion."),
  )
  write(tab, text)
  expect tab.texts(due_check) == [detail]
}

test "a far-off second date holds the letter back, and the check shows the year that it took" {
  tab = empty_desk()
  write(tab, "Please pay £400 by 15 March and £450 by 30 June.")
  expect tab.texts(stamp) == ["Not ready"]
  expect tab.texts(due_check)
    == ["With no year given, the page took 30 June 2026. You can write the year."]
  write(tab, "Please pay the £850, which was due by 30 June, by 15 March.")
  expect tab.texts(stamp) == ["Ready to send"]
  expect tab.texts(due_check) == ["Monday 15 March 2027."]
}
