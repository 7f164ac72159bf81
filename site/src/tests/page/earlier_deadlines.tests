// The third check, that no earlier deadline is quietly undone.
import test_tabs { css }
import ../../helpers { toms_letter }
import ./steps {
  copied_letter, empty_desk, paste_reminder, reminded, selected, stamp, unmet, write,
}

with test_tabs

test "\"Say so openly\" replaces a later deadline, and extends an earlier one" {
  (earlier, added) = each(
    ("29 March", "This replaces my earlier deadline of Monday 29 March 2027."),
    ("8 March", "This extends my earlier deadline of Monday 8 March 2027."),
  )
  tab = reminded("2027-02-25", toms_letter.replace("15 March", earlier))
  write(tab, toms_letter)
  tab.click("Say so openly")
  expect copied_letter(tab) == "{toms_letter} {added}" and tab.texts(stamp) == ["Ready to send"]
}

test "a deadline that's openly replaced isn't a second due date, before or after it's sent" {
  tab = empty_desk()
  replaced = each("8 March", "29 March")
  paste_reminder(tab, "2027-02-22", "Please pay by {replaced}.")
  write(tab, "Please pay by 15 March.")
  expect tab.texts(unmet) == ["Undoes an earlier deadline"]
  tab.click("Say so openly")
  expect tab.texts(stamp) == ["Ready to send"] and tab.is_visible("Monday 15 March 2027.")
  tab.click("Mark as sent")
  expect tab.texts(css(".reminder small"))
    == ["Sent 22 February, due {replaced}", "Sent 1 March, due 15 March"]
}

test "\"no rush\" after a deadline can't be said openly, but it can be cut" {
  tab = reminded("2027-02-25", toms_letter)
  write(tab, "{toms_letter} No rush at all.")
  expect tab.texts(unmet) == ["The due date isn’t definite", "Undoes an earlier deadline"]
  expect not tab.is_visible("Say so openly")
  tab.click("Tune that sentence")
  expect tab.texts(selected) == ["No rush at all."]
  tab.click("Cut it")
  expect copied_letter(tab) == toms_letter and tab.texts(stamp) == ["Ready to send"]
}

test "the end of a named month is listed as its last day, and compared, but isn't definite" {
  tab = empty_desk()
  paste_reminder(tab, "2027-02-08", "Please pay by the end of February.")
  expect tab.texts(css(".reminder small")) == ["Sent 8 February, due 28 February"]
  write(tab, "Please pay by 15 March.")
  expect tab.texts(unmet) == ["Undoes an earlier deadline"]
  expect tab.texts(css(".undoes")) == ["undoes 28 February"]
  write(tab, "It was due by the end of February. Please pay by the end of March.")
  expect tab.texts(unmet) == ["The due date isn’t definite"]
  expect tab.is_visible("The end of a month can be read loosely. Name the day.")
}
