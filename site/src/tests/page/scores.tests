// Scores, and how a letter is measured against earlier reminders.
import test_tabs { css, open_tab }
import ../../helpers { toms_letter }
import ./steps { empty_desk, paste_reminder, reminded, selected, stamp, write }

with test_tabs

test "the verdict and the chart follow the letter, measured against the last reminder" {
  tab = open_tab("/")
  verdict = css(".postmark b, .verdict h2, .verdict p")
  expect tab.texts(verdict)
    == ["37", "Backs down", "This letter is 9 points softer than reminder 2."]
  expect tab.texts(css(".stair .value")) == ["17", "46", "37"]
  expect tab.attribute(css(".stair.draft path"), "d") == "M206 91V104H280"
  write(tab, "Please pay.")
  expect tab.texts(verdict)
    == ["60", "Steps up", "This letter is 14 points firmer than reminder 2."]
  expect tab.attribute(css(".stair.draft circle"), "cy") == "70"
  expect tab.texts(css(".postmark small")) == ["Clear"]
  write(tab, "PAY ME NOW")
  expect tab.texts(css(".verdict h2")) == ["Jumps too far"]
}

test "a clear letter after a furious reminder calms down" {
  tab = reminded("2027-02-25", "PAY ME NOW. This is ridiculous.")
  write(tab, toms_letter)
  expect tab.texts(css(".reminder .score")) == ["94"] and tab.texts(stamp) == ["Ready to send"]
  expect tab.texts(css(".postmark b, .verdict h2, .verdict p"))
    == ["60", "Calms down", "This letter is 34 points softer than reminder 1."]
}

test "a letter that repeats its request, with facts and a warning, doesn't back down" {
  tab = empty_desk()
  paste_reminder(tab, "2027-02-22", "Please pay invoice 1042 by 15 March. It is overdue.")
  verdict = css(".postmark b, .verdict h2, .reminder .score")
  facts = "Invoice 1042 is still unpaid. I've attached the invoice again. The total is £850."
  write(tab, "{facts} Please pay it by 15 March. If it is not paid, I may need to add a late fee.")
  expect tab.texts(verdict) == ["60", "Holds steady", "60"]
  expect tab.texts(css(".paper .score")) == ["50", "50", "50", "60", "57"]
  write(tab, "{facts} I need you to pay it by 15 March.")
  expect tab.texts(verdict) == ["72", "Steps up", "60"]
  write(tab, "Sorry to bother you again. I need you to pay by 15 March.")
  expect tab.texts(verdict) == ["47", "Backs down", "60"]
}

test "each sentence is measured against the same kind of sentence in earlier reminders" {
  tab = open_tab("/")
  expect tab.is_visible("46 points softer than reminder 2’s request.")
  expect tab.attribute(css("#sentence-3 .trend"), "data-trend") == "backs_down"
  for _ in 0..5 { tab.press("up") }
  expect tab.is_visible("12 points firmer than reminder 2’s request.")
  expect tab.attribute(css("#sentence-3 .trend"), "data-trend") == "steps_up"
  expect tab.texts(css(".rung:has(.matched) .score")) == ["60"]
}

test "the tracks separate the kinds of sentence, and a dot selects its sentence" {
  tab = open_tab("/")
  expect tab.count(css(".strand[data-kind=hedge] .dot")) == 3
  expect tab.count(css(".strand[data-kind=consequence] .dot")) == 0
  expect tab.attribute(css(".strand[data-kind=consequence] .before"), "style") == "left: 57%;"
  expect tab.attribute(css(".strand[data-kind=hedge] .before"), "aria-label") == "Reminder 1: 23"
  expect tab.attribute("Hedge at 20", "style") == "left: 20%;"
  tab.click("Hedge at 20")
  expect tab.texts(selected) == ["No rush at all."]
}
