// A consequence goes into the letter only when she chooses it.
import test_tabs { css, in_row, open_tab }
import ./steps { copied_letter, empty_desk, selected, write }

with test_tabs

// Each consequence's label, and words that only its own sentence has.
const warnings: List<(Text, Text)> = [
  ("Pausing work", "pause work"),
  ("Withholding usage rights", "usage rights"),
  ("A late fee", "late fee"),
  ("A collection agency", "collection agency"),
  ("Legal action", "legal action"),
]

const tools: List<Text> = ["Firmer", "Say so openly", "Gentler", "Add: A late fee", "Cut it"]

test "a consequence goes in once she chooses it, and can be tuned and cut" {
  tab = open_tab("/")
  expect tab.texts(css(".choice small")) == ["Reminder 2 warned of this. This letter drops it."]
  tab.click("Add: A late fee")
  tab.press("up")
  expect tab.texts(selected) == ["If payment does not arrive, I will add a late fee."]
  expect tab.texts(css(".chosen .name")) == ["A late fee"] and not tab.is_visible("Add: A late fee")
  tab.click("Cut it")
  expect tab.count(css(".chosen")) == 0
}

test "each Add button puts in the consequence that it's beside, and no other" {
  tab = open_tab("/")
  for (label, words) in warnings {
    tab.click(in_row(label, "Add: {label}"))
    text = copied_letter(tab)
    expect warnings.filter(warning => text.contains(warning.1)) == [(label, words)]
    expect tab.texts(css(".chosen .name")) == [label]
    tab.click("Undo")
  }
}

test "a consequence goes after a date that runs over two lines" {
  tab = empty_desk()
  write(tab, "Please pay the £850 by 15\nMarch.\nMina")
  tab.click("Add: A late fee")
  warning = "If payment does not arrive, I will need to add a late fee."
  expect tab.texts(selected) == [warning]
  tab.click("Copy letter")
  expect tab.copied() == "Please pay the £850 by 15\nMarch. {warning}\nMina"
}

test "she's told when there's no safe place for a sentence" {
  tab = empty_desk()
  write(tab, "Please pay invoice #")
  tab.click("Add: A late fee")
  expect tab.is_visible("Adding that would change how the rest reads. You can type it under Write.")
  tab.click("Write")
  expect tab.value("Draft") == "Please pay invoice #"
}

// This looks at the letter as plain text, so it doesn't rely on the page's own reader.
test "through every kind of edit, her figures stay, no threat slips in, and that letter is filed" {
  set_time_limit(120s)
  tab = open_tab("/")
  asking = "Sorry about invoice\nABC. It is 850\nEUR. Any chance you could pay by 15 March?"
  write(tab, " Hi Zoë,\n\nSorry! No rush! This is ridiculous.\n\n{asking}\nMina\n")
  var effective = Set<Text>(), text = copied_letter(tab)
  for position in [8, 4, 3, 2, 1] {
    for tool in tools {
      tab.click(css("#sentence-{position}"))
      if not tab.is_visible(tool) or tab.is_disabled(tool) { continue }
      tab.click(tool)
      before = replace(edit text, copied_letter(tab))
      if text != before { _ = effective.add(tool) }
      expect ["invoice\nABC", "850\nEUR", "by 15 March"].all(fact => text.contains(fact))
      for (label, words) in warnings {
        expect text.contains(words) == (before.contains(words) or tool == "Add: {label}")
      }
    }
  }

  expect effective.size == tools.size
  tab.click("Mark as sent")
  tab.reload()
  tab.click(css("b", text: "Reminder 3"))
  expect tab.value("What you wrote") == text and tab.value("Sent on") == "2027-03-01"
}
