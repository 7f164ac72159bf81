// The five checks together, and the stamp that sums them up.
import test_tabs { css, open_tab, wait }
import ./steps { give_details, selected, stamp, unmet, write }

with test_tabs

test "the example is ready only once each of its four faults is mended" {
  tab = open_tab("/")
  expect tab.texts(unmet) == [
    "Only hints",
    "The due date isn’t definite",
    "Undoes an earlier deadline",
    "Loses its temper",
  ]
  expect tab.is_visible(
    "Reminder 2 said 22 February. This says 15 March, as if they hadn’t missed it."
  )
  expect tab.texts(css("#sentence-3 .undoes")) == ["undoes 22 February"]
  tab.click("Tune the request")
  for _ in 0..4 { tab.press("up") }
  tab.click("Say so openly")
  expect tab.texts(selected)
    == ["This extends the deadline of Monday 22 February 2027, which has passed."]
  expect tab.is_visible("Reminder 2 said 22 February. This tells them that there’s no hurry.")
  tab.click("Tune the hedge")
  tab.click("Cut it")
  expect tab.texts(unmet) == ["Loses its temper"] and tab.texts(stamp) == ["Not ready"]
  tab.click("Tune the outburst")
  tab.press("down")
  expect tab.texts(stamp) == ["Ready to send"] and tab.is_visible("Monday 15 March 2027.")
  expect tab.is_visible("Reminder 2 said 22 February.")

  // Softening the request into a hint takes the rating away again.
  tab.click(css("#sentence-3"))
  for _ in 0..2 { tab.press("down") }
  expect tab.texts(unmet) == ["Only hints", "The due date isn’t definite"]
  expect tab.texts(stamp) == ["Not ready"]
  tab.click("Copy letter")
  expect tab.is_visible("Copied, though it isn’t ready yet.")
}

test "a missing request and due date are added above the signature" {
  tab = open_tab("/")
  give_details(tab, "Tom", "", "")
  write(tab, "Hi Tom,\nIt was due on 22 February, and it is unpaid.\nMina")
  tab.click("Add a request")
  expect tab.texts(unmet) == ["No due date"] and tab.value("Due date") == "2027-03-08"
  tab.type("Due date", "2027-03-10")
  tab.click("Add it")
  expect tab.texts(stamp) == ["Ready to send"]
  tab.click("Write")
  expect tab.value("Draft")
    .ends_with("Please pay the invoice. Payment is due by Wednesday 10 March 2027.\nMina")
}

// Each row has a sound sentence, a faulty one to put in its place, and the check that it fails.
const faults: List<(Text, Text, Text)> = [
  ("Please pay.", "Any chance you could pay?", "Only hints"),
  ("It is due by 15 March.", "It is due by Friday.", "The due date isn’t definite"),
  ("It was due on 22 February.", "It is overdue.", "Undoes an earlier deadline"),
  ("Thank you.", "This is ridiculous.", "Loses its temper"),
  ("Invoice 1042 is for £850.", "Invoice 1042 is for £580.", "Doesn’t match the invoice"),
]

test "the stamp, the checklist and Copy agree, whichever of the five faults a letter has" {
  set_time_limit(300s)
  tab = open_tab("/")
  first = each(0, 8, 16, 24)
  for mix in first..first + 8 {
    var text = "", titles = List<Text>()
    for bit, (sound, faulty, title) in faults {
      has_fault = ((mix >> bit) & 1) == 1
      text.add("{if has_fault { faulty } else { sound }}\n")
      if has_fault { titles.push(title) }
    }

    write(tab, text)
    is_ready = titles.is_empty()
    expect tab.texts(unmet) == titles and tab.count(css(".check")) == 5
    expect tab.texts(stamp) == [if is_ready { "Ready to send" } else { "Not ready" }]
    expect tab.is_visible(css(".stamp.ready")) == is_ready
    tab.click("Copy letter")
    expect tab.copied() == text
    expect tab.is_visible("Copied. Paste it into your mail.") == is_ready
    wait(30s)  // The notice goes away.
  }
}
