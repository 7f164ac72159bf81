// In these tests, today is Monday 1 March 2027.
import json
import test_tabs { BrowserTab, css, in_row, open_blank_tab, open_tab, wait }
import ./chase { Chase }
import ./helpers { first_of_march, pick }
import ./ledger/account { Details }
import ./ledger/money { Amount }

with test_tabs

test "the example letter is scored and highlighted" {
  tab = open_tab("/")
  expect tab.texts(css(".paper .score")) == ["16", "45", "14", "20", "91"]
  expect tab.texts(css(".paper .fact")) == ["#1042", "£850", "15 March"]
  expect tab.texts(css(".paper .piece[data-kind=hedge]"))
    == ["I think", "just wondering", "maybe", "if that’s okay", "No rush"]
}

const selected = css(".sentence[aria-pressed=true] .words")

const own_request =
  "I was just wondering if you could maybe pay the £850 by 15 March, if that’s okay?"

test "the arrow keys move a sentence up its ladder and back to her own words" {
  tab = open_tab("/")
  expect tab.texts(css(".rung .score")) == ["80", "72", "60", "52", "38", "20", "14"]
  for _ in 0..4 { tab.press("up") }
  expect tab.texts(selected) == ["Please pay the £850 by 15 March."]
  expect tab.texts(css(".rung[aria-pressed=true] .score")) == ["60"]
  for _ in 0..4 {
    tab.press("up")
    expect tab.texts(css(".paper .fact")) == ["#1042", "£850", "15 March"]
  }

  expect tab.texts(css(".paper .score")) == ["16", "45", "80", "20", "91"]
  for _ in 0..8 { tab.press("down") }
  expect tab.texts(selected) == [own_request]
}

test "left and right go through the scored sentences, and stop at the ends" {
  tab = open_tab("/")
  for _ in 0..4 { tab.press("right") }
  expect tab.texts(selected) == ["Honestly, this is getting ridiculous."]
  tab.click("Gentler")
  expect tab.texts(selected) == ["To be clear, I cannot keep waiting for payment."]
  for _ in 0..7 { tab.press("left") }
  tab.click(css(".wording", text: "Sorry to chase this."))
  expect tab.texts(css(".paper .score")) == ["22", "45", "14", "20", "56"]
}

test "only a sentence with no facts can be cut, and Undo brings it back" {
  tab = open_tab("/")
  expect not tab.is_visible("Cut it") and tab.is_disabled("Undo")
  tab.press("right")
  tab.click("Cut it")
  expect tab.texts(css(".paper .score")) == ["16", "45", "14", "91"]
  tab.press("ctrl+z")
  expect tab.texts(selected) == ["No rush at all."]
  tab.click("Redo")
  expect tab.count(css(".sentence")) == 4
}

fn write(tab: BrowserTab, text: Str) {
  tab.click("Write")
  tab.type("Draft", text)
  tab.click("Tune")
}

test "what she types is read, and it's still there after a reload, with her own words" {
  tab = open_tab("/")
  write(tab, "Dear Jo,\nWould you mind paying $90?")
  tab.click("Firmer")
  tab.reload()
  expect tab.texts(selected) == ["Could you please pay $90?"]
  tab.press("down")
  expect tab.texts(selected) == ["Would you mind paying $90?"]
}

test "Enter opens the text, where arrow keys don't reword, and Escape goes back" {
  tab = open_tab("/")
  tab.press("enter")
  expect tab.is_focused("Draft")
  tab.press("up")
  tab.press("escape")
  expect tab.texts(selected) == [own_request]
  expect tab.is_focused(css(".sentence[aria-pressed=true]"))
}

test "a spell of typing is one step for Undo, even if it empties the letter" {
  tab = open_tab("/")
  tab.press("up")
  tab.click("Write")
  expect tab.is_visible("Start tuning")
  for text in ["Pay", "Pay up", ""] { tab.type("Draft", text) }
  expect not tab.is_visible("Firmer") and not tab.is_visible("Start tuning")
  tab.click("Undo")
  expect tab.value("Draft").contains("is there any chance you could pay the £850")
}

test "two tabs share the letter, and Undo in one can't erase the other's work" {
  (first, second) = (open_tab("/"), open_tab("/"))
  first.click("Firmer")
  second.click("Firmer")
  expect first.texts(selected) == ["It would be great if you could pay the £850 by 15 March."]
  expect first.is_disabled("Undo")
}

test "she can go on writing when the browser won't save" {
  tab = open_tab("/")
  tab.set_storage_full(true)
  write(tab, "Please pay.")
  tab.click("Firmer")
  expect tab.texts(selected) == ["I need you to pay."]
}

fn paste_reminder(tab: BrowserTab, sent: Str, text: Str) {
  tab.click("Paste a reminder")
  tab.type("What you wrote", text)
  tab.type("Sent on", sent)
  tab.click("Save reminder")
}

test "a pasted reminder takes its place by date, and its deadline is read from that day" {
  tab = open_tab("/")
  paste_reminder(tab, "2027-02-01", "Please pay by Friday.")
  expect tab.texts(css(".reminder .score")) == ["17", "60", "46"]
  expect tab.texts(css(".reminder small")) == [
    "Sent 25 January, no deadline",
    "Sent 1 February, due 5 February",
    "Sent 8 February, due 22 February",
    "Quietly undid reminder 2’s deadline",
  ]
}

test "a reminder needs its text, and a day that isn't in the future" {
  tab = open_tab("/")
  tab.click("Paste a reminder")
  tab.click("Save reminder")
  expect tab.is_visible("Paste the reminder’s text first.")
  tab.type("What you wrote", "Please pay.")
  for sent in ["", "2027-03-02"] {
    tab.type("Sent on", sent)
    tab.click("Save reminder")
    expect tab.is_visible("Give the day you sent it, which can’t be after today.")
  }

  tab.click("Cancel")
  expect tab.count(css(".reminder")) == 2
}

test "a reminder can be corrected, removed and brought back" {
  tab = open_tab("/")
  tab.click(css("b", text: "Reminder 1"))
  tab.type("What you wrote", "You must pay.")
  tab.click("Save reminder")
  tab.click(css("b", text: "Reminder 2"))
  tab.click("Remove")
  expect tab.texts(css(".reminder .score")) == ["80"]
  tab.click("Undo")
  expect tab.texts(css(".reminder .score")) == ["80", "46"]
}

test "the verdict and the chart follow the letter, measured against the last reminder" {
  tab = open_tab("/")
  verdict = css(".postmark b, .verdict h2, .verdict p")
  expect tab.texts(verdict)
    == ["37", "Backs down", "This letter is 9 points softer than reminder 2."]
  expect tab.texts(css(".stair .value")) == ["17", "46", "37"]
  expect tab.attribute(css(".stair.draft path"), "d") == "M206 91V104H280"
  write(tab, "Please pay.")
  expect tab.texts(verdict)
    == ["60", "Steps up", "This letter is 14 points firmer than reminder 2."]
  expect tab.attribute(css(".stair.draft circle"), "cy") == "70"
  expect tab.texts(css(".postmark small")) == ["Clear"]
  write(tab, "PAY ME NOW")
  expect tab.texts(css(".verdict h2")) == ["Jumps too far"]
}

test "each sentence is measured against the same kind of sentence in earlier reminders" {
  tab = open_tab("/")
  expect tab.is_visible("46 points softer than reminder 2’s request.")
  expect tab.attribute(css("#sentence-3 .trend"), "data-trend") == "backs_down"
  for _ in 0..5 { tab.press("up") }
  expect tab.is_visible("12 points firmer than reminder 2’s request.")
  expect tab.attribute(css("#sentence-3 .trend"), "data-trend") == "steps_up"
  expect tab.texts(css(".rung:has(.matched) .score")) == ["60"]
}

test "the tracks separate the kinds of sentence, and a dot selects its sentence" {
  tab = open_tab("/")
  expect tab.count(css(".strand[data-kind=hedge] .dot")) == 3
  expect tab.count(css(".strand[data-kind=consequence] .dot")) == 0
  expect tab.attribute(css(".strand[data-kind=consequence] .before"), "style") == "left: 57%;"
  expect tab.attribute(css(".strand[data-kind=hedge] .before"), "aria-label") == "Reminder 1: 23"
  expect tab.attribute("Hedge at 20", "style") == "left: 20%;"
  tab.click("Hedge at 20")
  expect tab.texts(selected) == ["No rush at all."]
}

const unmet = css(".check:not(.met) h3")

test "the example is ready only once each of its four faults is mended" {
  tab = open_tab("/")
  expect tab.texts(unmet) == [
    "Only hints",
    "The due date isn’t definite",
    "Undoes an earlier deadline",
    "Loses its temper",
  ]
  expect tab.is_visible(
    "Reminder 2 said 22 February. This says 15 March, as if they hadn’t missed it."
  )
  expect tab.texts(css("#sentence-3 .undoes")) == ["undoes 22 February"]
  tab.click("Tune the request")
  for _ in 0..4 { tab.press("up") }
  tab.click("Say so openly")
  expect tab.texts(selected)
    == ["This extends the deadline of Monday 22 February 2027, which has passed."]
  expect tab.is_visible("Reminder 2 said 22 February. This tells them that there’s no hurry.")
  tab.click("Tune the hedge")
  tab.click("Cut it")
  expect tab.texts(unmet) == ["Loses its temper"] and tab.texts(css(".stamp")) == ["Not ready"]
  tab.click("Tune the outburst")
  tab.press("down")
  expect tab.texts(css(".stamp")) == ["Ready to send"] and tab.is_visible("Monday 15 March 2027.")
  expect tab.is_visible("Reminder 2 said 22 February.")

  // Softening the request into a hint takes the rating away again.
  tab.click(css("#sentence-3"))
  for _ in 0..2 { tab.press("down") }
  expect tab.texts(unmet) == ["Only hints", "The due date isn’t definite"]
  expect tab.texts(css(".stamp")) == ["Not ready"]
  tab.click("Copy letter")
  expect tab.is_visible("Copied, though it isn’t ready yet.")
}

test "a missing request and due date are added above the signature" {
  tab = open_tab("/")
  give_details(tab, "Tom", "", "")
  write(tab, "Hi Tom,\nIt was due on 22 February, and it is unpaid.\nMina")
  tab.click("Add a request")
  expect tab.texts(unmet) == ["No due date"] and tab.value("Due date") == "2027-03-08"
  tab.type("Due date", "2027-03-10")
  tab.click("Add it")
  expect tab.texts(css(".stamp")) == ["Ready to send"]
  tab.click("Write")
  expect tab.value("Draft")
    .ends_with("Please pay the invoice. Payment is due by Wednesday 10 March 2027.\nMina")
}

test "a letter that's left open stops being ready when its due date goes by" {
  tab = open_tab("/")
  give_details(tab, "Tom", "", "")
  write(tab, "It was due on 22 February. Please pay by 1 March.")
  expect tab.texts(css(".stamp")) == ["Ready to send"]
  wait(16h)
  expect tab.texts(css(".stamp")) == ["Not ready"]
    and tab.is_visible("That day has already gone by.")
  tab.click("Rewrite the date")
  expect tab.is_focused("Draft")
}

test "the firmest wording of every sentence brings in no consequence, and keeps the facts" {
  tab = open_tab("/")
  for position in 1..=5 {
    tab.click(css("#sentence-{position}"))
    for _ in 0..6 { tab.press("up") }
  }

  expect tab.texts(css(".paper .score")) == ["56", "56", "80", "56", "91"]
  expect tab.texts(css(".paper .fact")) == ["#1042", "£850", "15 March"]
  expect tab.count(css(".chosen")) == 0
}

test "a consequence goes in once she chooses it, and can be tuned and cut" {
  tab = open_tab("/")
  expect tab.texts(css(".choice small")) == ["Reminder 2 warned of this. This letter drops it."]
  tab.click("Add: A late fee")
  tab.press("up")
  expect tab.texts(selected) == ["If payment does not arrive, I will add a late fee."]
  expect tab.texts(css(".chosen .name")) == ["A late fee"] and not tab.is_visible("Add: A late fee")
  tab.click("Cut it")
  expect tab.count(css(".chosen")) == 0
}

test "she clears the example, writes a letter, copies it, and measures the next against it" {
  tab = open_tab("/")
  tab.click("Start my own")
  expect tab.count(css(".reminder")) == 0 and tab.is_focused("Draft")
  expect tab.is_disabled("Copy letter") and tab.texts(css(".stamp")) == ["Not ready"]
  write(tab, "Hi Jo,\n\nAny chance you could pay €1.200,50 by March 9?\n\nAl")
  expect tab.is_visible("A first reminder")
  for _ in 0..2 { tab.click("Firmer") }
  tab.click("Copy letter")
  expect tab.copied() == "Hi Jo,\n\nCould you please pay €1.200,50 by March 9?\n\nAl"
  expect tab.is_visible("Copied. Paste it into your mail.")
  tab.click("Mark as sent")
  expect tab.texts(css(".reminder small")) == ["Sent 1 March, due 9 March"]
  expect tab.value("Draft") == "" and tab.is_disabled("Mark as sent")
  write(tab, "Please pay by March 12.")
  expect tab.is_visible("This letter is 8 points firmer than reminder 1.")
  expect tab.is_visible("Reminder 1 said 9 March. This quietly gives them until 12 March.")
  write(tab, "Please pay by March 5.")
  expect tab.is_visible("Reminder 1 said 9 March. This quietly brings it forward to 5 March.")
}

test "her own words are deleted only after she confirms it" {
  tab = open_tab("/")
  write(tab, "Please pay.")
  tab.click("Delete this invoice")
  tab.click("Cancel")
  expect tab.texts(selected) == ["Please pay."]
  tab.click("Delete this invoice")
  tab.click("Delete")
  expect tab.value("Draft") == ""
}

test "a random session doesn't break the page" {
  set_time_limit(120s)
  tab = open_tab("/")
  tab.run_random_steps(80)
}

test "the page fits a phone, even with a very long word in the letter" {
  tab = open_tab("/")
  tab.resize(360, 740)
  write(tab, "Please pay at {"x".repeat(120)}.")
  expect not tab.overflows_horizontally(css("html"))
}

test "the arrow keys work straight after a click on the Tune tab" {
  tab = open_tab("/")
  write(tab, "Please pay.")
  tab.press("up")
  expect tab.texts(selected) == ["I need you to pay."]
}

test "a double click cuts one sentence, and clears the example without a question" {
  tab = open_tab("/")
  tab.press("right")
  tab.double_click("Cut it")
  expect tab.texts(css(".paper .score")) == ["16", "45", "14", "91"]
  tab.double_click("Start my own")
  expect tab.count(css("dialog")) == 0 and tab.value("Draft") == ""
}

fn empty_desk() -> BrowserTab {
  tab = open_tab("/")
  tab.click("Start my own")
  tab
}

test "a condition is highlighted, and the letter is ready once a firmer rung drops it" {
  tab = empty_desk()
  write(tab, "Could you pay the £850 by 15 March, if that's possible?")
  expect tab.texts(css(".paper .piece[data-kind=hedge]")) == ["if that's possible"]
  expect tab.texts(css(".stamp")) == ["Not ready"]
  tab.click(css(".wording", text: "Please pay the £850 by 15 March."))
  expect tab.texts(css(".stamp")) == ["Ready to send"]
}

test "a letter that repeats its request, with facts and a warning, doesn't back down" {
  tab = empty_desk()
  paste_reminder(tab, "2027-02-22", "Please pay invoice 1042 by 15 March. It is overdue.")
  verdict = css(".postmark b, .verdict h2, .reminder .score")
  facts = "Invoice 1042 is still unpaid. I've attached the invoice again. The total is £850."
  write(tab, "{facts} Please pay it by 15 March. If it is not paid, I may need to add a late fee.")
  expect tab.texts(verdict) == ["60", "Holds steady", "60"]
  expect tab.texts(css(".paper .score")) == ["50", "50", "50", "60", "57"]
  write(tab, "{facts} I need you to pay it by 15 March.")
  expect tab.texts(verdict) == ["72", "Steps up", "60"]
  write(tab, "Sorry to bother you again. I need you to pay by 15 March.")
  expect tab.texts(verdict) == ["47", "Backs down", "60"]
}

test "the end of a named month is listed as its last day, and compared, but isn't definite" {
  tab = empty_desk()
  paste_reminder(tab, "2027-02-08", "Please pay by the end of February.")
  expect tab.texts(css(".reminder small")) == ["Sent 8 February, due 28 February"]
  write(tab, "Please pay by 15 March.")
  expect tab.texts(unmet) == ["Undoes an earlier deadline"]
  expect tab.texts(css(".undoes")) == ["undoes 28 February"]
  write(tab, "It was due by the end of February. Please pay by the end of March.")
  expect tab.texts(unmet) == ["The due date isn’t definite"]
  expect tab.is_visible("The end of a month can be read loosely. Name the day.")
}

test "a letter with two due dates isn't ready, and goes by the later if it's sent anyway" {
  tab = empty_desk()
  write(tab, "Please pay by 15 March. If it isn't paid by 29 March, I will add a late fee.")
  expect tab.texts(css(".stamp")) == ["Not ready"]
  expect tab.is_visible(
    "It wants payment by both Monday 15 March 2027 and Monday 29 March 2027. Keep to one."
  )
  tab.click("Mark as sent")
  expect tab.texts(css(".reminder small")) == ["Sent 1 March, due 29 March"]
}

test "a deadline that's openly replaced isn't a second due date, before or after it's sent" {
  tab = empty_desk()
  replaced = each("8 March", "29 March")
  paste_reminder(tab, "2027-02-22", "Please pay by {replaced}.")
  write(tab, "Please pay by 15 March.")
  expect tab.texts(unmet) == ["Undoes an earlier deadline"]
  tab.click("Say so openly")
  expect tab.texts(css(".stamp")) == ["Ready to send"] and tab.is_visible("Monday 15 March 2027.")
  tab.click("Mark as sent")
  expect tab.texts(css(".reminder small"))
    == ["Sent 22 February, due {replaced}", "Sent 1 March, due 15 March"]
}

test "a consequence goes after a date that runs over two lines" {
  tab = empty_desk()
  write(tab, "Please pay the £850 by 15\nMarch.\nMina")
  tab.click("Add: A late fee")
  warning = "If payment does not arrive, I will need to add a late fee."
  expect tab.texts(selected) == [warning]
  tab.click("Copy letter")
  expect tab.copied() == "Please pay the £850 by 15\nMarch. {warning}\nMina"
}

test "she's told when there's no safe place for a sentence" {
  tab = empty_desk()
  write(tab, "Please pay invoice #")
  tab.click("Add: A late fee")
  expect tab.is_visible("Adding that would change how the rest reads. You can type it under Write.")
  tab.click("Write")
  expect tab.value("Draft") == "Please pay invoice #"
}

// Each row has a sound sentence, a faulty one to put in its place, and the check that it fails.
const faults: List<(Text, Text, Text)> = [
  ("Please pay.", "Any chance you could pay?", "Only hints"),
  ("It is due by 15 March.", "It is due by Friday.", "The due date isn’t definite"),
  ("It was due on 22 February.", "It is overdue.", "Undoes an earlier deadline"),
  ("Thank you.", "This is ridiculous.", "Loses its temper"),
  ("Invoice 1042 is for £850.", "Invoice 1042 is for £580.", "Doesn’t match the invoice"),
]

test "the stamp, the checklist and Copy agree, whichever of the five faults a letter has" {
  set_time_limit(300s)
  tab = open_tab("/")
  first = each(0, 8, 16, 24)
  for mix in first..first + 8 {
    var text = "", titles = List<Text>()
    for bit, (sound, faulty, title) in faults {
      has_fault = ((mix >> bit) & 1) == 1
      text.add("{if has_fault { faulty } else { sound }}\n")
      if has_fault { titles.push(title) }
    }

    write(tab, text)
    is_ready = titles.is_empty()
    expect tab.texts(unmet) == titles and tab.count(css(".check")) == 5
    expect tab.texts(css(".stamp")) == [if is_ready { "Ready to send" } else { "Not ready" }]
    expect tab.is_visible(css(".stamp.ready")) == is_ready
    tab.click("Copy letter")
    expect tab.copied() == text
    expect tab.is_visible("Copied. Paste it into your mail.") == is_ready
    wait(30s)  // The notice goes away.
  }
}

// Each consequence's label, and words that only its own sentence has.
const warnings: List<(Text, Text)> = [
  ("Pausing work", "pause work"),
  ("Withholding usage rights", "usage rights"),
  ("A late fee", "late fee"),
  ("A collection agency", "collection agency"),
  ("Legal action", "legal action"),
]

fn copied_letter(tab: BrowserTab) -> Text {
  tab.click("Copy letter")
  tab.copied() else panic("nothing was copied")
}

test "each Add button puts in the consequence that it's beside, and no other" {
  tab = open_tab("/")
  for (label, words) in warnings {
    tab.click(in_row(label, "Add: {label}"))
    text = copied_letter(tab)
    expect warnings.filter(warning => text.contains(warning.1)) == [(label, words)]
    expect tab.texts(css(".chosen .name")) == [label]
    tab.click("Undo")
  }
}

const tools: List<Text> = ["Firmer", "Say so openly", "Gentler", "Add: A late fee", "Cut it"]

// This looks at the letter as plain text, so it doesn't rely on the page's own reader.
test "through every kind of edit, her figures stay, no threat slips in, and that letter is filed" {
  set_time_limit(120s)
  tab = open_tab("/")
  asking = "Sorry about invoice\nABC. It is 850\nEUR. Any chance you could pay by 15 March?"
  write(tab, " Hi Zoë,\n\nSorry! No rush! This is ridiculous.\n\n{asking}\nMina\n")
  var effective = Set<Text>(), text = copied_letter(tab)
  for position in [8, 4, 3, 2, 1] {
    for tool in tools {
      tab.click(css("#sentence-{position}"))
      if not tab.is_visible(tool) or tab.is_disabled(tool) { continue }
      tab.click(tool)
      before = replace(edit text, copied_letter(tab))
      if text != before { _ = effective.add(tool) }
      expect ["invoice\nABC", "850\nEUR", "by 15 March"].all(fact => text.contains(fact))
      for (label, words) in warnings {
        expect text.contains(words) == (before.contains(words) or tool == "Add: {label}")
      }
    }
  }

  expect effective.size == tools.size
  tab.click("Mark as sent")
  tab.reload()
  tab.click(css("b", text: "Reminder 3"))
  expect tab.value("What you wrote") == text and tab.value("Sent on") == "2027-03-01"
}

test "Undo brings back a letter that a slip of the keys wiped out" {
  tab = empty_desk()
  text = "Hi Jo, please pay the £850 by 15 March."
  write(tab, text)
  tab.click("Write")
  tab.type("Draft", "x")
  tab.click("Undo")
  expect tab.value("Draft") == text
}

test "Undo goes back through every letter that she typed and then lost, however she lost it" {
  set_time_limit(120s)
  (first, second) =
    ("Hi Jo, please pay the £850 by 15 March.", "Dear Al, that invoice of mine is still unpaid.")
  tab = empty_desk()
  tab.paste("Draft", first)
  match each("emptied", "pasted over", "rubbed out") {
    "emptied" => tab.type("Draft", "")
    "pasted over" => tab.press("ctrl+a")
    else => for _ in 0..first.size { tab.press("backspace") }
  }

  tab.paste("Draft", second)
  tab.type("Draft", "x")
  var seen = List<Text>()
  while not tab.is_disabled("Undo") {
    tab.click("Undo")
    seen.push(tab.value("Draft"))
  }

  expect seen.filter(text => text == first or text == second) == [second, first]
}

test "a reminder that's open in one tab doesn't take the place of a letter filed in another" {
  (first, second) = (open_tab("/"), open_tab("/"))
  for tab in [first, second] { tab.click(css("b", text: "Reminder 2")) }
  second.click("Remove")
  second.click("Mark as sent")
  first.click(each("Save reminder", "Remove"))
  expect first.texts(css(".reminder small")).has("Sent 1 March, due 15 March")
}

test "Escape asks before it throws away what's been put in a reminder" {
  tab = open_tab("/")
  tab.click(each(css("b", text: "Reminder 1"), css("button", text: "Paste a reminder")))
  (field, value) = each(("What you wrote", "You must pay."), ("Sent on", "2027-02-02"))
  tab.type(field, value)
  tab.press("escape")
  tab.click("Keep editing")
  expect tab.value(field) == value
  tab.press("escape")
  tab.click("Discard")
  expect tab.count(css("dialog")) == 0 and tab.texts(css(".reminder .score")) == ["17", "46"]

  // With nothing to lose, it just closes.
  tab.click(css("b", text: "Reminder 1"))
  tab.press("escape")
  expect tab.count(css("dialog")) == 0
}

test "the keyboard can reach every tooltip" {
  tab = open_tab("/")
  expect tab.texts(css("[data-tip]:not(button):not([tabindex='0'])")) == []
  tab.focus(css(".strand[data-kind=consequence] .before"))
  wait(1s)
  expect tab.texts(css("[role=tooltip]")) == ["Reminder 2: 57"]
}

const due_check = css(".check:nth-child(2) p")

test "where the year that was assumed leaves no due date, the check shows it" {
  tab = empty_desk()
  gone = "That day has already gone by."
  (text, flaw, taken) = each(
    ("Please pay invoice 12 (due 1 August).", gone, "1 August 2026"),
    ("Please pay by 31 May.", gone, "31 May 2026"),
    ("Please pay by Monday 31 May.", "The weekday doesn’t match the date.", "31 May 2026"),
    ("Please pay by 29 February.", "There’s no such day in the calendar.", "2027"),
    ("Please pay by 31 May. Due date: 1 February", gone, "31 May 2026 and 1 February 2027"),
  )
  write(tab, text)
  expect tab.texts(css(".stamp")) == ["Not ready"]
  expect tab.texts(due_check)
    == [flaw, "With no year given, the page took {taken}. You can write the year."]
}

test "the check says nothing of the year if she wrote it, or it isn't what's wrong" {
  tab = empty_desk()
  (text, detail) = each(
    ("Please pay by 31 May 2026.", "That day has already gone by."),
    ("Please pay by 31 May 2027.", "Monday 31 May 2027."),
    ("Please pay by Tuesday 15 March.", "The weekday doesn’t match the date."),
    ("Pay it (due 1 August) by 15 March, ideally.", "It’s hedged, so it reads as a suggestion."),
  )
  write(tab, text)
  expect tab.texts(due_check) == [detail]
}

test "a far-off second date holds the letter back, and the check shows the year that it took" {
  tab = empty_desk()
  write(tab, "Please pay £400 by 15 March and £450 by 30 June.")
  expect tab.texts(css(".stamp")) == ["Not ready"]
  expect tab.texts(due_check)
    == ["With no year given, the page took 30 June 2026. You can write the year."]
  write(tab, "Please pay the £850, which was due by 30 June, by 15 March.")
  expect tab.texts(css(".stamp")) == ["Ready to send"]
  expect tab.texts(due_check) == ["Monday 15 March 2027."]
}

test "a loose date in her reason isn't a second due date, before or after it's sent" {
  tab = empty_desk()
  write(tab, "Please pay by 15 March, or by the end of the month.")
  expect tab.texts(css(".stamp")) == ["Not ready"]
  write(tab, "Please pay by 15 March, as I need to close my books by the end of the month.")
  expect tab.texts(css(".stamp")) == ["Ready to send"] and tab.is_visible("Monday 15 March 2027.")
  tab.click("Mark as sent")
  expect tab.texts(css(".reminder small")) == ["Sent 1 March, due 15 March"]
}

test "asking permission is a hedge, which a firmer rung drops along with \"let me know\"" {
  tab = empty_desk()
  write(tab, "Please pay by 12 March, and let me know if anything is unclear.")
  expect tab.texts(css(".stamp")) == ["Ready to send"]
  write(tab, "Please pay by 12 March, let me know if that's okay.")
  expect tab.texts(css(".stamp")) == ["Not ready"]
  expect tab.texts(css(".paper .piece[data-kind=hedge]")) == ["if that's okay"]
  tab.click(css(".wording", text: "Please pay by 12 March."))
  expect tab.texts(css(".stamp")) == ["Ready to send"]
}

fn open_with_saved(text: Str) -> BrowserTab {
  tab = open_blank_tab()
  tab.store(:local, "chase", text)
  tab.visit("/")
  tab
}

fn tells_of_loss(tab: BrowserTab) -> Bool {
  tab.screen().contains("Your saved letters couldn’t be read.")
}

test "she's told if her saved letters couldn't be read" {
  tab = open_with_saved("not a letter")
  expect tells_of_loss(tab) and tab.texts(selected) == [own_request]
}

test "a first visit, and a reload after a save, tell of no loss" {
  tab = open_tab("/")
  expect not tells_of_loss(tab)
  write(tab, "Please pay.")
  tab.reload()
  expect not tells_of_loss(tab) and tab.texts(selected) == ["Please pay."]
}

test "however a save is damaged, the example never takes its place unexplained" {
  set_time_limit(120s)
  tab = open_tab("/")
  write(tab, "Please pay.")
  saved = tab.stored(:local, "chase") else panic("nothing was saved")
  damaged = match each("emptied", "cut short", "wrong date", "wrong type", "wrong shape") {
    "emptied" => ""
    "cut short" => saved.first_bytes(saved.size - 1)
    "wrong date" => saved.replace("2027-01-25", "2027-01-32")
    "wrong type" => saved.replace(`"Please pay."`, "12")
    else => "[{saved}]"
  }

  // She's told both while the page is open and when she comes back.
  tab.store(:local, "chase", damaged)
  wait(1s)
  expect tells_of_loss(tab)
  tab.reload()
  expect tells_of_loss(tab)

  // Starting again ends the notice, and doesn't destroy what couldn't be read.
  tab.click("Start my own")
  expect not tells_of_loss(tab) and tab.stored(:local, "chase.unread") == damaged
}

const heading = css(".invoice-bar h2")

test "\"New invoice\" erases the example only if it's untouched" {
  tab = open_tab("/")
  expect tab.texts(heading) == ["Tom, invoice 1042"]
  touch = each("nothing", "tuned", "typed")
  if touch == "tuned" { tab.click("Firmer") }
  if touch == "typed" { write(tab, "Please pay.") }
  tab.click("New invoice")
  expect tab.texts(heading) == ["Unnamed invoice"] and tab.is_focused("Draft")
  expect tab.count(css(".reminder")) == 0 and tab.is_disabled("Undo")
  tab.click("Delete this invoice")
  tab.click("Delete")
  expect tab.texts(heading)
    == [if touch == "nothing" { "Unnamed invoice" } else { "Tom, invoice 1042" }]
}

// This is what the page saved before it had a book.
const old_save = `{"reminders":[{"id":2,"sent":"2027-01-25","text":"Sorry! Please pay."},{"id":1,"sent":"2027-02-08","text":"Please pay £850 by 22 February."}],"draft":{"text":"It was due on 22 February. Please pay £580 by 15 March.","originals":[{"position":1,"wording":"Please pay £580 by 15 March.","own_words":"Kindly pay £580 by 15 March."}]},"is_example":false}`

test "letters that were saved before the book open as one invoice with blank details" {
  tab = open_with_saved(old_save)
  for _ in 0..2 {
    expect tab.texts(heading) == ["Unnamed invoice"] and not tells_of_loss(tab)
    expect copied_letter(tab) == "It was due on 22 February. Please pay £580 by 15 March."
    expect tab.texts(css(".reminder small"))
      == ["Sent 25 January, no deadline", "Sent 8 February, due 22 February"]

    expect tab.texts(css(".stamp, .verdict h2")) == ["Holds steady", "Ready to send"]
    expect tab.is_visible("Kindly pay £580 by 15 March.")

    // This saves it in the new layout.
    tab.click("Firmer")
    tab.click("Undo")
    tab.reload()
  }
}

test "two tabs on different invoices each keep to their own, with their own Undo" {
  first = open_tab("/")
  write(first, "For Tom.")
  second = open_tab("/")
  second.click("New invoice")
  for text in ["Please pay", "Please pay me."] {
    write(first, "Tom: {text}")
    write(second, "Ana: {text}")
  }

  first.click("Undo")
  expect copied_letter(first).starts_with("Hi Tom,")
  first.click("Redo")
  for tab in [first, second] { tab.reload() }
  expect copied_letter(first) == "Tom: Please pay me."
  expect copied_letter(second) == "Ana: Please pay me."
}

test "when another tab deletes the open invoice, what she was doing doesn't reach the next" {
  set_time_limit(120s)
  first = open_tab("/")
  write(first, "For Tom.")
  first.click("New invoice")
  first.type("Draft", "For Ana.")
  second = open_tab("/")
  pending = each("typing", "reminder", "details", "deleting")
  if pending == "reminder" { first.click("Paste a reminder") }
  if pending == "details" { first.click("Details") }
  if pending == "deleting" { first.click("Delete this invoice") }
  second.click("Delete this invoice")
  second.click("Delete")
  if pending == "deleting" { first.click("Delete") }
  expect first.is_visible("The invoice that was open here has been deleted in another tab.")
  expect first.count(css("dialog")) == 0
  if pending == "typing" { expect not first.is_focused("Draft") }
  expect copied_letter(first) == "For Tom."
}

const balance = css(".invoice-bar hgroup p")
const refusal = css("form > .danger[role=alert]")

fn give_details(tab: BrowserTab, client: Str, number: Str, total: Str, currency: Str = "£") {
  tab.click("Details")
  tab.type("Client", client)
  tab.type("Invoice number", number)
  tab.type("Currency", currency)
  tab.type("Total", total)
  tab.click("Save details")
}

// Returns why it was refused, if it was.
fn record_payment(tab: BrowserTab, amount: Str, day: Str = "2027-03-01") -> Text? {
  tab.click("Payments")
  tab.type(css("dialog [inputmode=decimal]"), amount)
  tab.type("Paid on", day)
  tab.click("Record payment")
  why = tab.texts(refusal).first()
  tab.click("Close")
  why
}

test "a change that's refused says why, and changes nothing" {
  tab = empty_desk()
  expect tab.texts(balance) == ["No total yet"] and not tab.is_visible("Payments")
  give_details(tab, "", "A7", "100.30")
  expect record_payment(tab, "100.10") is none
  expect tab.texts(balance) == ["£0.20 owed of £100.30"]
  saved = tab.stored(:local, "chase")
  expect record_payment(tab, "0.21") == "That’s more than the £0.20 that’s owed."
  expect record_payment(tab, "£0") == "A payment has to be above zero."
  expect record_payment(tab, "0.005") == "A payment can have at most two decimals."
  expect record_payment(tab, "0.10", day: "2027-03-02") == "A payment’s date can’t be after today."
  expect record_payment(tab, "0.10", day: "") == "Give the day that it was paid."
  too_low = "£100.10 has been paid, so the total can’t be blank or less than that."
  for (total, why) in [
    ("100", too_low),
    ("", too_low),
    ("1000000000", "A total has to be under a billion."),
  ] {
    give_details(tab, "Changed", "A8", total)
    expect tab.texts(refusal) == [why]
    tab.click("Cancel")
  }

  expect tab.stored(:local, "chase") == saved
  expect record_payment(tab, "0.20") is none and tab.texts(balance) == ["£100.30 paid in full"]
  tab.click("New invoice")
  give_details(tab, "Ana", "#a7", "5")
  expect tab.texts(refusal) == ["Another invoice already has that number."]
  expect tab.texts(heading) == ["Unnamed invoice"]
}

test "payments are listed, kept and removed one at a time, and leave the letter alone" {
  tab = open_tab("/")
  before = (copied_letter(tab), tab.texts(css(".score, .reminder small")))
  for day in ["2027-02-10", "2027-03-01"] { expect record_payment(tab, "400", day: day) is none }
  give_details(tab, "Thomas", "1043", "1.200,50", currency: "€")
  tab.reload()
  expect (copied_letter(tab), tab.texts(css(".score, .reminder small"))) == before
  expect tab.texts(heading) == ["Thomas, invoice 1043"]
  expect tab.texts(balance) == ["€400.50 owed of €1,200.50"]
  tab.click("Payments")
  tab.click("Remove €400 of 10 February 2027")
  expect tab.texts(css(".payments b, .payments small")) == ["€400", "1 March 2027"]
  expect tab.texts(balance) == ["€800.50 owed of €1,200.50"]
}

test "Undo leaves a payment alone, and can't make its invoice the example again" {
  tab = open_tab("/")
  write(tab, "Please pay.")
  expect record_payment(tab, "400") is none
  tab.click("Undo")
  expect tab.texts(selected) == [own_request] and tab.texts(balance) == ["£450 owed of £850"]
  expect not tab.is_visible("Start my own")
}

test "two tabs with forms open can't overpay an invoice, or give two the same number" {
  (first, second) = (open_tab("/"), open_tab("/"))
  first.click("Payments")
  first.type("Amount in £", "500")
  expect record_payment(second, "500") is none
  first.click("Record payment")
  expect first.texts(refusal) == ["That’s more than the £350 that’s owed."]
  first.click("Close")
  first.click("Details")
  first.type("Invoice number", "B2")
  second.click("New invoice")
  give_details(second, "", "b2", "")
  first.click("Save details")
  expect first.texts(refusal) == ["Another invoice already has that number."]
}

fn listed(tab: BrowserTab) -> List<Text> {
  tab.click("Invoices")
  cells = tab.texts(css(".invoice-list td"))
  tab.click("Close")
  cells.chunks(4).map(row => row.join(" | "))
}

fn switch_to(tab: BrowserTab, client: Str) {
  tab.click("Invoices")
  tab.click(client)
}

test "the list has those to chase now, then those that are waiting, and then those that are paid" {
  set_time_limit(120s)
  tab = open_tab("/")
  deadlines: List<(Text, Text)> = [
    ("A", "1 February"),
    ("B", "15 March"),
    ("C", ""),
    ("D", "22 February"),
    ("E", "1 March"),
    ("F", "5 January"),
  ]
  for at, (client, deadline) in deadlines {
    tab.click("New invoice")
    give_details(tab, client, "{at + 1}", "{at + 1}00")
    if deadline != "" {
      paste_reminder(tab, "2027-01-04", "Please pay by {deadline}.")
    }

    if client is "A" | "B" { expect record_payment(tab, "100") is none }
  }

  expect listed(tab) == [
    "F | 6 | £600 | Chase now",
    "D | 4 | £400 | Chase now",
    "C | 3 | £300 | Chase now",
    "E | 5 | £500 | Waiting until 1 March",
    "B | 2 | £100 | Waiting until 15 March",
    "A | 1 | £0 | Paid",
  ]
  expect tab.is_visible("3 to chase now")
  switch_to(tab, "D")
  write(tab, "Please pay by 8 March.")
  tab.click("Mark as sent")
  expect listed(tab).map(row => row.first_chars(1)).join("") == "FCEDBA"
  wait(24h)
  expect listed(tab)[1] == "E | 5 | £500 | Chase now"
}

test "each invoice keeps its own steps for Undo, and switching doesn't switch another tab" {
  first = open_tab("/")
  write(first, "Please pay.")
  first.click("New invoice")
  second = open_tab("/")
  expect listed(first) == ["Tom | 1042 | £850 | Chase now", "No client | — | — | Chase now"]
  switch_to(first, "Tom")
  expect first.is_focused(css(".sentence[aria-pressed=true]"))
  first.click("Undo")
  expect first.texts(selected) == [own_request]
  for tab in [first, second] { tab.reload() }
  expect first.texts(heading) == ["Tom, invoice 1042"]
    and second.texts(heading) == ["Unnamed invoice"]
}

fn open_with_invoices(count: Int) -> BrowserTab {
  example = example_invoice(first_of_march)
  var book = Book(example)
  for number in 1..count {
    id = book.add()
    book.set_chase(id, example.chase)
    client = "Featherstonehaugh Publishing {number}"
    book.set_details(id, Details { client, number: "INV-2027-{number}", total: 999_999_999.99 })
  }

  open_with_saved(json.encode(book))
}

test "thirty invoices leave the letter on a phone's first screen, and each can be reached" {
  set_time_limit(120s)
  tab = open_with_invoices(30)
  tab.resize(360, 740)
  expect tab.bounding_box(css("#sentence-1")).y < 600
  expect not tab.overflows_horizontally(css("html"))
  tab.click("Invoices")
  expect not tab.overflows_horizontally(css(".invoice-list"))
  tab.scroll_by(css(".invoice-list table"), 0, 5000)
  tab.click("Featherstonehaugh Publishing 28")
  expect tab.texts(heading) == ["Featherstonehaugh Publishing 28, invoice INV-2027-28"]
}

const stamp = css(".stamp")
const invoice_check = css(".check:nth-child(5) p")
const toms_letter = "Please pay £850 for invoice 1042 by 15 March."

fn toms_invoice() -> BrowserTab {
  tab = empty_desk()
  give_details(tab, "Tom", "1042", "850")
  tab
}

test "a second invoice is measured by itself, and nothing done to it changes the first" {
  set_time_limit(120s)
  tab = toms_invoice()
  paste_reminder(tab, "2027-02-08", "Please pay £850 for invoice 1042 by 22 February.")
  write(tab, toms_letter)
  shown = css(".invoice-bar hgroup, .verdict, .sheet, .checklist, .reminder")
  toms = tab.texts(shown)
  tab.click("New invoice")
  give_details(tab, "Ana", "INV-7", "1,200.50", currency: "€")
  write(tab, "Please pay €1.200,50 for invoice inv-7 by 15 March.")
  expect tab.is_visible("A first reminder") and tab.texts(stamp) == ["Ready to send"]
  tab.click("Mark as sent")
  while not tab.is_disabled("Undo") { tab.click("Undo") }
  tab.reload()
  expect tab.texts(heading) == ["Ana, invoice INV-7"] and tab.count(css(".reminder")) == 0
  tab.click("Delete this invoice")
  expect tab.is_visible("Delete this invoice?")
  tab.click("Delete")
  expect tab.texts(shown) == toms and listed(tab) == ["Tom | 1042 | £850 | Chase now"]
}

test "the check shows the right figure beside a wrong one, which she corrects herself" {
  tab = toms_invoice()
  write(tab, toms_letter)
  expect tab.texts(stamp) == ["Ready to send"] and tab.is_visible("Matches the invoice")
  write(tab, toms_letter.replace("1042", "1024"))
  expect tab.texts(invoice_check)
    == ["£850 is owed. Your request says 1024, but this is invoice 1042."]
  write(tab, "Invoice 1042 for £850 is overdue. Please pay £580 by 15 March.")
  expect tab.texts(invoice_check)
    == ["Your request says £580, but £850 is owed. This is invoice 1042."]
  expect tab.texts(stamp) == ["Not ready"] and not tab.is_visible("Add what’s missing")
  tab.click("Correct the request")
  expect tab.is_focused("Draft")
}

test "a payment holds the same letter back, until it's removed" {
  tab = toms_invoice()
  write(tab, toms_letter)
  expect record_payment(tab, "400") is none and tab.texts(balance) == ["£450 owed of £850"]
  expect tab.texts(selected) == [toms_letter] and tab.texts(css(".postmark b")) == ["60"]
  expect tab.texts(stamp) == ["Not ready"]
  tab.click("Payments")
  tab.click("Remove £400 of 1 March 2027")
  tab.click("Close")
  expect tab.texts(stamp) == ["Ready to send"]
}

test "one press adds the figures that are missing, and blank details need none" {
  tab = toms_invoice()
  expect record_payment(tab, "400") is none
  write(tab, "Please pay by 15 March.")
  expect tab.texts(unmet) == ["Doesn’t match the invoice"]
  tab.click("Add what’s missing")
  expect copied_letter(tab)
    == "Please pay by 15 March. The amount outstanding on invoice 1042 is £450."
  expect tab.texts(stamp) == ["Ready to send"] and tab.texts(css(".postmark b")) == ["60"]
  tab.click("New invoice")
  write(tab, "Please pay by 15 March.")
  expect tab.texts(stamp) == ["Ready to send"]
}

test "no letter about a paid invoice is ready" {
  tab = empty_desk()
  give_details(tab, "", "A7", "100.30")
  for amount in ["100.10", "0.20"] { expect record_payment(tab, amount) is none }
  write(tab, "Please pay invoice A7 by 15 March.")
  expect tab.texts(stamp) == ["Not ready"] and listed(tab) == ["No client | A7 | £0 | Paid"]
  expect tab.texts(invoice_check) == ["This invoice is paid, so there’s nothing to chase."]
  expect tab.count(css(".check button")) == 0
}

test "tuning keeps the invoice's number and what's owed, whatever the number looks like" {
  tab = empty_desk()
  number = each("inv-7", "spring")
  give_details(tab, "", number, "1200.50")
  write(tab, "Sorry to bother you about invoice {number}. Please pay by 15 March.")
  tab.click("Add what’s missing")
  for position in [0, 2] {
    tab.click(css("#sentence-{position}"))
    expect not tab.is_visible("Cut it")
    expect tab.texts(css(".wording")).all(rung => rung.contains("invoice {number}"))
    for _ in 0..3 { tab.press("up") }
  }

  expect tab.texts(selected)
    == ["To be clear, the amount outstanding on invoice {number} is £1,200.50."]
  expect tab.texts(stamp) == ["Ready to send"]
}

test "when the browser won't save, a payment or a new invoice doesn't lose what she has written" {
  tab = toms_invoice()
  tab.set_storage_full(true)
  write(tab, toms_letter)
  expect record_payment(tab, "400") is none
  tab.click("New invoice")
  expect tab.texts(heading) == ["Unnamed invoice"]
  switch_to(tab, "Tom")
  expect tab.texts(selected) == [toms_letter] and tab.texts(balance) == ["£450 owed of £850"]
}

test "once the added figures are out of date, she corrects them, and isn't offered a second set" {
  tab = toms_invoice()
  write(tab, "Please pay by 15 March.")
  tab.click("Add what’s missing")
  if each(true, false) {
    expect record_payment(tab, "400") is none
    expect tab.texts(invoice_check)
      == ["Your letter says £850, but £450 is owed. This is invoice 1042."]
  } else {
    give_details(tab, "Tom", "1043", "850")
  }

  expect tab.texts(stamp) == ["Not ready"] and not tab.is_visible("Add what’s missing")
  tab.click("Correct the figure")
  expect tab.is_focused("Draft")
}

test "a late fee in a request leaves a right letter ready, and doesn't hide a wrong amount" {
  set_time_limit(120s)
  tab = toms_invoice()
  for request in [
    "Please pay it by 15 March, or I will add a £40 late fee.",
    "Please pay by 15 March to avoid a late payment charge of £40.",
    "Please settle it by 15 March, otherwise I will add interest of £12.50.",
  ] {
    write(tab, "Invoice 1042 for £850 is overdue. {request}")
    expect tab.texts(stamp) == ["Ready to send"]
  }

  slip = "Please pay £580 by 15 March, or I will add a £40 late fee."
  write(tab, "Invoice 1042 for £850 is overdue. {slip}")
  expect tab.texts(stamp) == ["Not ready"]
  expect tab.texts(invoice_check)
    == ["Your request says £580, but £850 is owed. This is invoice 1042."]
}

test "a letter whose only amount is a late fee is ready once a press adds what's owed" {
  tab = toms_invoice()
  request = "Please pay invoice 1042 by 15 March, or I will add a £40 late fee."
  write(tab, request)
  expect tab.texts(stamp) == ["Not ready"]
  tab.click("Add what’s missing")
  expect copied_letter(tab) == "{request} The amount outstanding on invoice 1042 is £850."
  expect tab.texts(stamp) == ["Ready to send"]
}

test "she corrects what she says is still owed, and no press adds a second figure" {
  tab = toms_invoice()
  expect record_payment(tab, "400") is none
  text = "You still owe £850 on invoice 1042. Please pay by 15 March."
  write(tab, text)
  expect tab.texts(stamp) == ["Not ready"] and not tab.is_visible("Add what’s missing")
  expect tab.texts(invoice_check)
    == ["Your letter says £850, but £450 is owed. This is invoice 1042."]
  tab.click("Correct the figure")
  expect tab.is_focused("Draft")
  write(tab, text.replace("£850", "£450"))
  expect tab.texts(stamp) == ["Ready to send"]
}

test "a slip in an amount or a number gets no press, but thanks for a payment still does" {
  set_time_limit(120s)
  tab = toms_invoice()
  for (slip, shown) in [
    ("1042 for £580", "Your letter says £580, but £850 is owed. This is invoice 1042."),
    ("1024 for £850", "£850 is owed. The letter gives only 1024, but this is invoice 1042."),
  ] {
    write(tab, "Invoice {slip} is overdue. Please pay by 15 March.")
    expect tab.texts(stamp) == ["Not ready"] and not tab.is_visible("Add what’s missing")
    expect tab.texts(invoice_check) == [shown]
  }

  expect record_payment(tab, "400") is none
  write(tab, "Thanks for the £400. Please pay by 15 March.")
  tab.click("Add what’s missing")
  expect tab.texts(stamp) == ["Ready to send"]
}

// Text that's cut short is still read by `texts`, so only the layout can show that it's hidden.
fn hides_part_of_list(tab: BrowserTab, width: Int) -> Bool {
  tab.overflows_horizontally(css(".invoice-list, .invoice-list :is(div, table, td, td *)"))
    or tab.bounding_boxes(css(".invoice-list td"))
      .any(cell => cell.x < 0.0 or cell.x + cell.width > F64(width))
}

test "the list shows each whole deadline, number and amount, from a phone's width upward" {
  set_time_limit(120s)
  tab = toms_invoice()
  paste_reminder(tab, "2027-02-22", "Please pay by 15 March.")
  tab.click("New invoice")
  give_details(tab, "Ana", "HF-COVER-2027-000142", "12,500.50", currency: "€")
  paste_reminder(tab, "2027-02-22", "Please pay by 28 September 2028.")
  expect listed(tab) == [
    "Tom | 1042 | £850 | Waiting until 15 March",
    "Ana | HF-COVER-2027-000142 | €12,500.50 | Waiting until 28 September 2028",
  ]
  tab.click("Invoices")
  for width in [360, 768, 1280, 1920] {
    tab.resize(width, 800)
    expect (width, hides_part_of_list(tab, width)) == (width, false)
  }
}

const name_parts: List<Text> = ["W", "0", "HF-", "2027/", "Cover ", "é", "請求"]

test "whatever its rows hold, the list hides none of it at any width" (
  rows: [(Amount, u8, u8, u16); 3],
  extra_width: u16,
) {
  set_time_limit(120s)
  var book = Book(example_invoice(first_of_march))
  book.set_details(1, Details { number: "W".repeat(80), total: 999_999_999.99 })
  for at, (total, part, length, days) in rows {
    id = book.add()
    name = pick(name_parts, part).repeat(length % 60)
    book.set_details(id, Details { client: name, number: "{name}{at}", total })
    due = first_of_march.plus_days(days % 1000) else panic("that's in the calendar")
    var chase = Chase {}
    chase.put_reminder(none, first_of_march, "Please pay by {due}.")
    book.set_chase(id, chase)
  }

  tab = open_with_saved(json.encode(book))
  tab.click("Invoices")
  for width in [320, 768, 769, 1920, 320 + Int(extra_width % 1000)] {
    tab.resize(width, 3000)
    expect tab.count(css(".invoice-list .row-link")) == 4
    expect (width, hides_part_of_list(tab, width)) == (width, false)
  }
}

const start = "Start from my last reminder"
const letter_a = "Sorry to bother you. Could you pay £850 for invoice 1042 by 22 February?"
const letter_b = "Hi Tom,\n\nPlease pay £850 for invoice 1042 by 15 March.\n\nBest,\nMina"

fn reminded(sent: Str, text: Str) -> BrowserTab {
  tab = toms_invoice()
  paste_reminder(tab, sent, text)
  tab
}

fn first_reminder(tab: BrowserTab) -> Text {
  tab.click(css("b", text: "Reminder 1"))
  text = tab.value("What you wrote")
  tab.click("Cancel")
  text
}

test "one press starts the letter from her last reminder, as one step that's saved" {
  tab = reminded("2027-02-25", letter_b)
  tab.click(each("Write", "Tune"))
  tab.click(start)
  expect tab.value("Draft") == letter_b and tab.is_focused("Draft") and not tab.is_visible(start)
  expect tab.texts(css(".postmark b, .verdict h2, .stamp"))
    == ["60", "Holds steady", "Ready to send"]
  expect not tab.is_visible(left_out)
  tab.click("Undo")
  expect tab.value("Draft") == "" and tab.is_visible(start) and tab.count(css(".reminder")) == 1
  tab.click("Redo")
  expect tab.value("Draft") == letter_b
  tab.reload()
  expect copied_letter(tab) == letter_b
}

test "a day that has gone by comes over as it was, and changing it leaves the reminder alone" {
  tab = reminded("2027-02-08", letter_a)
  tab.click(start)
  expect tab.value("Draft") == letter_a and tab.texts(stamp) == ["Not ready"]
  expect tab.is_visible("That day has already gone by.")
  tab.type("Draft", letter_a.replace("22 February", "15 March"))
  expect tab.texts(unmet) == ["Undoes an earlier deadline"]
  expect first_reminder(tab) == letter_a
  expect tab.texts(css(".reminder small")) == ["Sent 8 February, due 22 February"]

  // Her typing is a step of its own.
  tab.click("Undo")
  expect tab.value("Draft") == letter_a
}

test "an amount that's no longer owed comes over as it was, and the check shows it" {
  tab = reminded("2027-02-25", letter_b)
  expect record_payment(tab, "400") is none
  tab.click(start)
  expect tab.value("Draft") == letter_b and tab.texts(stamp) == ["Not ready"]
  expect tab.texts(invoice_check)
    == ["Your request says £850, but £450 is owed. This is invoice 1042."]
  tab.type("Draft", letter_b.replace("£850", "£450"))
  expect tab.texts(stamp) == ["Ready to send"]
}

test "the last reminder is the highest-numbered one, even if it has no score" {
  tab = reminded("2027-02-25", letter_b)
  paste_reminder(tab, "2027-02-08", letter_a)
  tab.click(start)
  expect tab.value("Draft") == letter_b
  tab.click("Undo")
  paste_reminder(tab, "2027-02-25", "Any news?")
  tab.click(start)
  expect tab.value("Draft") == "Any news?"
}

test "the press is offered only on a blank letter about an unpaid invoice that has a reminder" {
  tab = reminded("2027-02-25", letter_b)
  tab.type("Draft", "  \n")
  tab.click(start)
  expect tab.value("Draft") == letter_b
  tab.type("Draft", "")
  expect tab.is_visible(start)
  match each("words", "paid", "new invoice") {
    "words" => tab.type("Draft", "Hi")
    "paid" => expect record_payment(tab, "850") is none
    else => tab.click("New invoice")
  }

  expect not tab.is_visible(start)
}

test "the wording that came over is tuned as her own words" {
  set_time_limit(120s)
  tab = reminded("2027-02-08", letter_a)
  tab.click(start)
  tab.click("Start tuning")
  tab.press("up")
  expect tab.texts(selected) == ["Please pay £850 for invoice 1042 by 22 February."]
  expect first_reminder(tab) == letter_a
  tab.click("Gentler")
  expect tab.texts(selected) == ["Could you pay £850 for invoice 1042 by 22 February?"]
  expect tab.texts(css(".rung[aria-pressed=true] small")).has("As first written")
  expect first_reminder(tab) == letter_a
}

test "a letter that she has just marked as sent can begin the next" {
  tab = toms_invoice()
  write(tab, letter_b)
  tab.click("Mark as sent")
  tab.click(start)
  expect tab.value("Draft") == letter_b and tab.count(css(".reminder")) == 1
}

const left_out = "Reminder 1 warned of a consequence, so that part was left out. Add it again if you still mean it."

test "a reminder's consequence comes over only when she chooses it again" {
  set_time_limit(120s)
  (label, ending) = each(
    ("Pausing work", ". If it isn’t paid by then, I may need to pause work."),
    ("A late fee", ", or I will add a £40 late fee."),
  )
  warned = letter_b.replace("March.", "March{ending}")
  tab = reminded("2027-02-25", warned)
  tab.click(start)
  expect tab.value("Draft") == letter_b and tab.is_visible(left_out)
  expect tab.count(css(".chosen")) == 0 and first_reminder(tab) == warned
  tab.click("Add: {label}")
  expect tab.texts(css(".chosen .name")) == [label]
}

test "a reminder that's nothing but a warning leaves the letter blank, and she's told why" {
  tab = reminded("2027-02-25", "I will take legal action.")
  tab.click(start)
  expect tab.value("Draft") == "" and tab.is_visible(left_out)
}

test "words that she types in another tab take the offer away" {
  first = reminded("2027-02-25", letter_b)
  second = open_tab("/")
  expect first.is_visible(start)
  second.type("Draft", "Hi")
  expect first.value("Draft") == "Hi" and not first.is_visible(start)
}

test "the press is on a phone's first screen, and is next to the field for the keyboard" {
  set_time_limit(120s)
  tab = reminded("2027-02-25", letter_b)
  tab.resize(each(320, 390), 740)
  tab.reload()
  box = tab.bounding_box(start)
  expect box.y >= 0.0 and box.y + box.height <= 740.0
  expect not tab.overflows_horizontally(css("html")) and tab.is_focused("Draft")
  tab.press("shift+tab")
  expect tab.is_focused(start)
  tab.press("enter")
  expect tab.value("Draft") == letter_b and tab.is_focused("Draft")
}

test "the undo keys take the press back, and never replay older typing into the letter" {
  set_time_limit(120s)
  tab = reminded("2027-02-25", letter_b)
  tab.paste("Draft", "Hello")
  for _ in 0..5 { tab.press("backspace") }
  tab.click(start)
  tab.press("ctrl+z")
  expect tab.value("Draft") == "" and tab.is_visible(start)
  tab.press("ctrl+shift+z")
  expect tab.value("Draft") == letter_b

  // Once she types, the keys are the field's own again.
  tab.press("x")
  expect tab.value("Draft").size == letter_b.size + 1
  for _ in 0..4 { tab.press("ctrl+z") }
  expect tab.value("Draft") == letter_b
}

test "only her request comes over from a reminder with a warning, and she's told so" {
  set_time_limit(120s)
  warned = each(
    "{toms_letter} If this goes to court, you must pay my costs as well.",
    "{toms_letter} If I add a late fee, you must pay £890.",
    "{toms_letter} If it remains unpaid I will:\n- add a late fee\n- pause work",
    "To avoid a late fee, please pay £850 for invoice 1042 by 15 March.",
    "Please pay £850 for invoice 1042 by 15 March, or I will add a late fee.",
  )
  tab = reminded("2027-02-25", warned)
  tab.click(start)
  expect tab.value("Draft") == toms_letter and tab.is_visible(left_out)
}

test "another invoice's day is no deadline, and its sentence is tuned as a statement" {
  set_time_limit(120s)
  tab = toms_invoice()
  write(tab, "Please pay £850 for invoice 1042. Invoice 1043 is due on 15 March.")
  expect tab.texts(unmet) == ["No due date"] and tab.texts(stamp) == ["Not ready"]
  expect tab.count(css(".paper .piece[data-kind=deadline]")) == 0
  tab.click(css("#sentence-1"))
  expect tab.texts(css(".rung .score")) == ["56", "50", "45", "36"]
  tab.click("Firmer")
  expect tab.texts(selected) == ["To be clear, invoice 1043 is due on 15 March."]
  expect tab.texts(css(".paper .score")) == ["60", "56"]
}

test "terms that run from the invoice set no deadline in a reminder" {
  set_time_limit(120s)
  terms = each(
    "Invoice 1042 is overdue. My terms are payment within 30 days of the invoice date.",
    "Payment is due within 30 days of the invoice date.",
  )
  tab = reminded("2027-02-08", terms)
  expect tab.texts(css(".reminder small")) == ["Sent 8 February, no deadline"]
  expect listed(tab) == ["Tom | 1042 | £850 | Chase now"]
  write(tab, toms_letter)
  expect tab.texts(stamp) == ["Ready to send"] and tab.texts(unmet) == []
}

test "a reminder is due on the day that she asked for" {
  set_time_limit(120s)
  (text, due) = each(
    ("Please pay £850 by Friday.\n\nMina\nTerms: payment due within 30 days", "12 February"),
    ("Please pay £850 within 14 days of 1 February.", "15 February"),
    ("Please pay £850 by 22 February. I will invoice the second cover by 30 March.", "22 February"),
    ("Please pay £850 within 14 days of this email.", "22 February"),
  )
  tab = reminded("2027-02-08", text)
  expect tab.texts(css(".reminder small")) == ["Sent 8 February, due {due}"]
  expect listed(tab) == ["Tom | 1042 | £850 | Chase now"]
  write(tab, toms_letter)
  expect tab.texts(unmet) == ["Undoes an earlier deadline"]
  expect tab.is_visible("Reminder 1 said {due}. This says 15 March, as if they hadn’t missed it.")
}

test "a clear letter after a furious reminder calms down" {
  tab = reminded("2027-02-25", "PAY ME NOW. This is ridiculous.")
  write(tab, toms_letter)
  expect tab.texts(css(".reminder .score")) == ["94"] and tab.texts(stamp) == ["Ready to send"]
  expect tab.texts(css(".postmark b, .verdict h2, .verdict p"))
    == ["60", "Calms down", "This letter is 34 points softer than reminder 1."]
}

test "\"Say so openly\" replaces a later deadline, and extends an earlier one" {
  (earlier, added) = each(
    ("29 March", "This replaces my earlier deadline of Monday 29 March 2027."),
    ("8 March", "This extends my earlier deadline of Monday 8 March 2027."),
  )
  tab = reminded("2027-02-25", toms_letter.replace("15 March", earlier))
  write(tab, toms_letter)
  tab.click("Say so openly")
  expect copied_letter(tab) == "{toms_letter} {added}" and tab.texts(stamp) == ["Ready to send"]
}

test "the due date that's suggested is the deadline that's still running" {
  tab = reminded("2027-02-25", toms_letter)
  write(tab, "Please pay £850 for invoice 1042.")
  expect tab.value("Due date") == "2027-03-15"
  tab.click("Add it")
  expect copied_letter(tab)
    == "Please pay £850 for invoice 1042. Payment is due by Monday 15 March 2027."
  expect tab.texts(stamp) == ["Ready to send"]
}

test "\"no rush\" after a deadline can't be said openly, but it can be cut" {
  tab = reminded("2027-02-25", toms_letter)
  write(tab, "{toms_letter} No rush at all.")
  expect tab.texts(unmet) == ["The due date isn’t definite", "Undoes an earlier deadline"]
  expect not tab.is_visible("Say so openly")
  tab.click("Tune that sentence")
  expect tab.texts(selected) == ["No rush at all."]
  tab.click("Cut it")
  expect copied_letter(tab) == toms_letter and tab.texts(stamp) == ["Ready to send"]
}

test "a sentence with no safe rewording says so, and the arrow keys leave it alone" {
  tab = toms_invoice()
  text = "Perhaps you have already paid invoice 1042. {toms_letter}"
  write(tab, text)
  tab.click(css("#sentence-0"))
  expect tab.texts(css(".rung .score")) == ["45"] and not tab.is_visible("Cut it")
  expect tab.is_visible("There’s no safe rewording of this one. You can change it under Write.")
  tab.press(each("up", "down"))
  expect copied_letter(tab) == text
}

test "the check says why a day is unclear, but a period with a latest day is clear" {
  set_time_limit(120s)
  tab = toms_invoice()
  two_days = "That could mean two days. Name one, and spell out its month."
  for (ending, rating, detail) in [
    ("by Friday.", "Not ready", "It depends on when they read it. Name the day and the month."),
    ("by 03/04/2027.", "Not ready", two_days),
    ("by 15 March or Friday.", "Not ready", two_days),
    ("by 15 March, and Friday at the latest.", "Not ready", two_days),
    ("within 14 days (15 March at the latest).", "Ready to send", "Monday 15 March 2027."),
  ] {
    write(tab, "Please pay £850 for invoice 1042 {ending}")
    expect (ending, tab.texts(stamp), tab.texts(due_check)) == (ending, [rating], [detail])
  }
}

test "another invoice's day is a second due date only if the request gives no number" {
  tab = toms_invoice()
  other = "Invoice 1043 for £300 is due on 29 March."
  write(tab, "{toms_letter} {other}")
  expect tab.texts(stamp) == ["Ready to send"] and tab.texts(due_check) == ["Monday 15 March 2027."]
  write(tab, "Please pay £850 by 15 March. {other} This is about invoice 1042.")
  expect tab.texts(stamp) == ["Not ready"] and tab.is_visible("Matches the invoice")
  expect tab.texts(due_check)
    == ["It wants payment by both Monday 15 March 2027 and Monday 29 March 2027. Keep to one."]
}

test "a total or a payment in words is refused, with the way to write it" {
  tab = toms_invoice()
  expect record_payment(tab, "eight hundred")
    == "Give the payment in figures, in pounds, such as 850 or 1,200.50."
  give_details(tab, "Tom", "1042", "eight hundred")
  expect tab.texts(refusal) == ["Give the total in figures, in pounds, such as 850 or 1,200.50."]
}
