// Undo and Redo.
import test_tabs { css, open_tab }
import ./steps {
  balance, empty_desk, heading, listed, own_request, record_payment, selected, switch_to, write,
}

with test_tabs

test "a spell of typing is one step for Undo, even if it empties the letter" {
  tab = open_tab("/")
  tab.press("up")
  tab.click("Write")
  expect tab.is_visible("Start tuning")
  for text in ["Pay", "Pay up", ""] { tab.type("Draft", text) }
  expect not tab.is_visible("Firmer") and not tab.is_visible("Start tuning")
  tab.click("Undo")
  expect tab.value("Draft").contains("is there any chance you could pay the £850")
}

test "Undo brings back a letter that a slip of the keys wiped out" {
  tab = empty_desk()
  text = "Hi Jo, please pay the £850 by 15 March."
  write(tab, text)
  tab.click("Write")
  tab.type("Draft", "x")
  tab.click("Undo")
  expect tab.value("Draft") == text
}

test "Undo goes back through every letter that she typed and then lost, however she lost it" {
  set_time_limit(120s)
  (first, second) =
    ("Hi Jo, please pay the £850 by 15 March.", "Dear Al, that invoice of mine is still unpaid.")
  tab = empty_desk()
  tab.paste("Draft", first)
  match each("emptied", "pasted over", "rubbed out") {
    "emptied" => tab.type("Draft", "")
    "pasted over" => tab.press("ctrl+a")
    else => for _ in 0..first.size { tab.press("backspace") }
  }

  tab.paste("Draft", second)
  tab.type("Draft", "x")
  var seen = List<Text>()
  while not tab.is_disabled("Undo") {
    tab.click("Undo")
    seen.push(tab.value("Draft"))
  }

  expect seen.filter(text => text == first or text == second) == [second, first]
}

test "Undo leaves a payment alone, and can't make its invoice the example again" {
  tab = open_tab("/")
  write(tab, "Please pay.")
  expect record_payment(tab, "400") is none
  tab.click("Undo")
  expect tab.texts(selected) == [own_request] and tab.texts(balance) == ["£450 owed of £850"]
  expect not tab.is_visible("Start my own")
}

test "each invoice keeps its own steps for Undo, and switching doesn't switch another tab" {
  first = open_tab("/")
  write(first, "Please pay.")
  first.click("New invoice")
  second = open_tab("/")
  expect listed(first) == ["Tom | 1042 | £850 | Chase now", "No client | — | — | Chase now"]
  switch_to(first, "Tom")
  expect first.is_focused(css(".sentence[aria-pressed=true]"))
  first.click("Undo")
  expect first.texts(selected) == [own_request]
  for tab in [first, second] { tab.reload() }
  expect first.texts(heading) == ["Tom, invoice 1042"]
    and second.texts(heading) == ["Unnamed invoice"]
}
