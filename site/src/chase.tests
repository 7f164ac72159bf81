import ./helpers { day, today }

test "a letter is filed as it is, after any other that was sent that day" {
  var chase = Chase {}
  chase.put_reminder(none, today, "Gone")
  chase.put_reminder(none, today, "This morning")
  chase.put_reminder(none, day("2026-12-01"), "Pasted late")
  chase.remove_reminder(copy chase.reminders[1])
  chase.retype(" Hi Zoë,\r\n\r\nPAY  £850.\n")
  chase.mark_sent(today)
  chase.mark_sent(today)
  chase.put_reminder(copy chase.reminders[1], today, "Corrected")
  expect chase.reminders.map(reminder => reminder.text)
    == ["Pasted late", "Corrected", " Hi Zoë,\r\n\r\nPAY  £850.\n"]
}

test "a blank letter starts as the last reminder, byte for byte, and any other is left alone" {
  filed = " Hi Zoë,\r\n\r\nPAY  £850.\n"
  var chase = Chase {}
  chase.start_from_last()
  expect chase == Chase {}
  chase.put_reminder(none, today, filed)
  chase.put_reminder(none, day("2026-12-01"), "Pasted late")
  reminders = copy chase.reminders
  (typed, started) = each(("", filed), ("  \n", filed), ("Hi", "Hi"), (" .\n", " .\n"))
  chase.retype(typed)
  chase.start_from_last()
  expect chase.draft.text == started and chase.reminders == reminders
}
