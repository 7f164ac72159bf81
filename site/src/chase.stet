// Everything that's been written about one unpaid invoice.
import json { Json }
import time { Date }
import ./tone/draft { Draft }

pub data Reminder { key id: Int, sent: Date, text: Text }
pub Reminder is Json

// It stops being the example as soon as any of the writer's own words are in it.
pub data Chase {
  reminders: List<Reminder> = [],
  draft: Draft = Draft(""),
  is_example: Bool = false,
}

pub Chase is Json

pub fn Chase.retype(edit self, text: Str) {
  @draft.retype(text)
  @is_example = false
}

// Replaces the reminder that has this id, or adds one. They're kept in the order they were sent.
pub fn Chase.put_reminder(edit self, id: Int?, sent: Date, text: Str) {
  kept_id = id else ((@reminders.map(reminder => reminder.id).max() else 0) + 1)
  @remove_reminder(kept_id)
  @reminders.push(Reminder { id: kept_id, sent, text })
  @reminders.sort_by(reminder => (reminder.sent, reminder.id))
  @is_example = false
}

pub fn Chase.remove_reminder(edit self, id: Int) {
  @reminders.retain(reminder => reminder.id != id)
}

// The draft becomes the latest reminder, and a blank page takes its place.
pub fn Chase.mark_sent(edit self, today: Date) {
  if @draft.text.is_blank() { return }
  @put_reminder(none, today, copy @draft.text)
  @draft = Draft("")
}
