// Everything that's been written about one unpaid invoice.
import json { Json }
import time { Date }
import ./tone/draft { Draft }

pub data Reminder { key id: Int, sent: Date, text: Text }
pub Reminder is Json

pub data Chase { reminders: List<Reminder> = [], draft: Draft = Draft("") }
pub Chase is Json

// Replaces the reminder that has this id, or adds one. They're kept in the order they were sent.
pub fn Chase.put_reminder(edit self, id: Int?, sent: Date, text: Str) {
  kept_id = id else ((@reminders.map(reminder => reminder.id).max() else 0) + 1)
  @remove_reminder(kept_id)
  @reminders.push(Reminder { id: kept_id, sent, text })
  @reminders.sort_by(reminder => (reminder.sent, reminder.id))
}

pub fn Chase.remove_reminder(edit self, id: Int) {
  @reminders.retain(reminder => reminder.id != id)
}
