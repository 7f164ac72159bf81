// Everything that's been written about one unpaid invoice.
import json { Json }
import time { Date }
import ./tone/draft { Draft, has_nothing_unchosen }
import ./tone/warnings { warns, without_warnings }

pub data Reminder { key id: Int, sent: Date, text: Text }
pub Reminder is Json

// It stops being the example as soon as any of the writer's own words are in it.
pub data Chase {
  reminders: List<Reminder> = [],
  draft: Draft = Draft(""),
  is_example: Bool = false,
}

pub Chase is Json

pub fn Chase.retype(edit self, text: Str) {
  claim @draft.text == text and @reminders == old @reminders and not @is_example

  @draft.retype(text)
  @is_example = false
}

// Adds a reminder, in place of `replaced` if that's still there as it was. They're kept in the
// order they were sent.
pub fn Chase.put_reminder(edit self, replaced: Reminder?, sent: Date, text: Str) {
  spec others = (old @reminders).filter(reminder => replaced != reminder)
  claim @reminders.size == others.size + 1 and every other in others { @reminders.has(other) }
  claim any put in @reminders {
    put.text == text and put.sent == sent and (replaced is not none or not others.has(put))
  }

  claim every at in 1..@reminders.size { @reminders[at - 1].sent <= @reminders[at].sent }
  claim identical(@draft, old @draft) and not @is_example
  claim if replaced is none and (every other in old @reminders { other.sent <= sent }) {
    @reminders.last()?.text == text
  }

  new_id = (@reminders.map(reminder => reminder.id).max() else 0) + 1
  prove every other in @reminders { other.id < new_id }

  id = if replaced is some(earlier) and @reminders.has(earlier) { earlier.id } else { new_id }
  @reminders.retain(reminder => replaced != reminder)
  @reminders.push(Reminder { id, sent, text })
  @reminders.sort_by(reminder => (reminder.sent, reminder.id))
  @is_example = false
}

pub fn Chase.remove_reminder(edit self, removed: Reminder) {
  claim identical(self, Chase { ..old self, reminders: @reminders })
  claim @reminders == (old @reminders).filter(reminder => reminder != removed)

  @reminders.retain(reminder => reminder != removed)
}

// The draft becomes the latest reminder, and a blank page takes its place.
pub fn Chase.mark_sent(edit self, today: Date) {
  spec is_blank = (old @draft.text).is_blank()
  claim if is_blank { identical(self, old self) }

  // The letter is filed byte for byte, and no other reminder is lost or changed.
  claim if not is_blank {
    @draft.text == "" and @reminders.size == (old @reminders).size + 1 and any filed in @reminders {
      filed.text == old @draft.text and filed.sent == today and not (old @reminders).has(filed)
    }
  }

  claim every reminder in old @reminders { @reminders.has(reminder) }

  // So it's the one that the next letter is measured against, even if another was sent that day.
  claim if not is_blank and (every reminder in old @reminders { reminder.sent <= today }) {
    @reminders.last()?.text == old @draft.text
  }

  if @draft.text.is_blank() { return }
  @put_reminder(none, today, copy @draft.text)
  @draft = Draft("")
}

// A blank draft begins as the latest reminder, less any warnings.
pub fn Chase.start_from_last(edit self) {
  spec is_blank = (old @draft.text).is_blank()
  claim if not is_blank or @reminders.is_empty() { identical(self, old self) }
  claim @reminders == old @reminders
  claim has_nothing_unchosen(old @draft.text, @draft.text, none)
  claim if is_blank and @reminders.last() is some(latest) {
    @draft.text == without_warnings(latest.text, latest.sent)
      and (warns(latest.text, latest.sent) or @draft.text == latest.text)
      and not @is_example
  }

  latest = @reminders.last() else return
  if @draft.start_from(without_warnings(latest.text, latest.sent)) { @is_example = false }
}
