// Where an earlier reminder is pasted in, read again or removed.
import time { Date }
import widgets/dialog
import ../chase { Reminder }
import ../desk
import ../reading/letter { Letter }
import ./marked { Legend }
import ./writer { Writer }

// A stray click outside mustn't throw away what's been pasted, so it's an AlertDialog.
pub view ReminderDialog(reminder: Reminder?, on.close) {
  var text: Text = reminder?.text else ""
  var sent: Date? = reminder?.sent
  var problem = ""

  live title = if reminder is none { "Paste an earlier reminder" } else { "An earlier reminder" }

  fn save() {
    if @text.is_blank() {
      @problem = "Paste the reminder’s text first."
    } else if @sent is some(day) and day <= desk.today {
      desk.put_reminder(reminder, day, @text)
      on.close()
    } else {
      @problem = "Give the day you sent it, which can’t be after today."
    }
  }

  fn remove(opened: Reminder) {
    desk.remove_reminder(opened)
    on.close()
  }

  // Escape keeps her text when she leaves the draft's field, so she may expect that here too.
  action dismiss() {
    skip if running

    is_changed = @text != (reminder?.text else "") or @sent != reminder?.sent
    if not is_changed
        or await dialog.confirm(
          "Discard your changes?",
          accept: "Discard",
          decline: "Keep editing",
          is_destructive: true,
        ) {
      await on.close()
    }
  }

  <dialog.AlertDialog class="reminder-dialog" aria-label={@title} on.close={dismiss()}>
    <form on.submit={save()} on.input={@problem = ""}>
      <h2>{@title}</h2>
      <Writer
        id="reminder"
        label="What you wrote"
        placeholder="Paste what you wrote, without any replies quoted below it."
        letter={Letter(@text, @sent else desk.today)}
        on.write={@text = value}
      />
      <Legend/>
      <label>
        "Sent on"
        <input type="date" aria-label="Sent on" value={edit @sent}/>
        <small>"A deadline such as “by Friday” is counted from this day."</small>
      </label>
      if not @problem.is_empty() { <p class="danger" role="alert">{@problem}</p> }
      <footer>
        if reminder is some(saved) {
          <button type="button" class="ghost danger" on.click={remove(saved)}>"Remove"</button>
        }
        <button type="button" on.click={on.close()}>"Cancel"</button>
        <button class="primary">"Save reminder"</button>
      </footer>
    </form>
  </dialog.AlertDialog>
}
