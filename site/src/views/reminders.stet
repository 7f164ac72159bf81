// The reminders that have already been sent.
import icons { Icon }
import ../chase { Reminder }
import ../desk
import ../reading/calendar { day_and_month }
import ../reading/letter { Letter }
import ../review/undoing { find_undoing }
import ./marked { Score }
import ./reminder_dialog { ReminderDialog }
import ./staircase { Staircase }

type Editing = nothing | new | saved(Reminder)

pub view Reminders() {
  var editing = Editing.nothing

  <section class="panel">
    <h2>"What you’ve sent so far"</h2>
    <Staircase/>
    if desk.earlier.is_empty() {
      <p class="muted">
        "Nothing yet. If you’ve chased this invoice before, paste those letters in to measure this one against them."
      </p>
    }
    for index, reminder in desk.reminders {
      <ReminderCard
        letter={desk.earlier[index]}
        index={index}
        on.open={@editing = :saved(reminder)}
      />
    }
    <button class="small" on.click={@editing = :new}>
      <Icon name={icons.clipboard_paste}/>"Paste a reminder"
    </button>
    match @editing {
      :nothing => {}
      :new => <ReminderDialog key={0} reminder={none} on.close={@editing = :nothing}/>
      :saved(reminder) => <ReminderDialog
        key={reminder.id}
        reminder={reminder}
        on.close={@editing = :nothing}
      />
    }
  </section>
}

view ReminderCard(letter: Letter, index: Size, on.open) {
  <button class="plain reminder" on.click={on.open()}>
    <span>
      <b>"Reminder {index + 1}"</b>
      <small>
        "Sent {day_and_month(letter.sent)}, "
        if letter.due() is some(due) { "due {day_and_month(due)}" } else { "no deadline" }
      </small>
      if find_undoing(letter, desk.earlier[..index]) is some(undoing) {
        <small class="undid">"Quietly undid reminder {undoing.standing.reminder}’s deadline"</small>
      }
    </span>
    if letter.firmness() is some(firmness) { <Score firmness={firmness}/> }
  </button>
}
