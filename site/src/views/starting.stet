// Offers to begin a blank letter from the last reminder.
import icons { Icon }
import widgets/toasts
import ../desk
import ../tuning

fn start_from_last() {
  desk.start_from_last()
  if desk.draft.text != desk.reminders.last()?.text {
    toasts.show(
      "Reminder {desk.reminders.size} warned of a consequence, so that part was left out. Add it again if you still mean it.",
      duration: 12s,
    )
  }

  tuning.start_new_letter()
}

pub view Starting(on.start) {
  <button
    class="primary starting"
    on.click={
      on.start()
      start_from_last()
    }
  >
    <Icon name={icons.history}/>"Start from my last reminder"
  </button>
}
