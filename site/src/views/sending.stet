// The page sends nothing itself. She copies the letter into her mail, and then files it here.
import icons { Icon }
import widgets/toasts
import ../desk
import ../tuning

action copy_letter() {
  skip if running

  if not await Clipboard.write(desk.draft.text) {
    toasts.show("This browser wouldn’t copy it. You can select the text under Write.", kind: :error)
  } else if desk.review.is_ready() {
    toasts.show("Copied. Paste it into your mail.", kind: :success)
  } else {
    toasts.show("Copied, though it isn’t ready yet.")
  }
}

fn mark_sent() {
  // Nothing touches the letter on its way to being filed.
  claim desk.mark_sent.calls.size == 1 and desk.keep.calls.size == 1

  desk.mark_sent()
  toasts.show("Filed as reminder {desk.reminders.size}. The next letter is measured against it.")
  tuning.start_new_letter()
}

pub view Sending() {
  live is_blank = desk.draft.text.is_blank()

  <button class="ghost small" disabled={@is_blank} on.click={mark_sent()}>"Mark as sent"</button>
  <button
    class="small"
    class.primary={desk.review.is_ready()}
    disabled={@is_blank}
    on.click={copy_letter()}
  >
    <Icon name={icons.clipboard_copy}/>"Copy letter"
  </button>
}
