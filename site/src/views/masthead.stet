// The page's title, the way to clear the desk, and word of any letters that couldn't be read.
import widgets/dialog
import ../desk
import ../tuning

action start_afresh() {
  skip if running

  if desk.has_own_words() {
    detail = "This clears your draft and your earlier reminders."
    if not await dialog.confirm(
      "Chase another invoice?",
      detail,
      accept: "Clear them",
      is_destructive: true,
    ) {
      return
    }
  }

  desk.clear()
  tuning.start_new_letter()
}

pub view Masthead() {
  <header class="masthead">
    <hgroup>
      <h1>"Firm " <em>"but"</em> " Friendly"</h1>
      <p>"Ask for your money without groveling, and without exploding."</p>
    </hgroup>
    <div class="row">
      <small class="muted">
        if desk.is_example {
          "Mina’s letters are an example."
        } else {
          "Your letters stay in this browser."
        }
      </small>
      <button
        class="small"
        class.primary={desk.is_example}
        disabled={desk.is_empty}
        on.click={start_afresh()}
      >
        if desk.is_example { "Start my own" } else { "Start afresh" }
      </button>
    </div>
  </header>
  if desk.is_unreadable {
    <p class="alert warning unreadable" role="alert">
      "Your saved letters couldn’t be read. The letters below are only an example."
    </p>
  }
}
