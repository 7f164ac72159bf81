// The page's title, the way out of the example, and word of any letters that couldn't be read.
import ../desk
import ../tuning

fn start_own() {
  desk.replace_example()
  tuning.start_new_letter()
}

pub view Masthead() {
  <header class="masthead">
    <hgroup>
      <h1>"Firm " <em>"but"</em> " Friendly"</h1>
      <p>"Ask for your money without groveling, and without exploding."</p>
    </hgroup>
    <div class="row">
      <small class="muted">
        if desk.is_example {
          "Mina’s letters are an example."
        } else {
          "Your letters stay in this browser."
        }
      </small>
      if desk.is_example {
        <button class="small primary" on.click={start_own()}>"Start my own"</button>
      }
    </div>
  </header>
  if desk.is_unreadable {
    <p class="alert warning unreadable" role="alert">
      "Your saved letters couldn’t be read. The letters below are only an example."
    </p>
  }
}
