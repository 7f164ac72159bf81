// The only place where the page puts a consequence into the letter.
import ../desk
import ../reading/consequences { Consequence }
import ../tuning

pub view ConsequencesPanel() {
  <section class="panel">
    <h2>"If they still don’t pay"</h2>
    <p class="muted">
      "Tuning never adds a consequence. Choose one only if you’d go through with it, and your terms allow it."
    </p>
    <ul>
      for consequence in Consequence.all { <Choice consequence={consequence}/> }
    </ul>
  </section>
}

// A claim in app.stet ties the consequence that's passed on as chosen to this label.
fn add_label(consequence: Consequence) -> Text { "Add: {consequence.label}" }

view Choice(consequence: Consequence) {
  live position = desk.letter.find_threat(consequence)
  live last_warning =
    desk.earlier.find_last_where(letter => letter.find_threat(consequence) is not none)

  <li class="choice" class.chosen={@position is not none}>
    <span>
      <span class="name">{consequence.label}</span>
      if @position is none and @last_warning is some(index) {
        <small>"Reminder {index + 1} warned of this. This letter drops it."</small>
      }
    </span>
    if @position is some(at) {
      <button
        class="link"
        aria-label="In your letter: {consequence.label}"
        on.click={tuning.select(at)}
      >
        "In your letter"
      </button>
    } else {
      <button
        class="small"
        aria-label={add_label(consequence)}
        on.click={tuning.add(consequence.sentence, chosen: consequence)}
      >
        "Add"
      </button>
    }
  </li>
}
