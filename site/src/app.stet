// An editor for overdue payment letters, which measures how firm they are.
import widgets/shortcuts { Command }
import widgets/tooltips
import ./desk
import ./tuning
import ./views/checklist { Checklist }
import ./views/consequences_panel { ConsequencesPanel }
import ./views/ladder_panel { LadderPanel }
import ./views/paper { Paper }
import ./views/reminders { Reminders }
import ./views/strands { Strands }
import ./views/verdict { Verdict }

type Shortcut = undo | redo

const commands = [
  Command { id: Shortcut.undo, label: "Undo", keys: "mod+z" },
  Command { id: Shortcut.redo, label: "Redo", keys: "mod+shift+z" },
]

view Page() {
  var listener = shortcuts.Listener()

  // With a sentence in focus, the arrow keys work from the first moment.
  task focus_letter { tuning.start_tuning() }

  fn press(key: KeyEvent) {
    shortcut = @listener.press(key, commands) else return
    match shortcut {
      :undo => desk.step_back()
      :redo => desk.step_forward()
    }
  }

  <div class="app" on.keydown={press(event)}>
    <header class="masthead">
      <hgroup>
        <h1>"Firm " <em>"but"</em> " Friendly"</h1>
        <p>"Ask for your money without groveling, and without exploding."</p>
      </hgroup>
    </header>
    <main class="desk">
      <div class="column writing"><Verdict/><Paper/><Checklist/></div>
      <div class="column tools"><LadderPanel/><ConsequencesPanel/></div>
      <div class="column past"><Reminders/><Strands/></div>
    </main>
    <tooltips.Tooltips/>
  </div>
}
