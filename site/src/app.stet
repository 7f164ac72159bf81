// An editor for overdue payment letters, which measures how firm they are.
import widgets/dialog
import widgets/shortcuts { Command }
import widgets/toasts
import widgets/tooltips
import ./desk
import ./tuning
import ./views/checklist { Checklist }
import ./views/consequences_panel { ConsequencesPanel }
import ./views/ladder_panel { LadderPanel }
import ./views/masthead { Masthead }
import ./views/paper { Paper }
import ./views/reminders { Reminders }
import ./views/strands { Strands }
import ./views/verdict { Verdict }

type Shortcut = undo | redo

const commands = [
  Command { id: Shortcut.undo, label: "Undo", keys: "mod+z" },
  Command { id: Shortcut.redo, label: "Redo", keys: "mod+shift+z" },
]

view Page() {
  var listener = shortcuts.Listener()

  // With a sentence in focus, the arrow keys work from the first moment.
  task focus_letter { tuning.start_tuning() }

  fn press(key: KeyEvent) {
    shortcut = @listener.press(key, commands) else return
    match shortcut {
      :undo => desk.step_back()
      :redo => desk.step_forward()
    }
  }

  <div class="app" on.keydown={press(event)}>
    <Masthead/>
    <main class="desk">
      <div class="column writing"><Verdict/><Paper/><Checklist/></div>
      <div class="column tools"><LadderPanel/><ConsequencesPanel/></div>
      <div class="column past"><Reminders/><Strands/></div>
    </main>
    <dialog.ConfirmDialog/>
    <toasts.ToastList/>
    <tooltips.Tooltips/>
  </div>
}
