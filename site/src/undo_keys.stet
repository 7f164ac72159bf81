// The keys for Undo and Redo.
import widgets/shortcuts { Command }
import ./desk

type Step = undo | redo

const commands = [
  Command { id: Step.undo, label: "Undo", keys: "mod+z" },
  Command { id: Step.redo, label: "Redo", keys: "mod+shift+z" },
]

var listener = shortcuts.Listener()

// This leaves a text field its own undo.
pub fn press(key: KeyEvent) { run(@listener.press(key, commands) else return) }

// This takes the keys away from the text field that they're pressed in.
pub fn press_in_field(key: KeyEvent) {
  keys = shortcuts.keys_of(key) else return
  run(commands.first_where(command => command.keys == keys)?.id else return)
  key.prevent_default()
}

fn run(step: Step) {
  match step {
    :undo => desk.step_back()
    :redo => desk.step_forward()
  }
}
