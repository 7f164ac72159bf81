// An editor for overdue payment letters, which measures how firm they are.
import widgets/dialog
import widgets/shortcuts { Command }
import widgets/toasts
import widgets/tooltips
import ./desk
import ./example { example_chase }
import ./reading/consequences { Consequence }
import ./review/readiness { Review }
import ./tone/draft { Draft }
import ./tuning
import ./views/checklist { Checklist }
import ./views/consequences_panel { ConsequencesPanel }
import ./views/ladder_panel { LadderPanel }
import ./views/masthead { Masthead }
import ./views/paper { Paper }
import ./views/reminders { Reminders }
import ./views/strands { Strands }
import ./views/verdict { Verdict }

// These claims cover every handler, action and task, including any that's added later.

// Text that hasn't been past the draft's guard comes only from the field that she types in, or
// from the example on a first visit.
claim never uses Draft.retype except [paper.DraftWriter, example_chase]
claim never uses example_chase except [desk.example]
claim before Draft.new(text) { text == "" }

// A consequence counts as chosen only if it comes from the view that drew its Add button.
claim before Draft.add(_, _, sentence, chosen) {
  chosen is none or any consequences_panel.add_label(offered) returned _ {
    chosen == offered and is_stock(sentence, offered)
  }
}

spec fn is_stock(sentence: Str, consequence: Consequence) -> Bool {
  sentence == consequence.sentence
}

// Nothing is saved but by these, and all but Undo and Redo claim what becomes of the draft.
claim never uses Storage.set except [desk.keep]

claim never uses desk.keep except [
  desk.retype,
  desk.reword,
  desk.cut,
  desk.add,
  desk.mark_sent,
  desk.put_reminder,
  desk.remove_reminder,
  desk.clear,
  desk.step_back,
  desk.step_forward,
]

// Her own letters are cleared only once she has agreed to it.
claim before desk.clear() {
  dialog.confirm returned true or desk.has_own_words returned false
}

// There's one review, so the stamp and the checklist can't go by different ones.
claim never uses Review.new except [desk.review_draft]

type Shortcut = undo | redo

const commands = [
  Command { id: Shortcut.undo, label: "Undo", keys: "mod+z" },
  Command { id: Shortcut.redo, label: "Redo", keys: "mod+shift+z" },
]

view Page() {
  var listener = shortcuts.Listener()

  // With a sentence in focus, the arrow keys work from the first moment.
  task focus_letter { tuning.start_tuning() }

  fn press(key: KeyEvent) {
    shortcut = @listener.press(key, commands) else return
    match shortcut {
      :undo => desk.step_back()
      :redo => desk.step_forward()
    }
  }

  <div class="app" on.keydown={press(event)}>
    <Masthead/>
    <main class="desk">
      <div class="column writing"><Verdict/><Paper/><Checklist/></div>
      <div class="column tools"><LadderPanel/><ConsequencesPanel/></div>
      <div class="column past"><Reminders/><Strands/></div>
    </main>
    <dialog.ConfirmDialog/>
    <toasts.ToastList/>
    <tooltips.Tooltips/>
  </div>
}
