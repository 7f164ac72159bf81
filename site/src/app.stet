// An editor for overdue payment letters, which measures how firm they are.
import widgets/dialog
import widgets/toasts
import widgets/tooltips
import ./desk
import ./example { example_invoice }
import ./ledger/book { Book }
import ./reading/consequences { Consequence }
import ./review/readiness { Review }
import ./tone/draft { Draft }
import ./tuning
import ./undo_keys
import ./views/checklist { Checklist }
import ./views/consequences_panel { ConsequencesPanel }
import ./views/invoice_bar { InvoiceBar }
import ./views/ladder_panel { LadderPanel }
import ./views/masthead { Masthead }
import ./views/paper { Paper }
import ./views/reminders { Reminders }
import ./views/strands { Strands }
import ./views/verdict { Verdict }

// These claims cover every handler, action and task, including any that's added later.

// Text that hasn't been past the draft's guard comes only from the field that she types in, or
// from the example on a first visit.
claim never uses Draft.retype except [paper.DraftWriter, example_invoice]
claim never uses example_invoice except [desk.example]
claim before Draft.new(text) { text == "" }

// A consequence counts as chosen only if it comes from the view that drew its Add button.
claim before Draft.add(_, _, sentence, chosen) {
  chosen is none or any consequences_panel.add_label(offered) returned _ {
    chosen == offered and is_stock(sentence, offered)
  }
}

spec fn is_stock(sentence: Str, consequence: Consequence) -> Bool {
  sentence == consequence.sentence
}

// Nothing is saved but by these. `open` saves only which invoice is open, and the others each call
// a method of the book, which claims that it leaves the other invoices alone.
claim never uses Storage.set except [
  desk.open,
  desk.keep,
  desk.add_invoice,
  desk.replace_example,
  desk.delete_invoice,
  desk.set_details,
  desk.pay,
  desk.remove_payment,
]

// Only these change an invoice's letters, and all but Undo and Redo claim what becomes of the
// draft.
claim never uses Book.set_chase except [desk.keep]

claim never uses desk.keep except [
  desk.retype,
  desk.reword,
  desk.cut,
  desk.add,
  desk.mark_sent,
  desk.start_from_last,
  desk.put_reminder,
  desk.remove_reminder,
  desk.step_back,
  desk.step_forward,
]

// An invoice of her own is erased only once she has agreed to it.
claim never uses Book.remove except [desk.delete_invoice, Book.replace_example]
claim before desk.delete_invoice(_) { dialog.confirm returned true }

// There's one review, so the stamp and the checklist can't go by different ones.
claim never uses Review.new except [desk.review_draft]

view Page() {
  // With a sentence in focus, the arrow keys work from the first moment.
  task focus_letter { tuning.start_tuning() }

  <div class="app" on.keydown={undo_keys.press(event)}>
    <Masthead/>
    <InvoiceBar/>
    // If another tab deletes this invoice, the key keeps her typing from running on into the next.
    <main class="desk" key={desk.open_id}>
      <div class="column writing"><Verdict/><Paper/><Checklist/></div>
      <div class="column tools"><LadderPanel/><ConsequencesPanel/></div>
      <div class="column past"><Reminders/><Strands/></div>
    </main>
    <dialog.ConfirmDialog/>
    <toasts.ToastList/>
    <tooltips.Tooltips/>
  </div>
}
