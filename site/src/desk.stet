// The book, and the invoice that's open on the desk. Views read them, and change them only through
// this file.
import locale
import storage
import time { Date }
import extra/undo
import widgets/toasts
import ./chase { Chase, Reminder }
import ./example { example_invoice }
import ./ledger/account as accounts { Details, Payment, number_key }
import ./ledger/book { Book }
import ./ledger/listing { Line, deadline_of, in_order, state_of }
import ./reading/consequences { Consequence }
import ./reading/letter { Letter }
import ./review/readiness { Review }
import ./tone/draft as drafts { Draft }
import ./typing { loses_much }

const open_key = "open-invoice"

// An invoice's steps for Undo, and its letters as this tab last left them.
data Trail { history: undo.History<Chase>, left: Chase }

pub var today = local_today()
var example = example_invoice(local_today())
var trails = Map<Int, Trail>()

// During a spell of typing, this is the desk as it was when the letter was at its longest.
var fullest: Chase? = none

// A reload goes back to this tab's own invoice, and a new tab starts on the last one opened.
var chosen_id = (Storage.get(:session, open_key) else Storage.get(:local, open_key))?.to_int()

live store = storage.slot("chase", Book(@example), on.outside_change: follow_other_tab())

pub live invoices = @store.value.invoices

pub live open_id: Int = if @chosen_id is some(id) and @invoices.has(id) {
  id
} else {
  @invoices.keys().max() else panic("a book is never empty")
}

live invoice = @invoices[@open_id]

pub live account = @invoice.account
pub live invoice_key = number_key(@account.details.number)
pub live draft = @invoice.chase.draft
pub live letter = Letter(@draft.text, @today)
pub live reminders = @invoice.chase.reminders
pub live earlier = @reminders.map(reminder => Letter(reminder.text, reminder.sent))
pub live review = review_draft()
pub live is_example = @invoice.is_example()
pub live offers_last_reminder = @invoice.offers_last_reminder()
pub live is_unreadable = @store.is_unreadable
pub live can_undo = @trails.get(@open_id)?.history.can_undo() else false
pub live can_redo = @trails.get(@open_id)?.history.can_redo() else false

// Reading every reminder is slow, so it's done only when one of them has changed.
live all_reminders = Map.of(@invoices.keys(), id => (id, copy @invoices[id].chase.reminders))
live deadlines = Map.of(@all_reminders.keys(), id => (id, deadline_of(@all_reminders[id])))

pub live lines = in_order(@invoices.map((id, it) => Line {
  id,
  state: state_of(it.account, @deadlines[id], @today),
}))

fn review_draft() -> Review { Review(@letter, @earlier, @account) }

fn local_today() -> Date { locale.local_date(Clock.now()) else time.date(Clock.now()) }

// A due date can go by while the page is open.
task follow_calendar {
  loop {
    await sleep(1m)
    if @today != local_today() { @today = local_today() }
  }
}

// Whichever invoice opens is then the chosen one, so that another tab's new one can't displace it.
task remember_open_invoice {
  restart on @open_id

  open(@open_id)
}

pub fn open(id: Int) {
  (@chosen_id, @fullest) = (id, none)
  _ = Storage.set(:session, open_key, "{id}")
  _ = Storage.set(:local, open_key, "{id}")
}

// Undo mustn't erase another tab's work, so the invoices whose letters it changed lose their steps.
fn follow_other_tab() {
  @trails.retain((id, trail) => @invoices.get(id)?.chase == trail.left)
  if not @trails.has(@open_id) { @fullest = none }
  if @chosen_id != @open_id and not @is_unreadable {
    toasts.show("The invoice that was open here has been deleted in another tab.")
  }
}

// Makes one step that Undo can take back. A change that's refused makes none.
fn change(make: fn(edit Chase)) { save((it, history) => history.change(edit it, make)) }

fn save(make: fn(edit Chase, edit undo.History<Chase>)) {
  var next = load()
  if not @trails.has(@open_id) {
    @trails[@open_id] = Trail { history: undo.History<Chase>.new(max_steps: 200), left: next }
  }

  make(edit next, edit @trails[@open_id].history)
  @trails[@open_id].left = next
  keep(next)
  @fullest = none
}

// The claims name these two, to say what goes into a change and what comes out of it.
fn load() -> Chase { @invoice.chase }

// The store's `change` can run other handlers, and the claims below couldn't be proved through it.
fn keep(next: Chase) {
  var book = copy @store.value
  book.set_chase(@open_id, next)
  @store.set(book)
}

spec fn is_saved(given: Draft) -> Bool { last load returned saved and given == saved.draft }

// Her own letters never get the example's mark back, which would let them be cleared unasked.
spec fn keeps_reminders(next: Chase) -> Bool {
  last load returned saved
    and next.reminders == saved.reminders
    and (saved.is_example or not next.is_example)
}

spec fn keeps_all_but(next: Chase, opened: Reminder?) -> Bool {
  last load returned saved
    and every reminder in saved.reminders { opened == reminder or next.reminders.has(reminder) }
}

// A spell of typing is one step, until she deletes or types over much of what it added.
pub fn retype(text: Str) {
  claim keep.calls.size == 1
  claim before keep(next) {
    next.draft.text == text and keeps_reminders(next) and not next.is_example
  }

  before = copy @fullest else load()
  is_new_step = @fullest is none or loses_much(before.draft.text, text)
  save((it, history) => {
    if is_new_step { history.record(before) }
    it.retype(text)
  })

  @fullest = if is_new_step or text.size >= before.draft.text.size { load() } else { before }
}

pub fn reword(position: Size, wording: Str) {
  claim Draft.reword.calls.size == 1 and keep.calls.size == 1
  claim before Draft.reword(given, at, text) {
    is_saved(given) and at == position and text == wording
  }

  claim before keep(next) {
    keeps_reminders(next) and any Draft.reword(left) returned _ { next.draft == left }
  }

  key = copy @invoice_key
  change(it => _ = it.draft.reword(position, wording, key))
}

pub fn cut(position: Size) {
  claim Draft.cut.calls.size == 1 and keep.calls.size == 1
  claim before Draft.cut(given, at) { is_saved(given) and at == position }
  claim before keep(next) {
    keeps_reminders(next) and any Draft.cut(left) returned _ { next.draft == left }
  }

  key = copy @invoice_key
  change(it => _ = it.draft.cut(position, key))
}

pub fn add(position: Size, sentence: Str, chosen: Consequence?) {
  claim Draft.add.calls.size == 1 and keep.calls.size == 1
  claim before Draft.add(given, at, text) {
    is_saved(given) and at == position and text == sentence
  }

  claim before keep(next) {
    keeps_reminders(next) and any Draft.add(left) returned _ { next.draft == left }
  }

  change(it => _ = it.draft.add(position, sentence, chosen))
}

// `opened` is the reminder as she saw it, which another tab may have changed or removed since.
pub fn put_reminder(opened: Reminder?, sent: Date, text: Str) {
  claim before keep(next) { is_saved(next.draft) and keeps_all_but(next, opened) }
  claim keep.calls.size == 1
  claim before keep(next) {
    not next.is_example and any put in next.reminders { put.text == text and put.sent == sent }
  }

  change(it => it.put_reminder(opened, sent, text))
}

pub fn remove_reminder(opened: Reminder) {
  claim before keep(next) { is_saved(next.draft) and keeps_all_but(next, opened) }

  change(it => it.remove_reminder(opened))
}

pub fn mark_sent() {
  claim Chase.mark_sent.calls.size == 1 and keep.calls.size == 1
  claim before Chase.mark_sent(given) { last load returned saved and given == saved }
  claim before keep(next) {
    any Chase.mark_sent(filed) returned _ { next == filed }
  }

  change(it => it.mark_sent(@today))
}

pub fn start_from_last() {
  claim Chase.start_from_last.calls.size == 1 and keep.calls.size == 1
  claim before Chase.start_from_last(given) { last load returned saved and given == saved }
  claim before keep(next) {
    keeps_reminders(next) and any Chase.start_from_last(left) returned _ { next == left }
  }

  change(it => it.start_from_last())
}

pub fn step_back() { save((it, history) => _ = history.undo(edit it)) }

pub fn step_forward() { save((it, history) => _ = history.redo(edit it)) }

pub fn add_invoice() {
  if @invoice == @example { return replace_example() }
  open(@store.change(it => it.add()))
}

pub fn replace_example() {
  id = @open_id
  open(@store.change(it => it.replace_example(id)))
  @trails.retain((kept, _) => @invoices.has(kept))
}

pub fn delete_invoice(id: Int) {
  @store.change(it => it.remove(id))
  @trails.swap_remove(id)
}

pub fn set_details(details: Details) {
  id = @open_id
  @store.change(it => it.set_details(id, details))
}

pub fn pay(payment: Payment) {
  (id, day) = (@open_id, @today)
  @store.change(it => it.pay(id, payment, day))
}

pub fn remove_payment(payment: Payment) {
  id = @open_id
  @store.change(it => it.remove_payment(id, payment))
}
