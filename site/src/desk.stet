// The letters that are on the desk. Views read them, and change them only through this file.
import locale
import storage
import time { Date }
import extra/undo
import ./chase { Chase, Reminder }
import ./example { example_chase }
import ./reading/consequences { Consequence }
import ./reading/letter { Letter }
import ./review/readiness { Review }
import ./tone/draft as drafts { Draft }
import ./typing { loses_much }

pub var today = local_today()
var example = example_chase(local_today())
var history = undo.History<Chase>.new(max_steps: 200)

// During a spell of typing, this is the desk as it was when the letter was at its longest.
var fullest: Chase? = none

live store = storage.slot("chase", @example, on.outside_change: forget_history())

pub live draft = @store.value.draft
pub live letter = Letter(@draft.text, @today)
pub live reminders = @store.value.reminders
pub live earlier = @reminders.map(reminder => Letter(reminder.text, reminder.sent))
pub live review = review_draft()
pub live is_example = @store.value.is_example
pub live is_unreadable = @store.is_unreadable
pub live is_empty = @reminders.is_empty() and @draft.text.is_blank()
pub live can_undo = @history.can_undo()
pub live can_redo = @history.can_redo()

pub fn has_own_words() -> Bool {
  claim last load returned saved and result != saved.is_example

  not load().is_example
}

fn review_draft() -> Review { Review(@letter, @earlier) }

fn local_today() -> Date { locale.local_date(Clock.now()) else time.date(Clock.now()) }

// A due date can go by while the page is open.
task follow_calendar {
  loop {
    await sleep(1m)
    if @today != local_today() { @today = local_today() }
  }
}

// Makes one step that Undo can take back. A change that's refused makes none.
fn change(make: fn(edit Chase)) { save(it => @history.change(edit it, make)) }

fn save(make: fn(edit Chase)) {
  var next = load()
  make(edit next)
  keep(next)
  @fullest = none
}

// The claims name these two, to say what goes into a change and what comes out of it.
fn load() -> Chase { @store.value }

fn keep(next: Chase) { @store.set(next) }

spec fn is_saved(given: Draft) -> Bool { last load returned saved and given == saved.draft }

// Her own letters never get the example's mark back, which would let them be cleared unasked.
spec fn keeps_reminders(next: Chase) -> Bool {
  last load returned saved
    and next.reminders == saved.reminders
    and (saved.is_example or not next.is_example)
}

spec fn keeps_all_but(next: Chase, opened: Reminder?) -> Bool {
  last load returned saved
    and every reminder in saved.reminders { opened == reminder or next.reminders.has(reminder) }
}

fn forget_history() {
  @history.clear()
  @fullest = none
}

// A spell of typing is one step, until she deletes or types over much of what it added.
pub fn retype(text: Str) {
  claim keep.calls.size == 1
  claim before keep(next) {
    next.draft.text == text and keeps_reminders(next) and not next.is_example
  }

  before = copy @fullest else load()
  is_new_step = @fullest is none or loses_much(before.draft.text, text)
  if is_new_step { @history.record(before) }
  save(it => it.retype(text))
  @fullest = if is_new_step or text.size >= before.draft.text.size { load() } else { before }
}

pub fn reword(position: Size, wording: Str) {
  claim Draft.reword.calls.size == 1 and keep.calls.size == 1
  claim before Draft.reword(given, at, text) {
    is_saved(given) and at == position and text == wording
  }

  claim before keep(next) {
    keeps_reminders(next) and any Draft.reword(left) returned _ { next.draft == left }
  }

  change(it => _ = it.draft.reword(position, wording))
}

pub fn cut(position: Size) {
  claim Draft.cut.calls.size == 1 and keep.calls.size == 1
  claim before Draft.cut(given, at) { is_saved(given) and at == position }
  claim before keep(next) {
    keeps_reminders(next) and any Draft.cut(left) returned _ { next.draft == left }
  }

  change(it => _ = it.draft.cut(position))
}

pub fn add(position: Size, sentence: Str, chosen: Consequence?) {
  claim Draft.add.calls.size == 1 and keep.calls.size == 1
  claim before Draft.add(given, at, text) {
    is_saved(given) and at == position and text == sentence
  }

  claim before keep(next) {
    keeps_reminders(next) and any Draft.add(left) returned _ { next.draft == left }
  }

  change(it => _ = it.draft.add(position, sentence, chosen))
}

// `opened` is the reminder as she saw it, which another tab may have changed or removed since.
pub fn put_reminder(opened: Reminder?, sent: Date, text: Str) {
  claim before keep(next) { is_saved(next.draft) and keeps_all_but(next, opened) }
  claim keep.calls.size == 1
  claim before keep(next) {
    not next.is_example and any put in next.reminders { put.text == text and put.sent == sent }
  }

  change(it => it.put_reminder(opened, sent, text))
}

pub fn remove_reminder(opened: Reminder) {
  claim before keep(next) { is_saved(next.draft) and keeps_all_but(next, opened) }

  change(it => it.remove_reminder(opened))
}

pub fn mark_sent() {
  claim Chase.mark_sent.calls.size == 1 and keep.calls.size == 1
  claim before Chase.mark_sent(given) { last load returned saved and given == saved }
  claim before keep(next) {
    any Chase.mark_sent(filed) returned _ { next == filed }
  }

  change(it => it.mark_sent(@today))
}

pub fn clear() {
  claim before keep(next) { next.draft.text == "" and next.reminders.is_empty() }

  change(it => it = Chase {})
}

pub fn step_back() { save(it => _ = @history.undo(edit it)) }

pub fn step_forward() { save(it => _ = @history.redo(edit it)) }
