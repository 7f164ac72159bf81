// The letters that are on the desk. Views read them, and change them only through this file.
import locale
import time { Date }
import extra/undo
import ./chase { Chase }
import ./example { example_chase }
import ./reading/letter { Letter }

pub var today = local_today()
var current = example_chase(local_today())
var history = undo.History<Chase>.new(max_steps: 200)

pub live draft = @current.draft
pub live letter = Letter(@draft.text, @today)
pub live can_undo = @history.can_undo()
pub live can_redo = @history.can_redo()

fn local_today() -> Date { locale.local_date(Clock.now()) else time.date(Clock.now()) }

// Makes one step that Undo can take back. A change that's refused makes none.
fn change(make: fn(edit Chase)) { @history.change(edit @current, make) }

pub fn reword(position: Size, wording: Str) { change(it => _ = it.draft.reword(position, wording)) }

pub fn cut(position: Size) { change(it => _ = it.draft.cut(position)) }

pub fn step_back() { @history.undo(edit @current) }

pub fn step_forward() { @history.redo(edit @current) }
