// Which sentence is being tuned, and its ladder.
import widgets/toasts
import ./desk
import ./reading/consequences { Consequence }
import ./review/additions { place_to_add }
import ./tone/ladder { Direction, Ladder, Rung }

pub table Mode | label: Str {
  write        | "Write"
  tune         | "Tune"
}

pub var mode = Mode.tune
var picked: Size? = none

// Until a sentence is picked, the request is selected, since it matters most.
pub live position: Size? = if @picked is some(at) and is_scored(at) {
  at
} else {
  sentences = desk.letter.sentences
  sentences.find_where(it => it.ask is not none)
    else sentences.find_where(it => it.firmness is not none)
}

pub live sentence = @position.map(at => desk.letter.sentences[at])

pub live current_ladder =
  @position.map(at => Ladder(desk.draft, at, desk.letter.sentences[at], desk.invoice_key))

pub live can_cut = @position is some(at) and desk.draft.can_cut(at, desk.invoice_key)

fn is_scored(at: Int) -> Bool { desk.letter.sentences.get(at)?.firmness is not none }

pub fn set_mode(chosen: Mode) { @mode = chosen }

// The caret goes to the end of the selected sentence.
pub fn start_writing() {
  @mode = :write
  Window.focus("draft")
  Window.place_caret("draft", desk.draft.text[..(@sentence?.span.end else 0)])
}

pub fn start_new_letter() {
  @picked = none
  start_writing()
}

pub fn start_on_invoice() {
  @picked = none
  start_tuning()
}

pub fn start_tuning() {
  if @position is some(at) { select(at) } else { start_writing() }
}

pub fn select(at: Size) {
  (@mode, @picked) = (:tune, at)
  Window.focus("sentence-{at}")
}

// Goes to the nearest scored sentence before or after this one, if there is one.
pub fn select_neighbor(offset: Int) {
  var at: Int = (@position else return) + offset
  while 0 <= at < desk.letter.sentences.size {
    if is_scored(at) { return select(Size(at)) }
    at += offset
  }
}

pub fn next_rung(direction: Direction) -> Rung? {
  (try @current_ladder).step(try @sentence?.firmness, direction)
}

pub fn climb(direction: Direction) {
  if next_rung(direction) is some(rung) { use_wording(rung.text) }
}

pub fn use_wording(wording: Str) {
  at = @position else return
  @picked = at
  desk.reword(at, wording)
}

pub fn cut() {
  desk.cut(@position else return)
  start_tuning()
}

// The new sentence is selected, ready to be tuned.
pub fn add(text: Str, after: Size? = none, chosen: Consequence? = none) {
  before = copy desk.draft.text
  desk.add(after else place_to_add(desk.letter), text, chosen)
  if desk.draft.text == before {
    toasts.show("Adding that would change how the rest reads. You can type it under Write.")
    return
  }

  if desk.letter.sentences.find_last_where(it => it.text == text) is some(at) { select(at) }
}

pub fn rewrite(at: Size) {
  @picked = at
  start_writing()
}

// Up and Down move the sentence along its ladder, and Left and Right go to another sentence.
pub fn press(key: KeyEvent) {
  if key.ctrl or key.meta or key.alt or key.shift { return }
  match key.key {
    "ArrowUp" => climb(:firmer)
    "ArrowDown" => climb(:gentler)
    "ArrowLeft" => select_neighbor(-1)
    "ArrowRight" => select_neighbor(1)
    else => return
  }

  key.prevent_default()
}
