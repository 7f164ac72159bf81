// The letter itself, with a score after each sentence.
import icons { Icon }
import widgets/tabs
import ../desk
import ../reading/calendar { day_and_month }
import ../reading/sentence { Sentence }
import ../review/trend { sentence_benchmark, trend_between }
import ../tuning { Mode }
import ../undo_keys
import ./marked { Legend, Marked, Score }
import ./sending { Sending }
import ./starting { Starting }
import ./verdict { TrendIcon }
import ./writer { Writer }

pub view Paper() {
  // The browser's own undo knows nothing of a start from a reminder, and would replay older typing
  // into it. So each start gets a new field, whose undo keys are the page's until she types.
  var starts = 0
  var is_untyped = false

  <section class="paper" aria-label="Your letter">
    <header on.keydown.up={resume_tuning(event)} on.keydown.down={resume_tuning(event)}>
      <tabs.Tabs
        id="modes"
        aria-label="Mode"
        items={Mode.all}
        selected={tuning.mode}
        on.select={tuning.set_mode(value)}
      >
        view label(mode) { {mode.label} }
      </tabs.Tabs>
      <button
        class="ghost icon end"
        aria-label="Undo"
        data-tip="Undo"
        disabled={not desk.can_undo}
        on.click={desk.step_back()}
      >
        <Icon name={icons.undo_2}/>
      </button>
      <button
        class="ghost icon"
        aria-label="Redo"
        data-tip="Redo"
        disabled={not desk.can_redo}
        on.click={desk.step_forward()}
      >
        <Icon name={icons.redo_2}/>
      </button>
      <div class="sending"><Sending/></div>
    </header>
    <tabs.Panel id="modes">
      if desk.offers_last_reminder {
        <Starting on.start={(@starts, @is_untyped) = (@starts + 1, true)}/>
      }
      match tuning.mode {
        :write => <DraftWriter key={@starts} is_untyped={edit @is_untyped}/>
        :tune => <Tuner/>
      }
    </tabs.Panel>
    <Legend/>
  </section>
}

// A click on the Tune tab or on Undo leaves the focus in the toolbar, where the keys still work.
fn resume_tuning(key: KeyEvent) {
  if tuning.mode == :write { return }
  tuning.select(tuning.position else return)
  tuning.press(key)
}

view DraftWriter(edit is_untyped: Bool) {
  <div
    class="typing"
    on.keydown={if @is_untyped { undo_keys.press_in_field(event) }}
    on.keydown.escape={tuning.start_tuning()}
    on.input={@is_untyped = false}
  >
    <Writer
      id="draft"
      label="Draft"
      placeholder="Write it the way it comes out. You can tune it afterward."
      letter={desk.letter}
      on.write={desk.retype(value)}
    />
  </div>
}

view Tuner() {
  <div class="prose sheet" on.dblclick={tuning.start_writing()}>
    if desk.letter.sentences.is_empty() {
      <button class="link" on.click={tuning.start_writing()}>"Write something to tune"</button>
    }
    for position, sentence in desk.letter.sentences key position {
      {desk.letter.gap_before(position)}
      <TunedSentence sentence={sentence} position={position}/>
    }
  </div>
}

// It's a span because a real button can't wrap from one line to the next.
view TunedSentence(sentence: Sentence, position: Size) {
  live is_selected = tuning.position == position

  if sentence.firmness is some(firmness) {
    <span
      id="sentence-{position}"
      class="sentence"
      role="button"
      tabindex={if @is_selected { 0 } else { -1 }}
      aria-pressed={@is_selected}
      on.click={tuning.select(position)}
      on.keydown={tuning.press(event)}
      on.keydown.enter.prevent={tuning.start_writing()}
    >
      <span class="words"><Marked sentence={sentence}/></span>
      <span class="tag">
        <Score firmness={firmness}/>
        if sentence_benchmark(desk.earlier, sentence.kinds[0]) is some(before) {
          <TrendIcon change={trend_between(before.firmness, firmness)}/>
        }
      </span>
      if desk.review.undoing is some(undoing) and undoing.culprit(desk.letter) == position {
        <span class="undoes">
          <Icon name={icons.flag}/>"undoes {day_and_month(undoing.standing.due)}"
        </span>
      }
    </span>
  } else {
    <Marked sentence={sentence}/>
  }
}
