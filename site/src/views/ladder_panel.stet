// The selected sentence's rewordings, with the firmest on top.
import icons { Icon }
import widgets/shortcuts { KeyCaps }
import ../desk
import ../reading/firmness { band_of }
import ../review/trend { Benchmark, sentence_benchmark }
import ../tone/casing { capitalized }
import ../tone/ladder { Rung }
import ../tuning
import ./marked { Score }
import ./verdict { comparison }

pub view LadderPanel() {
  <section class="panel ladder" aria-label="Ladder of rewordings" on.keydown={tuning.press(event)}>
    if tuning.mode == :tune
        and tuning.sentence is some(sentence)
        and tuning.current_ladder is some(ladder) {
      before = sentence_benchmark(desk.earlier, sentence.kinds[0])
      <h2>"Reword this {sentence.kinds[0].name}"</h2>
      <p class="muted">
        if before is some(benchmark) and sentence.firmness is some(firmness) {
          "{capitalized(comparison(firmness, benchmark))}’s {sentence.kinds[0].name}."
        } else {
          "There’s no earlier {sentence.kinds[0].name} to measure it against."
        }
      </p>
      <Controls/>
      <ol>
        for rung in ladder.rungs.reversed() key rung.firmness {
          <RungButton rung={rung} is_current={rung.text == sentence.text} before={before}/>
        }
      </ol>
      if ladder.rungs.size == 1 {
        <p class="muted">"There’s no safe rewording of this one. You can change it under Write."</p>
      }
      <p class="keys muted">
        <span><KeyCaps keys="up"/><KeyCaps keys="down"/>"reword"</span>
        <span><KeyCaps keys="left"/><KeyCaps keys="right"/>"pick a sentence"</span>
        <span><KeyCaps keys="enter"/>"edit"</span>
      </p>
      <p class="sr-only" role="status">"{sentence.text} Firmness {sentence.firmness else 0}."</p>
    } else {
      <h2>"Reword a sentence"</h2>
      <p class="muted">
        "When you tune your letter, each request, apology or warning gets a ladder of wordings here."
      </p>
      if tuning.position is not none {
        <button class="primary" on.click={tuning.start_tuning()}>"Start tuning"</button>
      }
    }
  </section>
}

// At the end of the ladder a button keeps the focus, so that the arrow keys go on working.
view Controls() {
  <div class="controls">
    <button
      class="small"
      aria-disabled={tuning.next_rung(:firmer) is none}
      on.click={tuning.climb(:firmer)}
    >
      <Icon name={icons.arrow_up}/>"Firmer"
    </button>
    <button
      class="small"
      aria-disabled={tuning.next_rung(:gentler) is none}
      on.click={tuning.climb(:gentler)}
    >
      <Icon name={icons.arrow_down}/>"Gentler"
    </button>
    if tuning.can_cut {
      // The selection moves on after a cut, so a double click would take a second sentence.
      <button class="small" on.click={if event.click_count < 2 { tuning.cut() }}>
        <Icon name={icons.scissors}/>"Cut it"
      </button>
    }
  </div>
}

view RungButton(rung: Rung, is_current: Bool, before: Benchmark?) {
  <li>
    <button
      class="plain rung"
      data-band={band_of(rung.firmness).name}
      aria-pressed={is_current}
      on.click={tuning.use_wording(rung.text)}
    >
      <Score firmness={rung.firmness}/>
      <span>
        <span class="wording">{rung.text}</span>
        if rung.is_own { <small>"As first written"</small> }
        if before is some(benchmark) and benchmark.firmness == rung.firmness {
          <small class="matched">"As firm as reminder {benchmark.reminder}"</small>
        }
      </span>
    </button>
  </li>
}
