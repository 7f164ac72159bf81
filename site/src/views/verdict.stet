// Says whether this letter steps up or backs down.
import icons { Icon }
import ../desk
import ../reading/firmness { Firmness, band_of }
import ../review/trend { Benchmark, Trend, letter_benchmark, trend_between }

pub view Verdict() {
  <section class="verdict" aria-label="Verdict">
    if desk.letter.firmness() is some(firmness) {
      <div class="postmark" data-band={band_of(firmness).name}>
        <b>"{firmness}"</b>
        <small>{band_of(firmness).label}</small>
      </div>
      <hgroup>
        if letter_benchmark(desk.earlier) is some(before) {
          change = trend_between(before.firmness, firmness)
          <h2>{change.label}<TrendIcon change={change}/></h2>
          <p>"This letter is {comparison(firmness, before)}."</p>
        } else {
          <h2>"A first reminder"</h2>
          <p>"Aim for Clear, which leaves room to step up."</p>
        }
      </hgroup>
    } else {
      <hgroup>
        <h2>"Nothing to measure yet"</h2>
        <p>"Say what you’re owed, and the letter gets a firmness from 0 to 100."</p>
      </hgroup>
    }
    <div class="stamp" class.ready={desk.review.is_ready()} role="status">
      {desk.review.stamp()}
    </div>
  </section>
}

pub view TrendIcon(change: Trend) {
  <span class="trend" data-trend={change.name}>
    match change {
      :backs_down | :calms_down => <Icon name={icons.arrow_down_right}/>
      :holds => <Icon name={icons.equal}/>
      :steps_up => <Icon name={icons.arrow_up_right}/>
      :lurches => <Icon name={icons.chevrons_up}/>
    }
  </span>
}

// As in "10 points softer than reminder 2".
pub fn comparison(firmness: Firmness, before: Benchmark) -> Text {
  rise = firmness - before.firmness
  if rise == 0 { return "as firm as reminder {before.reminder}" }
  way = if rise > 0 { "firmer" } else { "softer" }
  "{rise.abs().with_noun("point", "points")} {way} than reminder {before.reminder}"
}
