// Measures a letter or a sentence against the reminders that went before it.
import ../reading/firmness { Band, Firmness }
import ../reading/letter { Letter }
import ../reading/sentence { Kind }

// A reader wouldn't notice a smaller difference than this.
const noticeable = 4

// A letter that gets this much firmer at once reads as if someone else wrote it.
const lurch = 35

pub table Trend | label: Str {
  backs_down    | "Backs down"
  calms_down    | "Calms down"
  holds         | "Holds steady"
  steps_up      | "Steps up"
  lurches       | "Jumps too far"
}

pub fn trend_between(before: Firmness, now: Firmness) -> Trend {
  claim (result is :steps_up | :lurches) == (now - before >= 4)
  claim (result is :backs_down | :calms_down) == (before - now >= 4)

  if (now - before).abs() < noticeable { return :holds }
  if now < before {
    return if before >= Band.furious.from and now >= Band.clear.from {
      :calms_down
    } else {
      :backs_down
    }
  }

  is_sudden = now - before >= lurch and now >= Band.firm.from
  if is_sudden or now >= Band.furious.from { :lurches } else { :steps_up }
}

// Something to measure against. `reminder` counts from 1, as the page does.
pub data Benchmark { reminder: Int, firmness: Firmness }

// The latest reminder that has a score.
pub fn letter_benchmark(earlier: [Letter]) -> Benchmark? {
  claim every later in (result?.reminder else 0)..earlier.size { earlier[later].firmness() is none }
  claim if result is some(found) { earlier[found.reminder - 1].firmness() == found.firmness }

  for index, letter in reverse earlier {
    if letter.firmness() is some(firmness) { return Benchmark { reminder: index + 1, firmness } }
  }

  none
}

// The firmest sentence of this kind, in the latest reminder that had one.
pub fn sentence_benchmark(earlier: [Letter], kind: Kind) -> Benchmark? {
  for index, letter in reverse earlier {
    if letter.scores(kind).max() is some(firmness) {
      return Benchmark { reminder: index + 1, firmness }
    }
  }

  none
}
