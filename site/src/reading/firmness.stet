// The scale that sentences and letters are measured on.

pub type Firmness = Int where 0 <= it <= 100

// A band runs from its own `from` up to the next band's.
pub table Band | label: Str   | from: Firmness {
  apologetic   | "Apologetic" | 0
  soft         | "Soft"       | 25
  clear        | "Clear"      | 48
  firm         | "Firm"       | 65
  furious      | "Furious"    | 88
}

pub fn band_of(firmness: Firmness) -> Band {
  Band.all.last_where(band => band.from <= firmness) else panic("the lowest band starts at 0")
}

// Only anger reaches the top band, so a sentence can be as firm as it likes and stay out of it.
pub fn score(points: Int, is_angry: Bool) -> Firmness {
  claim (result >= Band.furious.from) == is_angry

  furious = Band.furious.from
  if is_angry { (furious + points / 10).clamp(furious, 100) } else { points.clamp(1, furious - 1) }
}

expect [0, 24, 25, 64, 65, 100].map(n => band_of(n))
  == [:apologetic, :apologetic, :soft, :clear, :firm, :furious]
