// What the ladders' tests share.
import ../../helpers { blank_key, today }
import ../../reading/sentence { Sentence }
import ../../tone/draft { Draft }
import ../../tone/ladder { Ladder }

// The ladder of a letter that's just this sentence.
pub fn ladder_of(text: Str) -> Ladder {
  Ladder(Draft(text), 0, Sentence.alone(text, today), blank_key)
}

// Each rung's score and wording, from the gentlest up.
pub fn rungs(text: Str) -> List<(Int, Text)> {
  ladder_of(text).rungs.map(rung => (Int(rung.firmness), copy rung.text))
}

pub fn rung_texts(text: Str) -> List<Text> { ladder_of(text).rungs.map(rung => copy rung.text) }
