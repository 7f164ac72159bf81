// Ready-made sentences, for when the writer's own is all feeling and has nothing to keep.
import ../reading/doubts { lasting_doubts }
import ../reading/phrases { Phrases }
import ../reading/sentence { Sentence }
import ../reading/words { quote }

const chasing = Phrases([
  "bother|bothering|chase|chasing|nag|nagging|pester|pestering|hassle|trouble|ask|asking",
  "pain|pest|nuisance|pushy|nudge|reminder|email|emails|again",
  "bring|bringing this up",
])

const inquiries = Phrases(["when will|can|might|are i|you|it|this|the"])

const overlooked = "It may have been overlooked."

// `core` is what's left of the sentence without its padding.
pub fn stock_wordings(sentence: Sentence, core: Sentence) -> List<Text> {
  if sentence.kinds.has(:statement) and inquiries.end_from(core.tokens, 0) is not none {
    return [
      "Please tell me when I will be paid.",
      "Please pay the invoice.",
      "I need you to pay the invoice.",
    ]
  }

  is_all_feeling = core.tokens.size < 3 or core.sounds(:heat) or core.sounds(:mishap)
  if not is_all_feeling { return [] }
  if sentence.kinds.has(:outburst) {
    return [
      "I think this payment may have been overlooked.",
      "I am still waiting for payment.",
      "To be clear, I cannot keep waiting for payment.",
    ]
  }

  if sentence.kinds.has(:statement) and not lasting_doubts(sentence).is_empty() {
    return if sentence.sounds(:mishap) { [overlooked] } else { [] }
  }

  if sentence.kinds.has(:apology) { return apologies(sentence) }
  if sentence.sounds(:mishap) {
    return [
      overlooked,
      "I am still waiting for payment.",
      "To be clear, I am still waiting for payment.",
    ]
  }

  if not sentence.kinds.has(:hedge) { return [] }
  [
    "I know you are busy, but I would be glad to have this settled.",
    "I would be glad to have this settled.",
    "This needs your attention urgently.",
  ]
}

// An apology for a real mistake can be shortened, but it's never swapped for something else.
fn apologies(sentence: Sentence) -> List<Text> {
  tokens = sentence.tokens
  cue = sentence.cues.first_where(it => it.tone is :groveling | :apology) else return []
  if chasing.occur_in(tokens) or tokens[cue.run.end..].count(token => token.is_word()) < 2 {
    return [
      "I am so sorry to bother you with this.",
      "Sorry to chase this.",
      "I know you are busy, so thank you for your attention.",
      "Thank you for your attention to this.",
      "To be clear, this needs your attention.",
    ]
  }

  if tokens[cue.run.end - 1].word != "sorry" { return [] }
  [quote(sentence.text, tokens, cue.run.end - 1, tokens.size)]
}
