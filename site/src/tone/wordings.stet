// Proposes other ways to put a sentence. Nothing here is trusted: a wording reaches the letter
// only if the draft's checks pass it.
import ../reading/consequences { find_resolve }
import ../reading/phrases { Phrases }
import ../reading/requests { Ask }
import ../reading/sentence { Sentence }
import ../reading/words { Span, quote, word_at }
import ./casing { capitalized, continued }
import ./padding { bare, without_conditions }
import ./stock { stock_wordings }

const is_due = Phrases([
  "is now|still? due by|on?",
  "should|must be made|paid|settled by",
  "needs|has to be made|paid|settled by",
  "must be made|paid|settled no later than",
])

const not_a_subject = Phrases(["i|please|thank|thanks|just|hi|hello|dear|subject|re|here|attached"])

pub fn wordings(sentence: Sentence) -> List<Text> {
  core = sentence.reworded(bare(without_conditions(sentence)))
  (framed(core) else (stock_wordings(sentence, core) + stated(sentence, core))).map(
    text => capitalized(text)
  )
}

fn framed(core: Sentence) -> List<Text>? {
  if core.ask is some(ask) { return requests(core, ask) }
  if core.threats.first() is some(threat) {
    return threats(core, (try find_resolve(core.tokens, threat)).run)
  }

  date = (try core.deadlines.first()).date.run
  deadlines(core, Span { start: try is_due.start_before(core.tokens, date.start), end: date.start })
}

// The writer's words on either side of a run. The first part ends with a space, if there is one.
fn around(core: Sentence, run: Span) -> (Text, Text) {
  before = quote(core.text, core.tokens, 0, run.start)
  after = quote(core.text, core.tokens, run.end, core.tokens.size)
  (if before.is_empty() { before } else { "{before} " }, after)
}

fn requests(core: Sentence, ask: Ask) -> List<Text>? {
  (lead, wanted) = around(core, ask.run)
  asks = match ask.opener.form {
    :action => asks_to(try infinitive(wanted))
    :thing => asks_for(wanted)
    :topic => asks_about(wanted.trim_suffix(" yet"))
  }

  // In "Sorry, Tom, but could you", the "but" goes with the apology.
  opening = if ask.run.start <= 3 { lead.trim_suffix("but ") } else { lead }
  asks.map(text => "{opening}{text}")
}

fn asks_to(act: Str) -> List<Text> {
  [
    "sorry to ask, but is there any chance you could {act}?",
    "it would be great if you could {act}.",
    "could you please {act}?",
    "please {act}.",
    "I need you to {act}.",
    "I must insist that you {act}.",
  ]
}

fn asks_for(thing: Str) -> List<Text> {
  [
    "I was hoping to have {thing}.",
    "I would like {thing}.",
    "I expect {thing}.",
    "I need {thing}.",
    "I must have {thing}.",
  ]
}

fn asks_about(invoice: Str) -> List<Text> {
  asks_to("pay {invoice}") + ["have you had a chance to look at {invoice}?"]
}

// "Would you mind paying" has to become "please pay". It's none for a verb that isn't known here.
fn infinitive(act: Str) -> Text? {
  verb = act.words().list().first() else return none
  plain: Text = match verb.lower_ascii() {
    "paying" | "sending" | "checking" | "processing" | "confirming" => verb[..verb.size - 3]
    "settling" | "making" | "arranging" | "taking" | "having" => "{verb[..verb.size - 3]}e"
    "getting" | "letting" | "transferring" => verb[..verb.size - 4]
    "don't" | "don’t" | "do" | "not" | "never" => return none
    other if other.size > 5 and other.ends_with("ing") => return none
    else => verb
  }

  "{plain.lower_ascii()}{act[verb.size..]}"
}

// Only the certainty changes. What's threatened, and on what condition, stays as she wrote it.
fn threats(core: Sentence, modal: Span) -> List<Text> {
  if word_at(core.tokens, modal.end) == "not" {
    (who, what) = around(core, Span { ..modal, end: modal.end + 1 })
    return ["might", "may", "will"].map(verb => "{who}{verb} not {what}.")
  }

  (who, what) = around(core, modal)
  is_her_doing = word_at(core.tokens, modal.start - 1) is "i" | "we"
  verbs = if is_her_doing {
    ["might have to", "may need to", "will need to"]
  } else {
    ["might", "may", "will"]
  }

  verbs.map(verb => "{who}{verb} {what}.")
    + ["{who}will {what}.", "to be clear, {continued(who)}will {what}."]
}

fn deadlines(core: Sentence, verb: Span) -> List<Text> {
  (subject, date) = around(core, verb)
  paid = if core.tokens[..verb.start].any(token => token.word == "payment") {
    "made"
  } else {
    "paid"
  }

  [
    "{subject}should ideally be {paid} by {date}.",
    "{subject}should be {paid} by {date}.",
    "{subject}is due by {date}.",
    "{subject}needs to be {paid} by {date}.",
    "{subject}must be {paid} by {date}.",
    "{subject}must be {paid} no later than {date}.",
  ]
}

// Any other sentence is said plainly, or with a few words in front of it.
fn stated(sentence: Sentence, core: Sentence) -> List<Text> {
  if core.tokens.size < 3 { return [] }
  if sentence.text.ends_with("?") { return ["{core.text}?"] }
  if core.firmness is none or core.kinds.any(kind => kind is :hedge | :apology) {
    return ["{core.text}."]
  }

  said = continued(core.text)
  if not_a_subject.end_from(core.tokens, 0) is not none {
    return if core.tokens[0].word == "i" {
      ["sorry, but {said}.", "{said}.", "to be clear, {said}."]
    } else {
      ["{said}."]
    }
  }

  [
    "I may be wrong, but I think {said}.",
    "just a friendly reminder that {said}.",
    "{said}.",
    "to be clear, {said}.",
  ]
}
