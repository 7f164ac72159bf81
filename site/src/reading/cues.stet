// The turns of phrase that make a sentence softer or harder than what it says.
import ./phrases { Phrases }
import ./words { Span, Token, clause_start, word_at }

// `shift` is what the phrase adds to its sentence's firmness. A hint is the "if" in an indirect
// request's opening, whose own firmness already allows for it. A mishap puts the delay down to
// an accident or to her own mistake, as in "it may have got lost".
pub table Tone | shift: Int {
  groveling    | -18
  apology      | -12
  waiver       | -14
  excuse       | -9
  mishap       | -9
  condition    | -8
  softener     | -5
  hint         | 0
  pressure     | 6
  heat         | 4
}

pub data Cue { tone: Tone, run: Span }

fn phrases_of(tone: Tone) -> Phrases {
  match tone {
    :groveling => Phrases([
      "i? am? so|really|terribly|very|awfully so? sorry",
      "i? really? hate to|having|asking|chasing",
      "i feel really|so? awful|bad|terrible|awkward|guilty",
    ])
    :apology => Phrases([
      "i? am? sorry",
      "my? apologies",
      "i apologize|apologise",
      "please? forgive|excuse me|the|my",
      "i do not mean|want to nag|pester|bother|be",
    ])
    :waiver => Phrases([
      "there? is? absolutely|really? no great|real? pressure",
      "whenever you|is|it|suits|works",
      "when you get|have a|the chance|moment|minute|second|time",
      "when you can",
      "or whenever",
      "please? take your time",
      "at some point",
      "at your convenience|leisure",
      "it? is? not urgent",
      "no worries|problem if",
    ])
    :excuse => Phrases([
      "i know|realize|realise|appreciate|imagine you are|must be? really|very|so|super? busy|swamped",
      "i know|realize|realise|appreciate how busy",
      "i know|realize|realise|appreciate things are|get",
      "i totally|completely understand",
    ])
    :mishap => Phrases([
      "slipped through|your",
      "got|been lost|buried|overlooked",
      "i may|might|could be wrong|mistaken",
      "i may|might have missed",
      "probably my fault|mistake",
    ])
    :condition => Phrases([
      "if at? all? possible",
      "if that|it is ok|okay|alright|convenient with? you?",
      "if it is not too much trouble",
      "if you can|like|wish",
      "if you are able",
      "if convenient",
      "or so|thereabouts|later",
      "or is|would that",
      "if you do|would not mind",
      "if you get|have a|the chance|moment|minute|time",
      "i? hope that is ok|okay|alright",
      "ideally|hopefully|preferably",
    ])
    :softener => Phrases([
      "just wondering|wondered|wanted|checking|following|thought",
      "just a quick|friendly|gentle|little? reminder|note|nudge",
      "maybe|perhaps|possibly|probably",
      "i think|believe|guess|suppose",
      "it seems|appears|looks like|that?",
      "a little? bit",
      "try to|and",
    ])
    :hint => Phrases([])
    :pressure => Phrases([
      "to be clear",
      "immediately|urgent|urgently",
      "at once",
      "without further? delay|fail",
      "no later than",
      "final|second|third reminder|notice|request",
    ])
    :heat => Phrases([
      "this|it|that? is? absolutely|completely|totally|just|frankly|getting? ridiculous|unacceptable|outrageous|disgraceful|insulting|appalling|pathetic|unprofessional|disrespectful|theft",
      "this is a joke|disgrace",
      "i am? absolutely|so? furious|livid|disgusted|appalled",
      "i? am? fed up",
      "i? am? sick and? tired? of",
      "i? have? had enough",
      "enough is enough",
      "how dare you",
      "shame on you",
      "where is my money",
      "or else",
      "you will regret",
      "thief|thieves|crook|crooks|liar|liars|scam|damn|bloody|hell|wtf|fucking|bullshit",
    ])
  }
}

const tones = Tone.all.map(tone => (tone, phrases_of(tone)))

// Capitals count as shouting only in everyday words, since "BACS" and "ACME LTD" aren't angry.
const shoutable = Phrases([
  "pay|paid|unpaid|payment|money|invoice|overdue|late|now|today|tomorrow|still|immediately|again",
  "not|never|must|will|final|last|please|you|your|me|my|this|the|is|by|want|need|weeks|months|days",
  "for|and|has|was|that|before|within|right",
])

const denials = Phrases([
  "absolutely|really? no|not",
  "there|it|this|i|we|you|please? is|am|are|do|does|need|can|will|would|should absolutely|really? in? no|not",
])

// The cues in a sentence, in order. Where two listed phrases begin together, the longer counts.
pub fn find_cues(tokens: [Token]) -> List<Cue> {
  var cues = List<Cue>(), at = 0
  while at < tokens.size {
    if cue_at(tokens, at) is some(cue) {
      at = cue.run.end
      cues.push(cue)
    } else {
      at += 1
    }
  }

  (cues + denied_rushes(tokens)).sorted_by(cue => cue.run.start)
}

// "Rush" or "hurry" after a denial in the same clause means "no rush", whatever lies between them.
fn denied_rushes(tokens: [Token]) -> List<Cue> {
  var cues = List<Cue>()
  for at, token in tokens {
    if token.word is not "rush" | "hurry" or names_rush_work(tokens, at) { continue }
    from = max(clause_start(tokens, at), cues.last()?.run.end else 0)
    lead = tokens[from..at]
    denial =
      denials.find_all(lead).last_where(run => not means_number(lead, run.end - 1)) else continue
    cues.push(Cue { tone: :waiver, run: Span { start: from + denial.start, end: at + 1 } })
  }

  cues
}

// As in "the rush job" or "your rush fees".
fn names_rush_work(tokens: [Token], at: Int) -> Bool {
  thing = word_at(tokens, at + 1).trim_suffix("'s").trim_suffix("s")
  tokens[at].word == "rush" and thing is "job" | "fee" | "order" | "charge" | "rate" | "work"
}

// As in "invoice no 12".
fn means_number(tokens: [Token], at: Int) -> Bool {
  tokens[at].word == "no" and (tokens.get(at + 1)?.has_digit() else false)
}

fn cue_at(tokens: [Token], at: Int) -> Cue? {
  if is_shouted(tokens, at) {
    return Cue { tone: :heat, run: Span { start: at, end: at + 1 } }
  }

  cues = tones.filter_map(((tone, phrases)) => {
    phrases.end_from(tokens, at).map(end => Cue { tone, run: Span { start: at, end } })
  })

  cues.max_by(cue => cue.run.end)
}

pub fn is_shouted(tokens: [Token], at: Int) -> Bool {
  tokens[at].is_capitals and shoutable.end_from(tokens, at) is not none
}
