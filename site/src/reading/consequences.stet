// What can happen if the client doesn't pay, and how to recognize each in a sentence.
import ./phrases { Phrases }
import ./words { Span, Token, clause_start, tokenize, word_at }

// `sentence` is what goes into the letter when the writer chooses this consequence.
pub table Consequence | label: Str                 | sentence: Str {
  paused_work         | "Pausing work"             | "If payment does not arrive, I will need to pause work."
  withheld_rights     | "Withholding usage rights" | "If payment does not arrive, I will need to withhold the usage rights."
  late_fee            | "A late fee"               | "If payment does not arrive, I will need to add a late fee."
  collection          | "A collection agency"      | "If payment does not arrive, I will need to pass this to a collection agency."
  legal_action        | "Legal action"             | "If payment does not arrive, I will need to take legal action."
}

pub data Threat { consequence: Consequence, run: Span }

const late_fees = "late|late-payment payment? fee|fees|charge|charges|interest|penalty"

// Beside an amount, "interest" needs no verb to show what sort is meant.
pub const fee_words = Phrases([late_fees, "statutory? interest charge|charges?", "% fee|surcharge"])

fn phrases_of(consequence: Consequence) -> Phrases {
  match consequence {
    :paused_work => Phrases([
      "pause|pausing|stop|stopping|suspend|suspending|halt all|any|the|my? further|new|current? work|working|project",
      "work|project|sketches on hold",
      "not be? able? to? start|begin|continue|take on? any|the? more|new|further|next work|project|projects|commission|commissions",
    ])
    :withheld_rights => Phrases([
      "withhold|withholding|revoke|revoking|withdraw|suspend the|your|all? final|usage? licence|license|rights|files|artwork|permission",
      "hold back the final? files|artwork",
      "not be? able? to? release|deliver the final? files|artwork",
    ])
    :late_fee => Phrases([
      late_fees,
      "add|adding|charge|charging|accrue|accrues|incur|statutory interest",
      "interest will|may|might",
      "% interest|fee|surcharge",
    ])
    :collection => Phrases([
      "collection|collections agency|agent",
      "debt collector|collectors|collection|recovery",
      "to collections",
    ])
    :legal_action => Phrases([
      "legal action|proceedings|advice|steps",
      "small claims|claim",
      "to|in court",
      "court action|proceedings|claim",
      "my|a|an solicitor|lawyer|attorney",
      "will|may|might sue",
      "sue you",
    ])
  }
}

const consequences = Consequence.all.map(consequence => (consequence, phrases_of(consequence)))

const disclaimers = Phrases([
  "i|we will|would|may|might|am|are|have not|never",
  "i|we really? do not want|intend|plan|charge",
  "rather not",
  "hate to",
  "waive|waived|waiving",
])

const not_applying = Phrases(["will|would|does|do not"])

// "I won't add a late fee" names a consequence without threatening it, so it's left out.
pub fn find_threats(tokens: [Token]) -> List<Threat> {
  var threats = List<Threat>()
  for (consequence, phrases) in consequences {
    for run in phrases.find_all(tokens) {
      if not is_disclaimed(tokens, run) { threats.push(Threat { consequence, run }) }
    }
  }

  threats.sorted_by(threat => threat.run.start)
}

fn is_disclaimed(tokens: [Token], run: Span) -> Bool {
  lead = tokens[clause_start(tokens, run.start)..run.start]
  if lead.last()?.word == "no" or not_applying.end_from(tokens, run.end) is not none { return true }

  // In "if I have not been paid I will add", only the words from the last "I" matter.
  subject = lead.find_last_where(token => token.word is "i" | "we") else 0
  disclaimers.occur_in(lead[subject..]) and not lead.any(token => token.word == "hesitate")
}

// The consequences that a text threatens, from the mildest up.
pub fn consequences_in(text: Str) -> List<Consequence> {
  consequences_among(find_threats(tokenize(text)))
}

pub fn consequences_among(threats: [Threat]) -> List<Consequence> {
  Consequence.all.filter(consequence => threats.any(threat => threat.consequence == consequence))
}

// The words that say how sure a threat is, such as "may need to", and how firm they make it.
pub data Resolve { run: Span, firmness: Int }

const modals = Phrases([
  "will|shall|may|might unfortunately|probably|possibly?",
  "will|shall|may|might|would unfortunately|probably|possibly? have|need to",
  "will|may|might be forced to",
  "will have no choice but to",
  "am|are going to",
])

// The nearest such words before the threat, or else those in "a late fee will apply".
pub fn find_resolve(tokens: [Token], threat: Threat) -> Resolve? {
  runs = modals.find_all(tokens).filter(run => run.start > 0)
  after = runs.first_where(run => threat.run.end - 1 <= run.start <= threat.run.end)
  has_own_verb = after is not none or word_at(tokens, threat.run.end) is "apply" | "applies"
  before = runs.last_where(
    run => run.start <= threat.run.start
      and tokens[run.start - 1].word is "i" | "we" | "there"
      and not starts_anew(tokens[min(run.end, threat.run.start)..threat.run.start], has_own_verb)
  )
  run = try (before else after)
  sureness = match tokens[run.start].word {
    "might" | "would" => 58
    "may" => 64
    else => 77
  }

  is_reluctant = tokens[run.start..run.end].any(token => token.word is "have" | "need")
  Resolve { run, firmness: if is_reluctant { sureness - 7 } else { sureness } }
}

// "I will call and add a late fee" is one undertaking, but "I will call and late fees apply" isn't.
fn starts_anew(between: [Token], has_own_verb: Bool) -> Bool {
  between.any(
    token => token.word is ";" | "but" | "so" | "though"
      or (has_own_verb and token.word is "," | "and")
  )
}
