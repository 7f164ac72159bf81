// A small pattern language for the page's vocabulary. In "i am? so|very? sorry", each part stands
// for one token, a bar separates its choices, and a question mark makes it optional.
import ./words { Span, Token, word_at }

type Slot { choices: List<Text>, is_optional: Bool }

// The whole letter is read at every key, and `openings` rules out most tokens with one lookup.
// `reach` is the most tokens that a phrase can have.
pub type Phrases { patterns: List<List<Slot>>, openings: Set<Text>, reach: Int }

pub fn Phrases.new(written: [Str]) -> Phrases {
  patterns = written.map(pattern => pattern.words().list().map(read_slot))
  openings = Set.of(patterns.flat_map(pattern => first_words(pattern)))
  reach = patterns.map(pattern => pattern.size).max() else 0
  Phrases { patterns, openings, reach }
}

fn first_words(pattern: [Slot]) -> List<Text> {
  required = pattern.find_where(slot => not slot.is_optional) else panic("a phrase needs a word")
  pattern[..required + 1].flat_map(slot => copy slot.choices)
}

fn read_slot(part: Str) -> Slot {
  var choices = List<Text>()
  for choice in part.trim_suffix("?").split('|') { choices.push(choice) }
  Slot { choices, is_optional: part.ends_with("?") }
}

// Where the longest phrase that begins at the token `at` ends.
pub fn Phrases.end_from(self, tokens: [Token], at: Int) -> Int? {
  if not @openings.has(word_at(tokens, at)) { return none }
  var longest = at
  for pattern in @patterns {
    if match_end(pattern, 0, tokens, at) is some(end) { longest = max(longest, end) }
  }

  if longest > at { longest } else { none }
}

fn match_end(pattern: [Slot], matched: Int, tokens: [Token], at: Int) -> Int? {
  slot = pattern.get(matched) else return at
  if slot.choices.has(word_at(tokens, at)) {
    if match_end(pattern, matched + 1, tokens, at + 1) is some(end) { return end }
  }

  if slot.is_optional { match_end(pattern, matched + 1, tokens, at) } else { none }
}

// Where the longest phrase that stops just before the token `end` begins.
pub fn Phrases.start_before(self, tokens: [Token], end: Int) -> Int? {
  for start in max(0, end - @reach)..end {
    if @end_from(tokens[start..end], 0) == end - start { return start }
  }

  none
}

// The first token from `at` onward that isn't part of one of these phrases.
pub fn Phrases.skip(self, tokens: [Token], at: Int) -> Int {
  var next = at
  while @end_from(tokens, next) is some(end) { next = end }
  next
}

// Every match, from left to right. No two overlap.
pub fn Phrases.find_all(self, tokens: [Token]) -> List<Span> {
  var found = List<Span>(), at = 0
  while at < tokens.size {
    if @end_from(tokens, at) is some(end) {
      found.push(Span { start: at, end })
      at = end
    } else {
      at += 1
    }
  }

  found
}

pub fn Phrases.occur_in(self, tokens: [Token]) -> Bool { not @find_all(tokens).is_empty() }
