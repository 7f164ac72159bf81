// Splits text into the words and marks that every other reader works on.
import unicode

// A run of bytes in a text, or of tokens in a list. It includes `start` and stops before `end`.
pub data Span { start: Int, end: Int }

// A word, a number or one mark. `word` is in lower case, and `start` and `end` are byte offsets.
pub data Token { word: Text, start: Int, end: Int, is_capitals: Bool = false }

pub fn Span.has(self, position: Int) -> Bool { @start <= position < @end }

pub fn Span.overlaps(self, other: Span) -> Bool { @start < other.end and other.start < @end }

pub fn Token.has_digit(self) -> Bool { @word.bytes.any(byte => byte.is_digit()) }

pub fn Token.is_word(self) -> Bool { @word.char_list().any(unicode.is_word_char) }

// A contraction becomes two tokens, so that "I'll" and "I will" read alike.
pub fn tokenize(text: Str) -> List<Token> {
  chars = text.char_list()
  var tokens = List<Token>(), at = 0, offset = 0
  while at < chars.size {
    next = token_end(chars, at)
    end = offset + chars[at..next].sum(char => "{char}".size)
    written = text[offset..end]
    if not written.is_blank() { tokens.append(expand(written, offset)) }
    (at, offset) = (next, end)
  }

  tokens
}

fn token_end(chars: [Char], start: Int) -> Int {
  var end = start + 1
  if not unicode.is_word_char(chars[start]) { return end }
  while end < chars.size and (unicode.is_word_char(chars[end]) or is_joiner(chars, end)) {
    end += 1
  }

  end
}

// Some marks belong to the word around them, as in "1,250.00", "INV-7" and "don't".
fn is_joiner(chars: [Char], at: Int) -> Bool {
  next = chars.get(at + 1) else return false
  match chars[at] {
    ',' | ':' => chars[at - 1].is_digit() and next.is_digit()
    '\'' | '’' | '-' | '/' | '.' | '@' | '_' => unicode.is_word_char(next)
    else => false
  }
}

fn expand(written: Str, start: Int) -> List<Token> {
  end = start + written.size
  word = unicode.lower(written).replace("’", "'")
  is_capitals = written != word and written == unicode.upper(written)
  (first, second) = contraction(word) else return [Token { word, start, end, is_capitals }]
  middle = start + unicode.split_prefix_where(written, unicode.is_word_char).0.size
  [Token { word: first, start, end: middle }, Token { word: second, start: middle, end }]
}

fn contraction(word: Str) -> (Text, Text)? {
  if word is "can't" | "cannot" { return ("can", "not") }
  if word == "won't" { return ("will", "not") }
  if word.strip_suffix("n't") is some(verb) { return (verb, "not") }
  (stem, ending) = word.cut('\'')
  match try ending {
    "m" => (stem, "am")
    "re" => (stem, "are")
    "ve" => (stem, "have")
    "ll" => (stem, "will")
    "d" => (stem, "would")
    "s" if stem is "it" | "that" | "there" | "what" | "where" | "here" => (stem, "is")
    else => none
  }
}

// Returns "" beyond either end, so that a reader can look at a word's neighbors freely.
pub fn word_at(tokens: [Token], at: Int) -> Str {
  if 0 <= at < tokens.size { tokens[at].word } else { "" }
}

pub fn touches_next(tokens: [Token], at: Int) -> Bool {
  0 <= at < tokens.size - 1 and tokens[at].end == tokens[at + 1].start
}

// The bytes that a run of one or more tokens covers.
pub fn bytes_of(tokens: [Token], run: Span) -> Span {
  Span { start: tokens[run.start].start, end: tokens[run.end - 1].end }
}

// The tokens from `start` up to `end`, exactly as they were written.
pub fn quote(text: Str, tokens: [Token], start: Int, end: Int) -> Text {
  if start < end { text[tokens[start].start..tokens[end - 1].end] } else { "" }
}

pub fn is_clause_break(word: Str) -> Bool {
  word is "," | ";" | ":" | "-" | "–" | "—" | "(" | ")" | "…" | "." | "!" | "?" | "but"
}

// The first token of the clause that the token `at` is in.
pub fn clause_start(tokens: [Token], at: Int) -> Int {
  (tokens[..at].find_last_where(token => is_clause_break(token.word)) else -1) + 1
}
