// Finds where a letter's sentences begin and end.
import unicode
import ./phrases { Phrases }
import ./words { Span, Token, tokenize, word_at }

// A line of at least this many bytes that stops in mid-sentence was probably wrapped by a mail
// program.
const wrapped_line_size = 55

const titles = Phrases(["mr|mrs|ms|mx|dr|prof|st|e.g|i.e"])

const abbreviations = Phrases([
  "no|inv|ref|etc|ltd|inc|co|approx|a.m|p.m|.",
  "jan|feb|mar|apr|jun|jul|aug|sep|sept|oct|nov|dec|mon|tue|tues|wed|thu|thur|thurs|fri",
])

// The bytes of each sentence. A greeting or a signature on its own line counts as one.
pub fn sentence_spans(text: Str) -> List<Span> { spans_among(text, tokenize(text)) }

pub fn spans_among(text: Str, tokens: [Token]) -> List<Span> {
  var spans = List<Span>(), first = 0
  for at, token in tokens {
    if at + 1 == tokens.size
        or ends_with_line(text, token, tokens[at + 1])
        or ends_with_stop(text, tokens, at) {
      spans.push(Span { start: tokens[first].start, end: token.end })
      first = at + 1
    }
  }

  spans
}

fn ends_with_line(text: Str, token: Token, next: Token) -> Bool {
  line_breaks = text[token.end..next.start].count("\n")
  if line_breaks != 1 { return line_breaks > 1 }
  if next.word is "-" | "*" | "•" { return true }
  line_start = (text.bytes[..token.end].find_last('\n') else -1) + 1
  if token.end - line_start >= wrapped_line_size {
    return next.word is "thanks" | "best" | "regards"
  }

  token.word == "," or not starts_in_lower_case(text, next)
}

fn ends_with_stop(text: Str, tokens: [Token], at: Int) -> Bool {
  (token, next) = (tokens[at], tokens[at + 1])
  if token.end == next.start { return false }
  stop = if token.word is "\"" | "”" | "’" | ")" { at - 1 } else { at }
  match word_at(tokens, stop) {
    "!" | "?" => true
    "." if titles.end_from(tokens, stop - 1) is not none => false
    "." if abbreviations.end_from(tokens, stop - 1) is not none => {
      not (next.has_digit() or next.word == "#" or starts_in_lower_case(text, next))
    }
    "." => true
    else => false
  }
}

fn starts_in_lower_case(text: Str, token: Token) -> Bool {
  text[token.start..token.end].first_chars(1).char_list().any(unicode.is_lower)
}
