// Finds where a letter's sentences begin and end.
import unicode
import ./dates { any_day, continues_date, find_dates }
import ./phrases { Phrases }
import ./requests { find_ask }
import ./words { Span, Token, clause_start, tokenize, word_at }

// A line of at least this many bytes that stops in mid-sentence was probably wrapped by a mail
// program.
const wrapped_line_size = 55

// In tokens, as in "the 15th of March, '27 (a Monday)".
const longest_date = 11

const date_leads = Phrases(["by|before|until|till|than|on|within|due|or"])
const hedge_openings = Phrases(["if|unless|ideally|hopefully|preferably|maybe|perhaps|possibly"])

const titles = Phrases(["mr|mrs|ms|mx|dr|prof|st|e.g|i.e"])

const abbreviations = Phrases([
  "no|inv|ref|etc|ltd|inc|co|approx|a.m|p.m|.",
  "jan|feb|mar|apr|jun|jul|aug|sep|sept|oct|nov|dec|mon|tue|tues|wed|thu|thur|thurs|fri",
])

// The bytes of each sentence. A greeting or a signature on its own line counts as one.
pub fn sentence_spans(text: Str) -> List<Span> { spans_among(text, tokenize(text)) }

pub fn spans_among(text: Str, tokens: [Token]) -> List<Span> {
  var spans = List<Span>(), first = 0
  for at, token in tokens {
    if at + 1 == tokens.size
        or ends_with_line(text, tokens, first, at)
        or ends_with_stop(text, tokens, at) {
      spans.push(Span { start: tokens[first].start, end: token.end })
      first = at + 1
    }
  }

  spans
}

// Whether the line that the byte `at` is on begins with ">", as quoted mail does.
pub fn is_quoted(text: Str, at: Int) -> Bool {
  text[line_start(text, at)..].trim_start().starts_with(">")
}

fn line_start(text: Str, at: Int) -> Int { (text.bytes[..at].find_last('\n') else -1) + 1 }

// `first` is the first token of the sentence so far.
fn ends_with_line(text: Str, tokens: [Token], first: Int, at: Int) -> Bool {
  (token, next) = (tokens[at], tokens[at + 1])
  line_breaks = text[token.end..next.start].count("\n")
  if line_breaks != 1 { return line_breaks > 1 }
  if next.word is "-" | "*" | "•" { return true }
  if is_quoted(text, token.start) != (next.word == ">") { return true }
  if token.end - line_start(text, token.end) >= wrapped_line_size {
    return next.word is "thanks" | "best" | "regards"
  }

  if splits_deadline(tokens, at) { return false }
  if token.word == "," { return not splits_hedge(tokens[first..at], next) }
  not starts_in_lower_case(text, next)
}

// Whether the words from "by" to the end of its date go on past the token `at`.
fn splits_deadline(tokens: [Token], at: Int) -> Bool {
  // Four digits on the next line are more often a house number or a sum than the date's year.
  next = tokens[at + 1].word
  if next.size == 4 and next.to_int() is not none { return false }
  for lead in max(0, at - longest_date)..=at {
    if date_leads.end_from(tokens, lead) is none { continue }
    words = tokens[lead + 1..min(tokens.size, lead + 1 + longest_date)]
    date = find_dates(words, any_day).first() else continue
    if date.run.start == 0 and lead + date.run.end > at { return true }
  }

  false
}

// A comma at the end of a line usually follows a greeting, but it may also join a hedge to what it
// hedges.
fn splits_hedge(line: [Token], next: Token) -> Bool {
  is_demand = find_ask(line) is not none or not find_dates(line, any_day).is_empty()
  hedge_openings.end_from(line, clause_start(line, line.size)) is not none
    or (is_demand and (next.word is "or" | "but" or hedge_openings.end_from([next], 0) is not none))
}

fn ends_with_stop(text: Str, tokens: [Token], at: Int) -> Bool {
  (token, next) = (tokens[at], tokens[at + 1])
  if token.end == next.start { return false }
  stop = if token.word is "\"" | "”" | "’" | ")" { at - 1 } else { at }
  match word_at(tokens, stop) {
    "!" | "?" => true
    "." if titles.end_from(tokens, stop - 1) is not none => false
    "." if abbreviations.end_from(tokens, stop - 1) is not none => {
      not (next.has_digit() or next.word == "#" or starts_in_lower_case(text, next))
        and not continues_date(tokens, at + 1)
    }
    "." => true
    else => false
  }
}

fn starts_in_lower_case(text: Str, token: Token) -> Bool {
  text[token.start..token.end].first_chars(1).char_list().any(unicode.is_lower)
}
