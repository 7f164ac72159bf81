// Notices a second day that follows a deadline, as in "by 15 March or Friday".
import time { Date }
import ./dates { Mention, day_of_month, range_joins }
import ./facts { is_amount }
import ./phrases { Phrases }
import ./words { Span, Token, is_clause_break, touches_next, word_at }

const or_else = Phrases([
  ",|(|-|–|—? or ,? else? failing? that? ,? at? the? very? latest? ,? by|on|before|within|in|between?",
])

const at_the_latest = Phrases([",|(? at the? very|absolute? latest"])
const and_then = Phrases([",? and then?"])
const the_rest = Phrases(["the rest|remainder|balance"])

// Whether the words after the deadline `first` make the next date one too, as in "or 29 March" and
// "and the rest on 29 March".
pub fn is_joined_on(tokens: [Token], first: Mention, date: Mention) -> Bool {
  between = tokens[first.run.end..date.run.start]
  (offers_choice(between) or adds_instalment(between)) and not opens_clause(tokens, date.run)
}

pub fn offers_choice(between: [Token]) -> Bool { or_else.end_from(between, 0) == between.size }

fn adds_instalment(between: [Token]) -> Bool {
  part = and_then.end_from(between, 0) else return false
  between.last()?.word == "on"
    and ((is_amount(between, part) and between.size - part <= 3)
      or the_rest.end_from(between, part) == between.size - 1)
}

// As in "or on 16 March I will add a late fee".
fn opens_clause(tokens: [Token], date: Span) -> Bool {
  is_set_off = word_at(tokens, date.start - 1) is "on" | "in" and word_at(tokens, date.end) == ","
  word_at(tokens, if is_set_off { date.end + 1 } else { date.end }) is "i" | "we" | "there" | "a"
    | "later"
}

// Whether the date puts off a deadline that's still to come, as in "by 15 March to 2 April" or "by
// 15 March, and 2 April at the latest". "By 15 March - 14 days from now" is no range.
pub fn is_latest_day(tokens: [Token], first: Mention, date: Mention, sent: Date) -> Bool {
  between = tokens[first.run.end..date.run.start]
  ends_range = date.unclarity != :relative and range_joins.end_from(between, 0) == between.size
  first.day is some(day)
    and day >= sent
    and (ends_range or at_the_latest.end_from(tokens, date.run.end) is not none)
}

// Whether a day with no month follows the date, as in "March 15 or 20", "March 30–2" or "15 March,
// 20th at the latest".
pub fn has_bare_rival(tokens: [Token], date: Mention) -> Bool {
  end = date.run.end
  is_dashed = word_at(tokens, end) == "–" and touches_next(tokens, end - 1)
  offered = if is_dashed { end + 1 } else { or_else.end_from(tokens, end) }
  at = offered else and_then.end_from(tokens, end) else end + 1
  if word_at(tokens, at - 1) == "the" or day_of_month(word_at(tokens, at)) is none { return false }
  ends_clause = at + 1 == tokens.size or is_clause_break(tokens[at + 1].word)
  (offered is not none and ends_clause) or at_the_latest.end_from(tokens, at + 1) is not none
}
