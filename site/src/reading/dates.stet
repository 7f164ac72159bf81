// Finds the dates in a sentence, and works out which day each one means.
import time { Date }
import ./calendar { days_between, month_number, weekday_number }
import ./facts { is_amount }
import ./phrases { Phrases }
import ./words { Span, Token, is_clause_break, touches_next, word_at }

// Why a client could fairly say that they didn't know which day was meant.
pub type Unclarity =
  | relative       // "Friday" or "7 days"
  | no_month       // "the 29th" or "the end of the month"
  | month_end      // "the end of March"
  | ambiguous      // "03/04/2027", or a deadline that has a rival, as in "by 15 March or Friday"
  | wrong_weekday  // "Tuesday 15 March", if that's a Monday
  | impossible     // "30 February"

// Where it's unclear, `day` is the likeliest reading, if there is one. `assumed_year` is the
// year that was taken for a month that has none written. In "March 15–20", `day` is the 15th and
// `range_end` is the 20th.
pub data Mention {
  run: Span,
  day: Date?,
  unclarity: Unclarity? = none,
  assumed_year: Int? = none,
  range_end: Date? = none,
}

// Whether this is one clear calendar day that hasn't gone by when the letter is sent.
pub fn Mention.is_definite(self, sent: Date) -> Bool {
  @unclarity is none and @day is some(day) and day >= sent
}

// Whether this names a calendar day that's still to come, and can't be `due`. "03/04/2027" can be
// either of two days, "the 15th" can be in any month, and "within 30 days" names none. A deadline
// that's ambiguous for having a rival is let off in the same way, which README.md gives as a limit.
pub fn Mention.clashes_with(self, due: Date, sent: Date) -> Bool {
  day = @day else return false
  is_swapped = @unclarity == :ambiguous
    and day.year == due.year
    and day.month == due.day
    and day.day == due.month
  could_be_due = day == due or is_swapped or (@unclarity == :no_month and day.day == due.day)
  @unclarity != :relative and day >= sent and not could_be_due
}

// If "02/04/2027" was read as a day that has gone by, this reads it the other way round.
pub fn Mention.looking_ahead(self, sent: Date) -> Mention {
  if @unclarity == :ambiguous
      and @day is some(day)
      and day < sent
      and Date.of(day.year, day.day, day.month) is some(other)
      and other >= sent {
    return Mention { ..self, day: other }
  }

  self
}

// How long after its letter a date with no year can be.
const most_days_ahead = 90

const counts: List<Text> = [
  "one", "two", "three", "four", "five", "six", "seven",
  "eight", "nine", "ten", "eleven", "twelve", "thirteen", "fourteen",
]

const today = Phrases(["today|tonight|eod", "the? end of the? day", "close of business|play"])
const tomorrow = Phrases(["tomorrow"])
const this_week = Phrases(["this week", "the? end of the|this? week"])
const next_week = Phrases(["next week", "the? end of next week"])
const this_month = Phrases(["this month"])
const next_month = Phrases(["next month"])
const end_of_this_month = Phrases(["the? end of the|this? month", "month end"])
const end_of_next_month = Phrases(["the? end of next month"])
const end_of = Phrases(["the? end of?", "the? end of the month of"])
const weekday_leads = Phrases(["(|,|-|–|— a|this|next?", "(|,|-|–|— which|that is a?"])
pub const range_joins = Phrases(["-|–|—|to|through|until|till the?"])
pub const running_from = Phrases(["of|from|after|following", "starting|beginning on|from?"])

const dated_things = Phrases([
  "the|my|this last|first? letter|email|reminder|message|notice of|dated",
  "the? due date of",
  "delivery on",
])

// Where a date stands in a sentence doesn't depend on the day that it's read from.
pub const any_day = Date.from_day_number(0)

// Dates such as "Friday" and "15 January" are read from the day that their letter was sent.
pub fn find_dates(tokens: [Token], sent: Date) -> List<Mention> {
  var found = List<Mention>(), at = 0
  while at < tokens.size {
    if date_at(tokens, at, sent) is some(mention) {
      at = mention.run.end
      found.push(mention)
    } else {
      at += 1
    }
  }

  found
}

fn date_at(tokens: [Token], at: Int, sent: Date) -> Mention? {
  named_day_at(tokens, at, sent)
    else month_end_at(tokens, at, sent)
    else period_at(tokens, at, sent)
    else named_time_at(tokens, at, sent)
}

fn named_day_at(tokens: [Token], at: Int, sent: Date) -> Mention? {
  date = try if weekday_number(word_at(tokens, at)) is some(weekday) {
    weekday_at(tokens, at, weekday, sent)
  } else {
    calendar_date_at(tokens, at, sent)
  }

  (weekday, end) = weekday_after(tokens, date.run.end) else return date
  on_weekday(date, weekday, Span { start: at, end })
}

fn on_weekday(date: Mention, weekday: Int, run: Span) -> Mention {
  is_wrong = date.unclarity is none and date.day?.weekday() != weekday
  Mention { ..date, run, unclarity: if is_wrong { :wrong_weekday } else { date.unclarity } }
}

// Reads the weekday in "15 March (Monday)" or "15 March, a Monday". Returns it and the date's new
// end, since a bracket that holds nothing else is part of the date.
fn weekday_after(tokens: [Token], date_end: Int) -> (Int, Int)? {
  at = weekday_leads.end_from(tokens, date_end) else date_end
  weekday = try weekday_number(word_at(tokens, at))
  is_bracketed = tokens[date_end].word == "("
  close = after(tokens, at + 1, ".")
  if is_bracketed and word_at(tokens, close) == ")" { return (weekday, close + 1) }

  // In "by 15 March, Friday is my banking day", it's the subject of a new clause.
  ends_clause = at + 1 == tokens.size or is_clause_break(tokens[at + 1].word)
  if tokens[at].word.ends_with("day") and (is_bracketed or ends_clause) {
    (weekday, date_end)
  } else {
    none
  }
}

// Whether a date that's followed by this token goes on, as "15 Mar." does in "15 Mar. (Monday)".
pub fn continues_date(tokens: [Token], at: Int) -> Bool {
  short_year_at(tokens, at) is not none
    or (word_at(tokens, at) == "(" and weekday_after(tokens, at) is not none)
}

// Reads "Friday" or "Friday, 15 January".
fn weekday_at(tokens: [Token], at: Int, weekday: Int, sent: Date) -> Mention? {
  if calendar_date_at(tokens, after(tokens, at + 1, ","), sent) is some(date) {
    return on_weekday(date, weekday, Span { start: at, end: date.run.end })
  }

  // By themselves, "sat" and "sun" are more often ordinary words.
  if not tokens[at].word.ends_with("day") { return none }
  days = if word_at(tokens, at - 1) == "last" {
    (weekday - sent.weekday()).floor_mod(7) - 7
  } else {
    (weekday - sent.weekday() - 1).floor_mod(7) + 1
  }

  relative(at, at + 1, sent.plus_days(days))
}

// Reads "15/01/2027", "January 15" or "the 15th of January".
fn calendar_date_at(tokens: [Token], at: Int, sent: Date) -> Mention? {
  if numeric_date_at(tokens, at, sent) is some(date) { return date }
  if range_at(tokens, at, sent) is some(range) { return range }
  if month_at(tokens, at) is some((month, next)) {
    day_at = after(tokens, next, "the")
    day = try day_of_month(word_at(tokens, day_at))
    return with_year(tokens, Span { start: at, end: day_at + 1 }, month, day, sent)
  }

  day_at = after(tokens, at, "the")
  day = try day_of_month(word_at(tokens, day_at))
  if month_at(tokens, after(tokens, day_at + 1, "of")) is some((month, end)) {
    return with_year(tokens, Span { start: at, end }, month, day, sent)
  }

  is_ordinal = day_at > at and tokens[day_at].word.to_int() is none
  if not is_ordinal or word_at(tokens, day_at + 1) is "time" | "reminder" | "invoice" {
    return none
  }

  month = if day < sent.day { sent.plus_months(1) } else { sent }
  without_month(at, day_at + 1, month?.with_day(day))
}

// Reads "March 15–20" or "the 15th to 20th of March".
fn range_at(tokens: [Token], at: Int, sent: Date) -> Mention? {
  // After any other word, the 12 in "12 – 20 March" may be an invoice's number.
  is_led = word_at(tokens, at - 1) is "by" | "before" | "until" | "till" | "than" | "on" | "due"
    | "or" | "between"
  leading_month = month_at(tokens, at)
  if leading_month is none and not is_led { return none }
  (first, last, next) = try days_at(tokens, after(tokens, leading_month?.1 else at, "the"))
  trailing_month = month_at(tokens, after(tokens, next, "of"))
  (month, end) = match (leading_month, trailing_month) {
    (some((name, _)), none) => (name, next)
    (none, some(found)) => found
    else => return none
  }

  counts_something = is_amount(tokens, next - 1)
    or period_unit(tokens, next - 1) is not none
    or word_at(tokens, next) is "%" | "am" | "pm" | "noon"
  if last <= first or counts_something { return none }
  date = with_year(tokens, Span { start: at, end }, month, first, sent)
  Mention { ..date, range_end: date.day?.with_day(last) }
}

// Returns both days of "15–20" or "15-20", and the token after them.
fn days_at(tokens: [Token], at: Int) -> (Int, Int, Int)? {
  (word, hyphenated) = word_at(tokens, at).cut('-')
  first = try day_of_month(word)
  if hyphenated is some(second) { return (first, try day_of_month(second), at + 1) }
  is_between = word_at(tokens, at - 1) == "between" and word_at(tokens, at + 1) == "and"
  last_at = if is_between { at + 2 } else { try range_joins.end_from(tokens, at + 1) }
  (first, try day_of_month(word_at(tokens, last_at)), last_at + 1)
}

// Returns the month's number and the token after its name.
fn month_at(tokens: [Token], at: Int) -> (Int, Int)? {
  word = word_at(tokens, at)
  month = try month_number(word)
  if word == "may" and word_at(tokens, at + 1) is "be" | "have" | "not" | "need" { return none }
  is_cut_short = word.size <= 4 and word_at(tokens, at + 1) == "."
  goes_on = (tokens.get(at + 2)?.has_digit() else false) or continues_date(tokens, at + 2)
  (month, if is_cut_short and goes_on { at + 2 } else { at + 1 })
}

pub fn day_of_month(word: Str) -> Int? {
  day = try word.trim_suffix("st").trim_suffix("nd").trim_suffix("rd").trim_suffix("th").to_int()
  if 1 <= day <= 31 { day } else { none }
}

fn with_year(tokens: [Token], run: Span, month: Int, day: Int, sent: Date) -> Mention {
  // A day and month with no year after it is never more than 90 days after its letter.
  claim if result.run.end == run.end and result.day is some(taken) {
    days_between(sent, taken) <= 90
  }

  if year_at(tokens, run.end, sent) is some((year, end)) {
    return exact(Span { ..run, end }, Date.of(year, month, day))
  }

  year = assume_year(month, day, sent)
  Mention { ..exact(run, Date.of(year, month, day)), assumed_year: year }
}

// A date with no year is the coming one if that's near enough, and else the one that has gone by.
// A day past the month's end goes by its last, so that 29 February doesn't wander off to a leap
// year.
fn assume_year(month: Int, day: Int, sent: Date) -> Int {
  for year in [Int(sent.year) + 1, Int(sent.year)] {
    date = Date.of(year, month, 1)?.with_day(day) else continue
    if days_between(sent, date) <= most_days_ahead { return year }
  }

  Int(sent.year) - 1
}

// Returns the year that's written here, and the token after it.
fn year_at(tokens: [Token], at: Int, sent: Date) -> (Int, Int)? {
  start = after(tokens, at, ",")
  if word_at(tokens, start).to_int() is some(year) and 1900 <= year <= 9999 {
    return (year, start + 1)
  }

  if short_year_at(tokens, start) is some(year) { return (year, start + 2) }
  if word_at(tokens, at + 1) != "year" { return none }
  (Int(sent.year) + try years_away(word_at(tokens, at)), at + 2)
}

// Reads "'27". A word processor may curl its apostrophe either way.
fn short_year_at(tokens: [Token], at: Int) -> Int? {
  if word_at(tokens, at) is not "'" | "‘" or not touches_next(tokens, at) { return none }
  digits = tokens[at + 1].word
  if digits.size == 2 { 2000 + try digits.to_int() } else { none }
}

table years_away(word: Str) -> Int? {
  "last" => -1
  "this" => 0
  "next" => 1
  else   => none
}

// Reads "the end of February". In "the end of March 15", it's the day that ends.
fn month_end_at(tokens: [Token], at: Int, sent: Date) -> Mention? {
  name_at = try end_of.end_from(tokens, at)
  (month, next) = try month_at(tokens, name_at)
  if calendar_date_at(tokens, name_at, sent) is not none { return none }
  written = year_at(tokens, next, sent)
  (year, end) = written else (assume_year(month, 31, sent), next)
  assumed_year = if written is none { year } else { none }
  day = Date.of(year, month, 1)?.with_day(31)
  Mention { run: Span { start: at, end }, day, unclarity: :month_end, assumed_year }
}

// "03/04/2027" is ambiguous, since a client abroad may put the month first.
fn numeric_date_at(tokens: [Token], at: Int, sent: Date) -> Mention? {
  word = word_at(tokens, at)
  run = Span { start: at, end: at + 1 }
  [first, second, third] = word.split_in(ascii_set("/.-")) else return none
  (a, b, c) = (try first.to_int(), try second.to_int(), try third.to_int())
  if first.size == 4 { return exact(run, Date.of(a, b, c)) }
  year = if third.size == 2 { 2000 + c } else { c }
  readings = [Date.of(year, b, a), Date.of(year, a, b)].filter_map(day => day)
  if readings.size < 2 or a == b { return exact(run, readings.first()) }
  Mention { run, day: nearest(readings, sent), unclarity: :ambiguous }
}

// Reads "7 days", "a week" or "five working days". In "7 days from 1 May", they run from that day,
// which is then read as a date of its own.
fn period_at(tokens: [Token], at: Int, sent: Date) -> Mention? {
  count = try count_of(tokens[at].word)
  unit_at = try period_unit(tokens, at)
  is_working = word_at(tokens, at + 1) is "working" | "business"
  from = start_of_period(tokens, unit_at + 1, sent)
  day = match word_at(tokens, unit_at).trim_suffix("s") {
    "hour" => from?.plus_days(count / 24)
    "day" => if is_working and from is some(start) {
      start.plus_days(working_days_long(start, count))
    } else {
      from?.plus_days(count)
    }
    "week" => from?.plus_days(count * 7)
    "fortnight" => from?.plus_days(count * 14)
    else => from?.plus_months(count)
  }

  relative(at, unit_at + 1, day)
}

// Where the "days" of "7 days" or "five working days" is, if a period begins at the token `at`.
pub fn period_unit(tokens: [Token], at: Int) -> Int? {
  if count_of(tokens[at].word) is none { return none }
  unit_at = if word_at(tokens, at + 1) is "working" | "business" | "more" { at + 2 } else { at + 1 }
  is_unit =
    word_at(tokens, unit_at).trim_suffix("s") is "hour" | "day" | "week" | "fortnight" | "month"
  if is_unit { unit_at } else { none }
}

fn start_of_period(tokens: [Token], period_end: Int, sent: Date) -> Date? {
  at = running_from.end_from(tokens, period_end) else return sent
  day_at = dated_things.end_from(tokens, at) else at
  stated = named_day_at(tokens, day_at, sent)
    else month_end_at(tokens, day_at, sent)
    else named_time_at(tokens, day_at, sent)
  if stated is some(date) { date.day } else { sent }
}

fn count_of(word: Str) -> Int? {
  if word is "a" | "another" { return 1 }
  if counts.find_where(name => name == word) is some(index) { return index + 1 }
  if word.size <= 3 { word.to_int() } else { none }
}

// How many calendar days it takes for `count` weekdays to pass.
fn working_days_long(from: Date, count: Int) -> Int {
  var days = 0, worked = 0
  while worked < count {
    days += 1
    if (from.weekday() - 1 + days) % 7 < 5 { worked += 1 }
  }

  days
}

fn named_time_at(tokens: [Token], at: Int, sent: Date) -> Mention? {
  to_friday = 5 - sent.weekday()
  if today.end_from(tokens, at) is some(end) {
    // In "close of business on 15 January", the date that follows says which day it is.
    next = after(tokens, after(tokens, end, ","), "on")
    if named_day_at(tokens, next, sent) is some(date) {
      return Mention { ..date, run: Span { start: at, end: date.run.end } }
    }

    return relative(at, end, sent)
  }

  if tomorrow.end_from(tokens, at) is some(end) { return relative(at, end, sent.plus_days(1)) }
  if this_week.end_from(tokens, at) is some(end) {
    return relative(at, end, sent.plus_days(max(0, to_friday)))
  }

  if next_week.end_from(tokens, at) is some(end) {
    return relative(at, end, sent.plus_days(to_friday + 7))
  }

  (this_end, next_end) = (sent.with_day(31), sent.plus_months(1)?.with_day(31))
  if this_month.end_from(tokens, at) is some(end) { return relative(at, end, this_end) }
  if next_month.end_from(tokens, at) is some(end) { return relative(at, end, next_end) }
  if end_of_this_month.end_from(tokens, at) is some(end) { return without_month(at, end, this_end) }
  without_month(at, try end_of_next_month.end_from(tokens, at), next_end)
}

// Steps over `word` if it's there.
fn after(tokens: [Token], at: Int, word: Str) -> Int {
  if word_at(tokens, at) == word { at + 1 } else { at }
}

fn nearest(days: [Date], sent: Date) -> Date? { days.min_by(day => days_between(sent, day).abs()) }

fn exact(run: Span, day: Date?) -> Mention {
  Mention { run, day, unclarity: if day is none { :impossible } else { none } }
}

fn relative(start: Int, end: Int, day: Date?) -> Mention {
  Mention { run: Span { start, end }, day, unclarity: :relative }
}

fn without_month(start: Int, end: Int, day: Date?) -> Mention {
  Mention { run: Span { start, end }, day, unclarity: :no_month }
}
