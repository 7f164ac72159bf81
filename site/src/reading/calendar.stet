// The names of months and weekdays. Letters are read and written in English, whatever the
// browser's language.
import time { Date }

const months: List<Text> = [
  "January", "February", "March", "April", "May", "June",
  "July", "August", "September", "October", "November", "December",
]

const weekdays: List<Text> = [
  "Monday", "Tuesday", "Wednesday", "Thursday", "Friday", "Saturday", "Sunday",
]

const month_numbers = numbered(months)
const weekday_numbers = numbered(weekdays)

// Each name can be cut short to three letters or more, as in "sep" and "sept".
fn numbered(names: [Text]) -> Map<Text, Int> {
  var numbers = Map<Text, Int>()
  for index, name in names {
    for size in 3..=name.size { numbers[name[..size].lower_ascii()] = index + 1 }
  }

  numbers
}

pub fn month_number(word: Str) -> Int? { month_numbers.get(word) }

pub fn weekday_number(word: Str) -> Int? { weekday_numbers.get(word) }

pub fn days_between(from: Date, to: Date) -> Int { Int(to.day_number()) - from.day_number() }

// As in "15 January".
pub fn day_and_month(day: Date) -> Text { "{day.day} {months[day.month - 1]}" }

// As in "15 January 2027".
pub fn day_month_and_year(day: Date) -> Text { "{day_and_month(day)} {day.year}" }

// As in "Friday 15 January 2027", which nobody can misread.
pub fn in_full(day: Date) -> Text { "{weekdays[day.weekday() - 1]} {day_month_and_year(day)}" }
