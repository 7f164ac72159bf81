import ../helpers
import ./calendar { day_and_month, in_full }
import ./words { tokenize }

fn dates(text: Str) -> Text {
  find_dates(tokenize(text), helpers.today)
    .map(date => "{date.day?.text() else "no day"} {date.unclarity?.name else "exact"}")
    .join(", ")
}

test "a calendar date is read however it's written" {
  written = each(
    "15 January",
    "January 15th, 2027",
    "the 15th of Jan",
    "Jan. 15",
    "Fri 15 Jan 2027",
    "Friday, January 15",
    "2027-01-15",
    "15/01/27",
    "1/15/2027",
  )
  expect dates("by {written}.") == "2027-01-15 exact"
}

expect dates("18 December") == "2026-12-18 exact"
expect dates("31 December 9999") == "9999-12-31 exact"
expect dates("Monday 15 January") == "2027-01-15 wrong_weekday"
expect dates("31 February") == "no day impossible"
expect dates("01/02/2027") == "2027-01-02 ambiguous"
expect dates("02/02/2027") == "2027-02-02 exact"
expect dates("Friday or last Friday") == "2027-01-15 relative, 2027-01-01 relative"
expect dates("today or tomorrow") == "2027-01-08 relative, 2027-01-09 relative"
expect dates("close of business on 15 January") == "2027-01-15 exact"
expect dates("this week or next week") == "2027-01-08 relative, 2027-01-15 relative"
expect dates("the end of the month, next month") == "2027-01-31 no_month, 2027-02-28 relative"
expect dates("the end of December") == "2026-12-31 month_end"
expect dates("the end of Feb. 2028") == "2028-02-29 month_end"
expect dates("the end of March 15") == "2027-03-15 exact"
expect dates("the 20th or the 3rd") == "2027-01-20 no_month, 2027-02-03 no_month"
expect dates("10 days or two weeks") == "2027-01-18 relative, 2027-01-22 relative"
expect dates("three working days") == "2027-01-13 relative"
expect dates("Invoice 12 may have sat there for the 3rd time") == ""

test "a date that the page writes reads back as that day" (days: u16) {
  day = helpers.today.plus_days(days) else return
  expect dates(in_full(day)) == "{day} exact"
}

test "a date is in the year that's said, or else within a year of its letter" (days: u16) {
  sent = helpers.today.plus_days(days) else return
  for written in ["1 January", "28 February", "29 February", "1 July", "31 December"] {
    if day_in(written, sent) is some(day) { expect -275 <= days_between(sent, day) <= 90 }
    expect written == "29 February" or day_in(written, sent) is not none
    for (year, offset) in [("last", -1), ("this", 0), ("next", 1)] {
      expect day_in("{written} {year} year", sent) == day_in("{written} {sent.year + offset}", sent)
    }
  }
}

fn day_in(text: Str, sent: Date) -> Date? { find_dates(tokenize(text), sent)[0].day }

expect day_in("29 February", helpers.day("2027-12-01")) == helpers.day("2028-02-29")

test "a date with no year is the coming one within 90 days, and else the one that has gone by" (
  days: u16,
) {
  sent = helpers.today.plus_days(days) else return
  for ahead in [-274, -183, -1, 0, 1, 89, 90] {
    day = sent.plus_days(ahead) else return
    expect day_in(day_and_month(day), sent) == day
    month = day_and_month(day.with_day(1))[2..]
    if day == day.with_day(31) { expect day_in("the end of {month}", sent) == day }
  }

  for ahead in [91, 92, 182, 364] {
    day = sent.plus_days(ahead) else return
    expect day_in(day_and_month(day), sent) == Date.of(day.year - 1, day.month, day.day)
    if day == day.with_day(31) {
      month = day_and_month(day.with_day(1))[2..]
      expect day_in("the end of {month}", sent) == day.plus_months(-12)?.with_day(31)
    }
  }
}
