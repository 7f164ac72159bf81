import time { Date }

pub fn day(text: Str) -> Date { Date.parse(text) else panic("the test's date is misspelled") }

// It's a Friday.
pub const today = day("2027-01-08")
