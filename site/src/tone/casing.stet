// Capital letters, for words that move within a sentence.
import unicode
import ../reading/calendar { month_number, weekday_number }
import ../reading/facts { is_amount }
import ../reading/phrases { Phrases }
import ../reading/words { tokenize }

// Any other first word may be a name, so it keeps its capital.
const common_openings = Phrases([
  "a|an|the|this|that|it|there|my|our|your|we|you|if|unless|after|as|otherwise|should|from|without",
  "invoice|invoices|payment|full|late|interest|nothing",
])

pub fn capitalized(text: Str) -> Text {
  first = text.first_chars(1)
  "{unicode.upper(first)}{text[first.size..]}"
}

// The text as it's written in the middle of a sentence.
pub fn continued(text: Str) -> Text {
  tokens = tokenize(text)
  if common_openings.end_from(tokens, 0) is none or is_amount(tokens, 0) { return text }
  first = text.first_chars(1)
  "{unicode.lower(first)}{text[first.size..]}"
}

// A shouted word as it's normally written.
pub fn quiet(word: Str) -> Text {
  lower = unicode.lower(word)
  is_name =
    lower != "may" and (month_number(lower) is not none or weekday_number(lower) is not none)
  if is_name or lower == "i" { capitalized(lower) } else { lower }
}

expect continued("The invoice") == "the invoice" and continued("Acme owes") == "Acme owes"
expect quiet("FRIDAY") == "Friday" and quiet("NOW") == "now"
