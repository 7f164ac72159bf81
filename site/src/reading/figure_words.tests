// Each of these shows why the lists of a pair aren't one.
import ./amounts { find_amounts }
import ./facts { facts_in, has_amount }
import ./numbers { find_numbers }
import ./words { tokenize }

fn sums_in(text: Str) -> List<Text> { find_amounts(text, tokenize(text)).map(it => it.written) }

test "a rarer currency is kept beside its figure, and is part of the sum that's checked" {
  expect facts_in("$850 SGD") == ["$850", "SGD"] and sums_in("$850 SGD") == ["$850 SGD"]
}

test "a number after \"send\" may be a price, but isn't checked as a sum" {
  text = "Please send 3 copies."
  expect has_amount(tokenize(text)) and sums_in(text) == []
}

test "a number after a rarer label is checked, though with no digit it's no fact" {
  text = "Please pay the invoice (ABC)."
  expect find_numbers(text, tokenize(text), "1042").map(it => it.written) == ["ABC"]
  expect facts_in(text) == []
}
