fn spelled(text: Str) -> Text { tokenize(text).map(token => token.word).join(" ") }

expect spelled("Pay £1,250.00 (INV-7), please.") == "pay £ 1,250.00 ( inv-7 ) , please ."
expect spelled("I’ll wait, but I won't beg") == "i will wait , but i will not beg"
expect spelled("It's Zoë's, isn't it?") == "it is zoë's , is not it ?"
expect spelled(" \n\u{a0}") == ""

test "tokens cover everything but the spaces, in order" (text: Text) {
  var end = 0
  for token in tokenize(text) {
    expect text[end..token.start].is_blank() and token.start <= token.end
    end = token.end
  }

  expect text[end..].is_blank()
}
