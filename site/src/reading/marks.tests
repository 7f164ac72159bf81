import ../helpers { today }

test "each phrase is marked with its kind, and nothing is lost" {
  text = "Sorry, but could you maybe pay £5 by Friday, or I’ll add a late fee?"
  pieces = pieces_of(Sentence.alone(text, today))
  expect pieces.map(piece => piece.text).join("") == text
  expect pieces.filter(piece => piece.is_fact).map(piece => piece.text) == ["£5", "Friday"]
  expect pieces.filter_map(piece => "{(try piece.kind).name} {piece.text}") == [
    "apology Sorry",
    "request could you",
    "hedge maybe",
    "request pay",
    "deadline by",
    "deadline Friday",
    "consequence late fee",
  ]
}
