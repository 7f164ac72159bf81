// Decides where Undo stops within a spell of typing.

// A word or two can be corrected without making a step.
const small_correction = 20

// Whether more than a small correction of `before` is missing from `after`.
pub fn loses_much(before: [u8], after: [u8]) -> Bool {
  start = shared_start(before, after)
  end = shared_start(before[start..].reversed(), after[start..].reversed())
  before.size - start - end > small_correction
}

// How many bytes the two begin with alike.
pub fn shared_start(one: [u8], other: [u8]) -> Size {
  var size: Size = 0
  while size < min(one.size, other.size) and one[size] == other[size] { size += 1 }
  size
}

test "putting text in loses nothing, and taking out more than a few words does" (
  head: Text,
  middle: Text,
  tail: Text,
) {
  (short, long) = ("{head}{tail}", "{head}{middle}{tail}")
  expect not loses_much(short, long) and loses_much(long, short) == (middle.size > 20)
}
