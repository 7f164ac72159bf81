// Replaces or removes a stretch of text. Nothing here checks what that does to a letter.
import ../reading/words { Span }

pub fn spliced(text: Str, span: Span, part: Str) -> Text {
  "{text[..span.start]}{part}{text[span.end..]}"
}

// Of the gaps on either side, the taller one stays, so that paragraphs stay apart.
pub fn without(text: Str, span: Span) -> Text {
  // The words on either side stay, and nothing comes between them but one of those gaps.
  spec head = text[..span.start].trim_end().bytes
  spec tail = text[span.end..].trim_start().bytes
  claim result.bytes == head + tail
    or result.bytes == text.bytes[..span.start] + tail
    or result.bytes == head + text.bytes[span.end..]

  (before, after) = (text[..span.start].trim_end(), text[span.end..].trim_start())
  if before.is_empty() or after.is_empty() { return "{before}{after}" }
  (left, right) = (text[before.size..span.start], text[span.end..text.size - after.size])
  gap = if left.count("\n") >= right.count("\n") { left } else { right }
  "{before}{gap}{after}"
}
