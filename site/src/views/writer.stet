// A text field whose phrases light up as they're typed.
import ../reading/letter { Letter }
import ./marked { Marked }

// The highlights are an invisible copy of the text, which lies exactly under the field.
pub view Writer(id: HtmlName, label: Str, placeholder: Str, letter: Letter, on.write: Text) {
  <div class="writer">
    <div class="prose highlights" aria-hidden="true">
      for position, sentence in letter.sentences key position {
        {letter.gap_before(position)}
        <Marked sentence={sentence}/>
      }
      // The last space gives an empty last line its height.
      "{letter.text[(letter.sentences.last()?.span.end else 0)..]} "
    </div>
    <textarea
      id={id}
      class="prose"
      aria-label={label}
      placeholder={placeholder}
      value={letter.text}
      on.input={on.write(value)}
    ></textarea>
  </div>
}
