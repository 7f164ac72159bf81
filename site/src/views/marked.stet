// Highlighted text and scores, as they're drawn all over the page.
import ../reading/firmness { Firmness, band_of }
import ../reading/marks { pieces_of }
import ../reading/sentence { Kind, Sentence }

pub view Marked(sentence: Sentence) {
  for index, piece in pieces_of(sentence) key index {
    <span class="piece" class.fact={piece.is_fact} data-kind={piece.kind?.name}>{piece.text}</span>
  }
}

pub view Score(firmness: Firmness) {
  <span class="score" data-band={band_of(firmness).name}>"{firmness}"</span>
}

pub view Legend() {
  <ul class="legend" aria-label="What the highlights mean">
    for kind in Kind.all if kind != :statement {
      <li data-kind={kind.name}>{kind.label}</li>
    }
    <li
      class="locked"
      tabindex="0"
      data-tip="Tuning never alters an amount, a date or an invoice number."
    >
      "Locked"
    </li>
  </ul>
}
