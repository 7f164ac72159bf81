// The letter taken apart: one track for each kind of sentence, with a dot at each one's firmness.
import ../desk
import ../reading/sentence { Kind }
import ../tuning

const kinds = [Kind.request, :apology, :hedge, :deadline, :consequence, :outburst]

pub view Strands() {
  <section class="panel">
    <h2>"Sentence by sentence"</h2>
    for kind in kinds { <Strand kind={kind}/> }
    <p class="ends muted"><span>"Apologetic"</span><span>"Furious"</span></p>
    <p class="muted">
      <small>
        "A dot is a sentence in this draft. A number is the firmest one in that reminder."
      </small>
    </p>
  </section>
}

view Strand(kind: Kind) {
  <div class="strand" data-kind={kind.name}>
    <span>{kind.plural}</span>
    <div class="track">
      for index, letter in desk.earlier key index {
        firmness = letter.scores(kind).max() else continue
        label = "Reminder {index + 1}: {firmness}"
        <span
          class="before"
          role="img"
          tabindex="0"
          aria-label={label}
          data-tip={label}
          style.left="{firmness}%"
        >
          "{index + 1}"
        </span>
      }
      for position, sentence in desk.letter.sentences key position {
        if sentence.kinds.has(kind) and sentence.firmness is some(firmness) {
          <button
            class="plain dot"
            aria-label="{kind.label} at {firmness}"
            data-tip={sentence.text}
            aria-pressed={tuning.position == position}
            style.left="{firmness}%"
            on.click={tuning.select(position)}
          ></button>
        }
      }
    </div>
  </div>
}
