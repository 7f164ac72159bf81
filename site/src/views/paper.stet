// The letter itself, with a score after each sentence.
import ../desk
import ./marked { Legend, Marked, Score, gap_before }

pub view Paper() {
  <section class="paper" aria-label="Your letter">
    <div class="prose">
      for position, sentence in desk.letter.sentences key position {
        {gap_before(desk.letter, position)}
        <Marked sentence={sentence}/>
        if sentence.firmness is some(firmness) { <Score firmness={firmness}/> }
      }
    </div>
    <Legend/>
  </section>
}
