// What the page shows of a round of checks, apart from the bench.
import icons { Icon }
import /site/src/round
import /site/src/sitting

pub view CheckButton(...button) {
  if round.pairs_left == 0 { return }

  <button on.click={sitting.start_round()} ...>"Check the grades"</button>
}

// This stands where the board was, so that the bench doesn't move under her hand.
pub view Blind() {
  <section class="blind">
    <Icon name={icons.eye_off}/>
    <h2>"The board is put away"</h2>
    <p>
      "Judge each pair afresh. The board comes back when the round ends, with every answer kept."
    </p>
  </section>
}
