// Names the chord above the box, where nothing can cover it, if the chord card isn't beside it.
import ../state/stage
import ../state/tuning

pub view Nameplate() {
  // A screen reader is given the card.
  <p class="nameplate" aria-hidden="true">
    if stage.harmony is some(chord) {
      {chord.symbol(tuning.band_names)} " " <small>{chord.additions()}</small>
    }
  </p>
}
