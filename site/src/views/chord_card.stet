// A paper tag that names the chord, and says how tight the band is and where it runs.
import ../rules/band { Band }
import ../rules/board { longest_band }
import ../rules/pitch { rest_length }
import ../state/stage
import ../state/tuning

pub view ChordCard() {
  live length = stage.shown_board.band.length()

  <section class="tag" aria-label="Chord">
    if stage.harmony is some(chord) {
      symbol = chord.symbol(tuning.band_names)
      is_long = symbol.char_count() + chord.additions().char_count() / 2 > 8
      <p class="symbol" class.long={is_long}>
        {symbol} " " <small>{chord.additions()}</small>
      </p>
      <p class="words">{chord.in_words(tuning.band_names)}</p>
    }
    <dl>
      <dt>"Tension"</dt>
      <dd class="stretch">
        <span class="gauge"><span style.width="{100.0 * @length / longest_band}%"></span></span>
        "{(@length / rest_length).to_fixed(1)}× stretch"
      </dd>
      <dt>"Pegs"</dt>
      <dd class="route">{route_of(stage.shown_board.band)}</dd>
    </dl>
  </section>
}

fn route_of(band: Band) -> Text {
  band.contacts.map(contact => if contact.post is :peg(id) { "{id}" } else { "you" }).join(" › ")
}
