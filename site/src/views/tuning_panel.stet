import icons { Icon }
import ../rules/scale { Degree }
import ../rules/spelling { Spelling }
import ../state/keyboard
import ../state/stage
import ../state/tuning

pub view TuningPanel() {
  <section class="panel" aria-label="Tuning">
    <div class="pair">
      <button
        class.wanted={not tuning.is_in_tune}
        disabled={tuning.is_in_tune}
        on.click={tuning.tune_up()}
      >
        if tuning.is_in_tune {
          <Icon name={icons.check}/>"In tune"
        } else {
          <Icon name={icons.wand_sparkles}/>"Tune up"
        }
      </button>
      <button on.click={tuning.seat_pegs()}><Icon name={icons.grip}/>"Seat pegs"</button>
    </div>
    <h2>"Slide the pegs to a chord"</h2>
    <div class="pads">
      for degree in Degree.all {
        <Pad degree={degree}/>
      }
    </div>
    <div class="pair">
      <select aria-label="Key" value={tuning.tonic} on.change={tuning.set_tonic(value)}>
        for tonic in 0..12 {
          <option value={tonic}>"Key of {Spelling.of_key(tonic).name_of(tonic)}"</option>
        }
      </select>
      <label>
        <input
          type="checkbox"
          role="switch"
          checked={tuning.has_sevenths}
          on.change={tuning.set_sevenths(checked)}
        />
        "Sevenths"
      </label>
    </div>
  </section>
}

view Pad(degree: Degree) {
  live chord = tuning.chord_of_pad(degree)
  live symbol = @chord.symbol(tuning.key_names)

  <button
    class="pad"
    aria-label="Tune to {@symbol}"
    class.sounding={@chord.is_made_by(stage.notes)}
    on.click={tuning.press_pad(degree)}
  >
    <strong>{@symbol}</strong>
    <small>{degree.numeral}</small>
    <span class="key-cap">{keyboard.chord_keys[Int(degree)]}</span>
  </button>
}
