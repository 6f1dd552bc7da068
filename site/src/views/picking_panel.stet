import icons { Icon }
import ../rules/pattern { Pattern }
import ../state/picking

pub view PickingPanel() {
  <section class="panel" aria-label="Playing">
    <div class="pair">
      <button class="primary" on.click={picking.toggle()}>
        if picking.is_playing {
          <Icon name={icons.square}/>"Stop"
        } else {
          <Icon name={icons.play}/>"Play"
        }
      </button>
      <button on.click={picking.strum()}><Icon name={icons.guitar}/>"Strum"</button>
    </div>
    <label class="setting">
      "Pattern"
      <select value={picking.pattern} on.change={picking.set_pattern(value)}>
        for choice in Pattern.all {
          <option value={choice.name}>{choice.title}</option>
        }
      </select>
    </label>
    <label class="setting">
      "Tempo"
      <input
        type="range"
        min="50"
        max="200"
        value={picking.tempo}
        on.input={picking.set_tempo(value)}
      />
    </label>
  </section>
}
