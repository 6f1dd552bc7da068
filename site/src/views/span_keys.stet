// A key for each span, from the longest and lowest to the shortest and highest.
import ../rules/note { Note }
import ../rules/strings { BandString }
import ../state/hands
import ../state/keyboard
import ../state/plucking
import ../state/ringing
import ../state/stage
import ../state/tuning
import ./drawing { hue_of }

pub view SpanKeys() {
  <div class="keys" role="group" aria-label="Spans, from low to high">
    for i, string in stage.low_to_high key i {
      <SpanKey string={string} longest={stage.low_to_high[0].length()} place={i}/>
    }
  </div>
}

view SpanKey(string: BandString, longest: F64, place: Int) {
  live name = string.note.name(tuning.band_names)

  // A key sounds as it goes down. A click with no count comes from the keyboard.
  <button
    class="plain key"
    aria-label="Pluck {@name}"
    style.background-color="oklch(0.92 {0.05 + 0.16 * ringing.loudness_of(string)} {hue_of(string.note)})"
    on.pointerdown={if event.button == 0 { plucking.pluck(string) }}
    on.click={if event.click_count == 0 { plucking.pluck(string) }}
    on.keydown={if keyboard.offset_for(event) is not none { hands.press_arrows(string) }}
    on.blur={hands.lift_arrows()}
  >
    if keyboard.pluck_keys.get(place) is some(keys) { <span class="key-cap">{keys}</span> }
    <strong>{@name}</strong>
    <small class="cents" class.sour={not string.note.is_in_tune()}>{tuning_of(string.note)}</small>
    <span class="bar" style.width="{(100.0 * string.length() / longest).round()}%"></span>
    <small class="hertz">"{string.hertz.to_fixed(0)} Hz"</small>
  </button>
}

fn tuning_of(note: Note) -> Text {
  if note.is_in_tune() { return "in tune" }
  "{note.cents.abs()}¢ {if note.cents > 0 { "sharp" } else { "flat" }}"
}
