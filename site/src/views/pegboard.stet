// The shoebox, with its pegs, its band and a label for each span.
import ../rules/geometry { Point }
import ../rules/peg { Peg, board_height, board_width }
import ../state/changes
import ../state/editing
import ../state/hands { Touch }
import ../state/keyboard
import ../state/plucking
import ../state/ringing
import ../state/screen
import ../state/stage
import ../state/tuning
import ./drawing { band_path, blur_path, hue_of }
import ./lid { Lid }
import ./tags { tags_on }
import ../rules/strings { BandString }

pub view Pegboard() {
  live tags = tags_on(stage.shown_board)

  // A label leaves its string's id here, as its press bubbles up to the board.
  var pressed_label: Int? = none

  fn press(event: PointerEvent) {
    label = @pressed_label.take()
    if event.button == 0 { hands.press(touch_of(event), label) }
  }

  <div class="box">
    <div class="surface">
      <Lid width={screen.size.x} height={screen.size.y}/>
      <svg
        id="board"
        viewBox="0 0 {screen.size.x} {screen.size.y}"
        role="group"
        aria-label="Pegboard"
        class.held={changes.is_held}
        on.pointerdown={press(event)}
        on.pointermove={hands.move(touch_of(event))}
        on.pointerup={hands.lift(event.id)}
        on.pointercancel={hands.cancel(event.id)}
        on.dblclick={hands.double_click(touch_of(event))}
      >
        <defs>
          <radialGradient id="shine" cx="0.35" cy="0.3" r="0.8">
            <stop offset="0" stop-color="#fff" stop-opacity="0.4"/>
            <stop offset="0.55" stop-color="#fff" stop-opacity="0"/>
            <stop offset="1" stop-color="#000" stop-opacity="0.3"/>
          </radialGradient>
        </defs>
        <ChordInHole/>
        <g transform={screen.flip}>
          for i, tag in @tags key i {
            <line class="thread" x1={tag.knot.x} y1={tag.knot.y} x2={tag.place.x} y2={tag.place.y}/>
          }
          <RubberBand/>
          for i, tag in @tags key i {
            <Label string={tag.string} place={tag.place} on.press={@pressed_label = tag.string.id}/>
          }
          for peg in stage.shown_board.pegs {
            <PegHead peg={peg}/>
          }
        </g>
      </svg>
    </div>
  </div>
}

fn touch_of(event: PointerEvent) -> Touch {
  place = screen.flipped(Point(event.x, event.y) * (screen.size.x / event.width))
  Touch { pointer: event.id, place, milliseconds: event.time_stamp, is_finger: event.touch }
}

// This repeats the chord's name where the player is looking, though the band may cross it.
view ChordInHole() {
  live symbol = stage.harmony?.symbol(tuning.band_names) else ""

  <text
    class="in-hole"
    x={screen.size.x / 2.0}
    y={screen.size.y / 2.0}
    font-size={min(44, 180 / max(@symbol.char_count(), 1))}
    aria-hidden="true"
  >
    {@symbol}
  </text>
  <text
    class="in-hole"
    x={screen.size.x / 2.0}
    y={screen.size.y / 2.0 + 30.0}
    font-size="13"
    aria-hidden="true"
  >
    {stage.harmony?.additions() else ""}
  </text>
}

view RubberBand() {
  live path = band_path(stage.shown_board, ringing.waves)

  // Rubber gets thinner as it's stretched.
  live thickness = (8.0 - stage.shown_board.band.length() / 1500.0).clamp(3.5, 6.5)

  for i, string in stage.in_band_order key i {
    wave = ringing.waves.get(string.id) else continue
    <path class="blur" d={blur_path(string.span.line, wave, stage.shown_board.pegs)}/>
  }
  <g class="band" stroke-width={@thickness}>
    <path class="shadow" d={@path} transform="translate(4 6)"/>
    <path class="edge" d={@path}/>
    <path class="rubber" d={@path} stroke-width={@thickness - 2.0}/>
    <path class="reach" d={@path} stroke="transparent" stroke-width={2.0 * hands.band_reach}/>
  </g>
}

// A label plucks its span too.
view Label(string: BandString, place: Point, on.press) {
  <g
    class="label"
    transform="translate({place.x} {place.y}) {screen.flip} scale({1.0 + 0.4 * ringing.loudness_of(string)})"
    on.pointerdown={
      plucking.pluck(string)
      on.press()
    }
  >
    <rect
      x="-25"
      y="-13"
      width="50"
      height="26"
      rx="13"
      fill="oklch(0.9 0.09 {hue_of(string.note)})"
    />
    <text y="5.5">{string.note.name(tuning.band_names)}</text>
  </g>
}

fn press_on_peg(id: Int, event: KeyEvent) {
  if event.key is ("Delete" | "Backspace") and not keyboard.is_modified(event) {
    editing.remove_peg(id)
  } else {
    editing.nudge_peg(id, keyboard.offset_for(event) else return)
  }

  event.prevent_default()
}

view PegHead(peg: Peg) {
  live is_holding = stage.shown_board.band.touches(peg.id)

  <g
    class="peg"
    id="peg-{peg.id}"
    tabindex="0"
    role="button"
    aria-label="Peg {peg.id}, {if @is_holding { "holding the band" } else { "loose" }}"
    on.keydown={press_on_peg(peg.id, event)}
    class.lit={hands.is_on_peg(peg.id)}
    class.holding={@is_holding}
    transform="translate({peg.center.x} {peg.center.y})"
  >
    <circle class="reach" r={hands.peg_reach}/>
    <circle class="cast" cx="3" cy="5" r="12"/>
    <circle class="head" r="11"/>
    <circle r="11" fill="url(#shine)"/>
    <text y="4" transform={screen.flip}>{peg.id}</text>
  </g>
}
