import widgets/dialog
import widgets/shortcuts
import ../state/keyboard

pub view Help(on.close) {
  <dialog.Dialog class="help" aria-label="How to play" on.close={on.close()}>
    <header>
      <h2>"How to play"</h2>
      <button on.click={on.close()}>"Close"</button>
    </header>
    <div class="columns">
      <div class="wide stack">
        <Tip title="Pluck.">"Tap a span, pull it and let go, or swipe across several."</Tip>
        <Tip title="Retune.">
          "Drag a peg. A shorter span sounds higher, and a tighter band raises every span at once."
        </Tip>
        <Tip title="Split a span.">
          "Push a loose peg into it, or pull the band over a peg and let go."
        </Tip>
        <Tip title="Join two spans.">
          "Slide their peg until the band runs straight and slips free. Or pull the band out behind the peg, and carry it back over the top."
        </Tip>
        <Tip title="Change the pegs.">
          "Double-click the board to add one, or a loose peg to take it out."
        </Tip>
        <Tip title="Count holes.">
          "Seat pegs slides each peg into the nearest hole that has room. A rectangle twice as wide as it's tall is an exact octave."
        </Tip>
        <Tip title="Change chords.">"Press Play, and then try I, V, vi and IV."</Tip>
        <Tip title="Make a song.">
          "Add to song keeps the board as a step. Press a step to open its board again. Its menus set its beats, and move, copy, replace or remove it."
        </Tip>
        <Tip title="Play it and share it.">
          "Play song loops the steps while you pluck along, and Stop song brings back your board. A drag or a pad stops it on the lit step. The song is saved here, and the link carries it."
        </Tip>
      </div>
      <div class="stack">
        <p>
          "The number keys pluck, and Q to Y choose the chords. Tab to a peg, and the arrows move it, finely with Shift. Delete takes it out. Tab to a span's key, and the arrows pull that span. Enter lets go."
        </p>
        <shortcuts.Sheet commands={keyboard.listed_commands}/>
      </div>
    </div>
  </dialog.Dialog>
}

view Tip(title: Str, children: view()) {
  <p><strong>"{title} "</strong>children()</p>
}
