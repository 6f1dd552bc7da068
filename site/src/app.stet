import widgets/toasts
import ./audio/speaker { Speaker, WebSpeaker }
import ./rules/band { Band }
import ./rules/layout
import ./state/keyboard
import ./views/chord_card { ChordCard }
import ./views/help { Help }
import ./views/hint { Hint }
import ./views/nameplate { Nameplate }
import ./views/pegboard { Pegboard }
import ./views/picking_panel { PickingPanel }
import ./views/song_strip { SongStrip }
import ./views/span_keys { SpanKeys }
import ./views/toolbar { Toolbar }
import ./views/tuning_panel { TuningPanel }

with Speaker = WebSpeaker {}

// A band is only made afresh for a shape, a link or the saved board.
claim never uses Band.through except [layout.read]

view Page() {
  <main class="workbench dark" on.keydown={keyboard.press(event)}>
    <header>
      <h1>"Rubber Band Pegboard"</h1>
      <Toolbar/>
    </header>
    <div class="stack instrument">
      <Nameplate/>
      <Pegboard/>
      <Hint/>
      <SpanKeys/>
    </div>
    <aside class="stack">
      <ChordCard/>
      <TuningPanel/>
      <PickingPanel/>
    </aside>
    <SongStrip/>
    if keyboard.is_help_open { <Help on.close={keyboard.set_help_open(false)}/> }
    <toasts.ToastList/>
  </main>
}
