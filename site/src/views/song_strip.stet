// The song's buttons, and a row of its steps.
import icons { Icon }
import page
import extra/sortable
import widgets/menus
import ../rules/board { Board }
import ../rules/chord { Chord }
import ../rules/peg { board_height, board_width }
import ../rules/song { Step, most_beats }
import ../rules/spelling { Spelling }
import ../rules/strings { chord_of }
import ../state/bench
import ../state/composing { change_step }
import ../state/editing
import ../state/performing
import ../state/spotlight
import ../state/tuning
import ./drawing { band_path }

pub view SongStrip() {
  task bring_into_view {
    run while spotlight.is_song_playing

    for id in ["song", "board"] { Window.scroll_into_view(id) }
  }

  <section id="song" class="panel song" aria-label="Song" tabindex="-1">
    <div class="song-buttons">
      <button on.click={composing.add_step()}><Icon name={icons.list_plus}/>"Add to song"</button>
      <button class="primary" disabled={bench.song.steps.is_empty()} on.click={performing.toggle()}>
        if spotlight.is_song_playing {
          <Icon name={icons.square}/>"Stop song"
        } else {
          <Icon name={icons.play}/>"Play song"
        }
      </button>
    </div>
    if bench.song.steps.is_empty() {
      <p class="invitation">
        "Find a shape that you like, and press Add to song. Add a few more, and then press Play song."
      </p>
    } else {
      <Steps/>
    }
  </section>
}

view Steps() {
  live lists: List<List<Step>> = [bench.song.steps]
  live sorting = sortable.board(
    @lists,
    step => step.id,
    step => symbol_of(chord_of(step.board.band)),
    flow: :across,
    on.move: change_step(value.id, :move(value.to.index)),
  )

  task follow_changes {
    restart on composing.last_changed, bench.song.steps.map(step => step.id)

    await next_draw()
    if composing.last_changed is some(id) and not spotlight.is_song_playing { scroll_to_step(id) }
  }

  task follow_song {
    restart on spotlight.lit?.id, bench.song.steps.map(step => step.id)

    id = spotlight.lit?.id else return
    await next_draw()

    // Scrolling would carry off a step that's being moved, or its open menu.
    while @sorting.is_pressed or @sorting.holding is not none or has_open_menu() {
      await sleep(100ms)
    }

    scroll_to_step(id)
  }

  <div id="strip">
    <sortable.Column class="steps" board={@sorting} index={0} label="Steps">
      view row(step) {
        if bench.song.place_of(step.id) is some(place) { <StepCard step={step} place={place}/> }
      }
    </sortable.Column>
  </div>
}

fn has_open_menu() -> Bool { page.rect("#strip [aria-expanded=true]") is not none }

// Only the strip scrolls, since the player may have scrolled the page to reach another control.
fn scroll_to_step(id: Int) {
  (some(strip), some(row), some(step)) =
    (page.rect("#strip"), page.rect("#strip .steps"), page.rect("#step-{id}")) else return
  if strip.x <= step.x and step.x + step.width <= strip.x + strip.width { return }
  Window.scroll("strip", (step.x - row.x).to_int_clamped(), 0)
}

fn symbol_of(chord: Chord) -> Text { chord.symbol(Spelling.of_band(chord, tuning.tonic)) }

view StepCard(step: Step, place: Int) {
  live chord = chord_of(step.board.band)
  live symbol = symbol_of(@chord)

  // The song may have scrolled away from the step that has the focus, so its keys bring it back.
  <div
    id="step-{step.id}"
    class="step"
    aria-current={if spotlight.lit?.id == step.id { "step" } else { none }}
    on.keydown={
      if event.key is ("Enter" | " " | "ArrowUp" | "ArrowDown") { scroll_to_step(step.id) }
    }
  >
    <button
      class="plain opener"
      aria-label={"Open step {place + 1}, {@symbol} {@chord.additions()}".trim()}
      on.click={editing.start_from(step.board.value)}
    >
      <Picture board={step.board.value}/>
      <strong>{@symbol} " " <small>{@chord.additions()}</small></strong>
    </button>
    <BeatsMenu step={step} place={place}/>
    <StepMenu id={step.id} place={place}/>
  </div>
}

view BeatsMenu(step: Step, place: Int) {
  live words = step.beats.with_noun("beat", "beats")

  <menus.Menu class="ghost beats" aria-label="{@words} in step {place + 1}">
    view label() { {@words}<Icon name={icons.chevron_down}/> }
    for count in 1..=most_beats {
      <menus.RadioItem checked={count == step.beats} on.click={change_step(step.id, :beats(count))}>
        {count.with_noun("beat", "beats")}
      </menus.RadioItem>
    }
  </menus.Menu>
}

view StepMenu(id: Int, place: Int) {
  <menus.Menu class="ghost icon more" aria-label="Change step {place + 1}">
    view label() { <Icon name={icons.ellipsis}/> }
    <menus.MenuItem disabled={place == 0} on.click={change_step(id, :move(place - 1))}>
      <Icon name={icons.arrow_left}/>"Move earlier"
    </menus.MenuItem>
    <menus.MenuItem
      disabled={place + 1 == bench.song.steps.size}
      on.click={change_step(id, :move(place + 1))}
    >
      <Icon name={icons.arrow_right}/>"Move later"
    </menus.MenuItem>
    <menus.MenuItem on.click={change_step(id, :duplicate)}>
      <Icon name={icons.copy_plus}/>"Copy"
    </menus.MenuItem>
    <menus.MenuItem on.click={composing.replace_board(id)}>
      <Icon name={icons.refresh_cw}/>"Replace with the present board"
    </menus.MenuItem>
    <menus.MenuItem on.click={change_step(id, :remove)}>
      <Icon name={icons.trash_2}/>"Remove"
    </menus.MenuItem>
  </menus.Menu>
}

view Picture(board: Board) {
  <svg class="picture" viewBox="0 0 {board_width} {board_height}" aria-hidden="true">
    <path d={band_path(board, Map())}/>
    for peg in board.pegs {
      <circle cx={peg.center.x} cy={peg.center.y} r="20"/>
    }
  </svg>
}
