// Plays the song.
import ../audio/speaker
import ../rules/playhead { Playhead }
import ../rules/transition { Ends, Transition }
import ./bench
import ./changes
import ./picking
import ./spotlight

// This fits between two notes at the fastest tempo.
const slide_time = 120ms

// Working out the slides stops for a moment after this long, so that no note has to wait.
const longest_stint = 3ms

var playhead: Playhead? = none
var transitions: List<Transition> = []

live coming = if @playhead is some(head) and head.next_step(bench.song) is some(next) {
  some(Ends { from: head.step.board, to: next.step.board })
} else {
  none
}

pub fn toggle() {
  if spotlight.is_song_playing { return spotlight.stop_song() }
  if changes.is_held or bench.song.steps.is_empty() { return }
  picking.stop()
  spotlight.start_song()
}

task perform {
  run while spotlight.is_song_playing

  // Every change to the song, the resting board or Undo is saved, and playing saves nothing.
  claim never uses Storage.set

  var head = Playhead.start(bench.song) else return
  var note_end = Clock.monotonic()
  loop {
    // Each note is timed from when the last was due, so a late one doesn't delay the rest. One
    // whose time has passed altogether is left out, or they'd come in a burst.
    note_end += picking.note_time
    if Clock.monotonic() < note_end {
      @playhead = head
      spotlight.light(head.step)
      picking.pick_note(head.string(picking.pattern), head.note)

      // If that's the page's first sound, the beat starts when it's heard.
      if speaker.is_starting {
        await until not speaker.is_starting
        note_end = Clock.monotonic() + picking.note_time
      }

      if head.is_on_last_note() {
        await sleep_until(note_end - slide_time)
        start_sliding()
      }

      await sleep_until(note_end)
    }

    head = head.next(bench.song) else return
  }
}

fn sleep_until(time: MonotonicTime) { await sleep(max(time - Clock.monotonic(), 0s)) }

fn start_sliding() {
  transition = @transitions.first_where(it => it.ends == @coming) else return
  spotlight.slide(transition.slide() else return, slide_time)
}

// The one that's coming goes first. It may be from a step that has just been removed.
task work_out_transitions {
  restart on @coming, bench.song.steps

  boards = bench.song.steps.map(step => copy step.board)
  var needed =
    List.filled_by(boards.size, i => Ends { from: boards[i], to: boards[(i + 1) % boards.size] })
  if @coming is some(ends) { needed.insert(0, ends) }
  @transitions.retain(it => needed.has(it.ends))

  var stint_start = Clock.monotonic()
  for ends in needed {
    place = @transitions.find_where(it => it.ends == ends) else @transitions.size
    if place == @transitions.size { @transitions.push(Transition(ends)) }
    while not @transitions[place].is_worked_out() {
      if Clock.monotonic() - stint_start > longest_stint {
        await sleep(1ms)
        stint_start = Clock.monotonic()
      }

      @transitions[place].add_leg()
    }
  }
}
