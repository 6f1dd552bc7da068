// Plays the song.
import ../rules/playhead { Playhead }
import ./bench
import ./picking

pub fn toggle() {
  if bench.is_song_playing { return bench.stop_song() }
  if bench.is_held { return }
  first = bench.song.steps.first() else return
  picking.stop()
  bench.light(first)
}

task perform {
  run while bench.is_song_playing

  var head = Playhead.start(bench.song) else return
  var note_end = Clock.monotonic()
  loop {
    // Each note is timed from when the last was due, so a late one doesn't delay the rest. One
    // whose time has passed altogether is left out, or they'd come in a burst.
    note_end += picking.note_time
    if Clock.monotonic() < note_end {
      bench.light(head.step)
      picking.pick_note(head.string(picking.style), head.note)
      await sleep_until(note_end)
    }

    head = head.next(bench.song) else return
  }
}

fn sleep_until(time: MonotonicTime) { await sleep(max(time - Clock.monotonic(), 0s)) }
