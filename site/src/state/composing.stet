// Makes the song, a step at a time.
import ../rules/layout
import ../rules/song { Change, Song, most_steps }
import ./bench
import ./notices

pub fn add_step() {
  if bench.is_held { return }
  var changed = bench.song
  if changed.add(layout.renumbered(bench.resting)) { bench.keep_song(changed) } else { refuse() }
}

pub fn replace_board(id: Int) {
  if not bench.is_held { change_step(id, :board(layout.renumbered(bench.resting))) }
}

pub fn change_step(id: Int, change: Change) {
  var changed = bench.song
  place = changed.place_of(id) else return
  if changed.change(place, change) { bench.keep_song(changed) } else { refuse() }
}

fn refuse() { notices.say("A song has {most_steps} steps at most. Remove one to make room.") }
