// Makes the song, a step at a time.
import ../rules/layout
import ../rules/song { Change, Song, most_steps }
import ./bench
import ./changes
import ./notices
import ./spotlight

// The id of the step that was last added or changed, for the strip to show.
pub var last_changed: Int? = none

pub fn add_step() {
  if changes.is_held { return }
  var changed = bench.song
  if not changed.add(layout.renumbered(spotlight.lit_or_own_board)) { return refuse() }
  @last_changed = changed.steps.last()?.id
  changes.keep_song(changed)
}

pub fn replace_board(id: Int) {
  if not changes.is_held {
    change_step(id, :board(layout.renumbered(spotlight.lit_or_own_board)))
  }
}

pub fn change_step(id: Int, change: Change) {
  var changed = bench.song
  place = changed.place_of(id) else return
  if not changed.change(place, change) { return refuse() }
  @last_changed = if change is :duplicate { changed.steps[place + 1].id } else { id }
  changes.keep_song(changed)
}

fn refuse() {
  notices.say("A song has {most_steps} steps at most. Remove one to make room.")
}
