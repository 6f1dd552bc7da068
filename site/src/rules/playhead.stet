// Goes through a song note by note, while its steps may be changing.
import ./pattern { Pattern }
import ./song { Song, Step }
import ./strings { BandString, strings_of }

// `step` is as it was when it began, and `note` counts from then. `passed` has the ids of the steps
// up to this one, which keep the place if it's removed.
pub type Playhead { pub readonly step: Step, pub readonly note: Size, passed: List<Int> }
  claim @note < 2 * @step.beats

// This is none for a song with no steps.
pub fn Playhead.start(song: Song) -> Playhead? {
  claim (result is none) == song.steps.is_empty()
  claim if result is some(head) { head.note == 0 and identical(head.step, song.steps[0]) }

  Playhead.at(song, 0)
}

fn Playhead.at(song: Song, place: Int) -> Playhead? {
  Playhead { step: try song.steps.get(place), note: 0, passed: ids_through(song, place) }
}

fn ids_through(song: Song, place: Int) -> List<Int> { song.steps[..place + 1].map(step => step.id) }

pub fn Playhead.is_on_last_note(self) -> Bool { @note + 1 == 2 * @step.beats }

pub fn Playhead.next(self, song: Song) -> Playhead? {
  claim (result is none) == song.steps.is_empty()

  // A step has two notes for each beat. Then one of the song's steps starts afresh, as it is now.
  spec is_over = @note + 1 == 2 * @step.beats
  claim if result is some(head) and not is_over {
    head.note == @note + 1 and identical(head.step, @step)
  }

  claim if result is some(head) and is_over {
    head.note == 0 and any step in song.steps { identical(step, head.step) }
  }

  // That's the step which follows this one, or the first after the last.
  claim if result is some(head) and is_over {
    every i, step in song.steps {
      if step.id == @step.id { identical(head.step, song.steps[(i + 1) % song.steps.size]) }
    }
  }

  if song.steps.is_empty() { return none }
  passed = if song.place_of(@step.id) is some(place) {
    ids_through(song, place)
  } else {
    copy @passed
  }

  if not @is_on_last_note() { return Playhead { step: @step, note: @note + 1, passed } }
  @next_step(song)
}

pub fn Playhead.next_step(self, song: Song) -> Playhead? {
  if song.steps.is_empty() { return none }
  last = song.place_of(@step.id) else @passed.filter_map(id => song.place_of(id)).last() else -1
  Playhead.at(song, (last + 1) % song.steps.size)
}

// The note comes from the step's own board, wherever the pegs that are seen have got to.
pub fn Playhead.string(self, pattern: Pattern) -> BandString {
  claim any kept in strings_of(@step.board.band) { identical(kept, result) }

  pattern.string_at(@note, strings_of(@step.board.band))
}
