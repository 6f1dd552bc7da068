// Plays the band for the player, so that their hands are free to reshape it.
import ../rules/pattern { Pattern }
import ../rules/song { Settings, Tempo }
import ../rules/strings { BandString }
import ./bench
import ./plucking
import ./ringing
import ./spotlight
import ./stage

pub var is_playing = false
pub live pattern = bench.settings.pattern
pub live tempo = bench.settings.tempo

// The tempo is in beats a minute, and a note is half a beat.
pub live note_time = 30s / @tempo

pub fn toggle() {
  spotlight.stop_song()
  @is_playing = not @is_playing
}

pub fn stop() {
  @is_playing = false
  strum.stop()
}

pub fn set_pattern(chosen: Pattern) {
  bench.set_settings(Settings { ..bench.settings, pattern: chosen })
}

pub fn set_tempo(chosen: Tempo) {
  bench.set_settings(Settings { ..bench.settings, tempo: chosen })
}

// Each string is looked up as its turn comes, since the band may change in the middle of a strum.
pub action strum() {
  restart if running

  await until not stage.is_animating
  var place = 0
  while stage.low_to_high.get(place) is some(string) {
    plucking.pluck(string, strength: 0.6)
    place += 1
    await sleep(45ms)
  }
}

task pick {
  run while @is_playing

  var note_index: Size = 0
  loop {
    pick_note(@pattern.string_at(note_index, stage.in_band_order), note_index)
    note_index += 1
    await sleep(@note_time)
  }
}

// A hidden tab's timers are too slow to keep time, so it rests.
pub fn pick_note(string: BandString, note_index: Size) {
  if Window.is_visible() {
    ringing.pluck(string, strength: if note_index % 4 == 0 { 0.7 } else { 0.5 })
  }
}
