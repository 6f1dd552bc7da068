// Plays the band for the player, so that their hands are free to reshape it.
import ../rules/pattern { Pattern }
import ../rules/song { Settings, Tempo }
import ./bench
import ./ringing

pub var is_playing = false
pub live style = bench.settings.pattern
pub live beats_a_minute = bench.settings.tempo

pub fn toggle() { @is_playing = not @is_playing }

pub fn set_style(chosen: Pattern) {
  bench.set_settings(Settings { ..bench.settings, pattern: chosen })
}

pub fn set_tempo(chosen: Tempo) {
  bench.set_settings(Settings { ..bench.settings, tempo: chosen })
}

// Each string is looked up as its turn comes, since the band may change in the middle of a strum.
pub action strum() {
  restart if running

  await until not bench.is_animating
  var place = 0
  while bench.low_to_high.get(place) is some(string) {
    ringing.pluck(string, strength: 0.6)
    place += 1
    await sleep(45ms)
  }
}

task pick {
  run while @is_playing

  var beat: Size = 0
  loop {
    // A hidden tab's timers are too slow to keep time, so it rests.
    if Window.is_visible() {
      ringing.pluck(
        @style.string_at(beat, bench.in_band_order),
        strength: if beat % 4 == 0 { 0.7 } else { 0.5 },
      )
    }

    beat += 1
    await sleep(30s / @beats_a_minute)
  }
}
