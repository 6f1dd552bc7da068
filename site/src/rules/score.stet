// Writes a song as a text, to save or to put in a link, and reads it back.
//
// "7_folk_120/4~A/2~B" is in the key of G, and is fingerpicked at 120 beats a minute. It has the
// layout A for four beats, and then the layout B for two.
import ./layout
import ./pattern { Pattern }
import ./song { Beats, Settings, Song, Tempo, Tonic }

// With no steps there's no song, and so no settings to keep.
pub fn write(song: Song) -> Text {
  if song.steps.is_empty() { return "" }
  var text = "{song.settings.tonic}_{song.settings.pattern.name}_{song.settings.tempo}"
  for step in song.steps {
    board = layout.write(step.board.value) else panic("nobody is holding a step's band")
    text += "/{step.beats}~{board}"
  }

  text
}

// The text may come from anyone, so this is none if any part of it breaks a rule.
pub fn read(text: Str) -> Song? {
  if text.is_empty() { return Song() }
  (settings, some(steps)) = text.cut('/') else return none

  var song = Song(settings: try read_settings(settings))
  for step in steps.split('/') {
    (count, some(board)) = step.cut('~') else return none
    beats = try Beats.of(try count.parse_digits(10))
    if not song.add(try layout.read(board), beats: beats) { return none }
  }

  song
}

fn read_settings(text: Str) -> Settings? {
  [tonic, pattern, tempo] = text.split('_').list() else return none
  Settings {
    tonic: try Tonic.of(try tonic.parse_digits(10)),
    pattern: try Pattern.from_name(pattern),
    tempo: try Tempo.of(try tempo.parse_digits(10)),
  }
}
