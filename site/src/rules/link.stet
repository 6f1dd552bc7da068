// What a link has after its "#". With no song that's a layout, and otherwise it's
// "song/CHECKSUM/LAYOUT/SCORE". A score that's cut short can still be a song, so the checksum comes
// first, where it won't be cut off too.
import crc
import ./board { Board }
import ./layout
import ./score
import ./song { Song }

pub const song_prefix = "song/"

pub data Shared { board: Board, song: Song? }

// This is none while fingers hold the band.
pub fn write(board: Board, song: Song) -> Text? {
  if song.steps.is_empty() { return layout.write(board) }
  contents = "{try layout.write(board)}/{score.write(song)}"
  "{song_prefix}{checksum(contents)}/{contents}"
}

// This is none if any part of the link is damaged.
pub fn read(text: Str) -> Shared? {
  rest = text.strip_prefix(song_prefix)
    else return Shared { board: try layout.read(text), song: none }
  (sum, some(contents)) = rest.cut('/') else return none
  if sum != checksum(contents) { return none }
  (board, some(song)) = contents.cut('/') else return none
  Shared { board: try layout.read(board), song: try score.read(song) }
}

fn checksum(contents: Str) -> Text { crc.crc32(0, contents).hex(8) }
