// Writes the boards and the songs to the browser's storage, and reads them back. shelf.stet has the
// rule about which saves a tab may replace.
import storage
import ../rules/layout
import ../rules/score
import ../rules/shapes { Shape }
import ../rules/shelf { SavedBoard, SavedSong }
import ../rules/song { Song }
import ../rules/tour { Tour }
import ../rules/version { Origin, Version }

live boards = storage.slot<List<SavedBoard>>("boards", [])
live songs = storage.slot<List<SavedSong>>("songs", [])

// Earlier releases saved just one board, here.
live only_board = storage.slot<Text>("board", "")

// This marks the tab's own saves. It's drawn afresh at a reload, since a copy of a tab would share
// anything that outlasted one.
var this_tab = Random.below(1 << 52)

// Each board and each song as this tab last saved it, which is what its next change replaces.
var last_boards = Map<Origin, SavedBoard>()
var last_songs = Map<Origin, SavedSong>()

task share_saves {
  if shelf.has_marks(@boards.value) { @boards.change(it => it = shelf.share(it)) }
  if shelf.has_marks(@songs.value) { @songs.change(it => it = shelf.share(it)) }
}

// Saves only what has changed, so that a tab that was left open doesn't put its old song or board
// in front of a newer one.
pub fn save(left: Version, now: Version) {
  order = max(@boards.value.last()?.order else 0, @songs.value.last()?.order else 0) + 1
  save_board(left, now, order)
  save_song(left, now, order)
}

fn save_board(left: Version, now: Version, order: Int) {
  (was, board) = (written(left.tour), written(now.tour))
  entry = SavedBoard { ..board, order, tab: @this_tab }
  previous = copy @last_boards.get(now.board_origin)

  // A step may open a board whose layout has just been saved, and that then counts as its save.
  @last_boards[now.board_origin] = entry
  if was == board { return }

  // Before the first save, the board that the page opened with isn't on the shelf.
  @boards.change(it => {
    if it.is_empty() { it.push(was) }
    it = shelf.put(it, entry, previous)
  })
}

fn save_song(left: Version, now: Version, order: Int) {
  if left.song == now.song or (left.song.steps.is_empty() and now.song.steps.is_empty()) { return }
  entry = SavedSong { score: score.write(now.song), order, tab: @this_tab }
  var previous = copy @last_songs.get(now.song_origin)

  // If a link opens a song that this tab has saved already, it isn't saved twice.
  if previous is none and now.song_origin is :opened(_) {
    previous = shelf.own_copy(@songs.value, entry)
  }

  @last_songs[now.song_origin] = entry
  @songs.change(it => it = shelf.put(it, entry, previous))
}

fn written(tour: Tour) -> SavedBoard {
  (some(now), some(home)) = (layout.write(tour.board()), layout.write(tour.home)) else {
    panic("nobody is holding a resting band")
  }

  SavedBoard { layout: now, home }
}

// The versions that the shelves hold, with the newest last. There's always at least one.
pub fn load() -> List<Version> {
  (tours, found_songs) = (load_tours(), load_songs())
  pairs = shelf.pair_up(tours.map(it => it.order), found_songs.map(it => it.order))
  pairs.map(((i, j)) => Version {
    tour: tours[i].value,
    board_origin: :loaded(i),
    song: found_songs[j].value,
    song_origin: :loaded(j),
  })
}

// What has been read from a save, with that save's order.
data Loaded<T> { value: T, order: Int = 0 }

fn load_tours() -> List<Loaded<Tour>> {
  tours = @boards.value.filter_map(entry => {
    start = try layout.read(entry.layout)
    Loaded { value: Tour(start, layout.read(entry.home) else start), order: entry.order }
  })

  if not tours.is_empty() { return tours }
  first = layout.read(@only_board.value) else Shape.shoebox.board()
  [Loaded { value: Tour(first, first) }]
}

fn load_songs() -> List<Loaded<Song>> {
  readable = @songs.value.filter_map(entry => Loaded {
    value: try score.read(entry.score),
    order: entry.order,
  })

  if readable.is_empty() { [Loaded { value: Song() }] } else { readable }
}
