// A song is a row of boards, each of which is picked for some beats.
import ./board { Board }
import ./pattern { Pattern }

pub const most_steps = 16
pub const most_beats = 8

pub type Beats = Int where 1 <= it <= most_beats
pub type Tempo = Int where 50 <= it <= 200

// A key's first note, in semitones above C.
pub type Tonic = Int where 0 <= it < 12

pub data Settings { tonic: Tonic = 0, pattern: Pattern = :rippling, tempo: Tempo = 132 }

// A step keeps its `id` as it's moved or changed. Every version in Undo shares its board.
pub data Step { key id: Int, board: Frozen<Board>, beats: Beats }

// What can be done to one step.
pub type Change = beats(Beats) | board(Board) | move(to: Int) | duplicate | remove

pub type Song { pub readonly steps: List<Step>, pub settings: Settings, next_id: Int }
  claim @steps.size <= most_steps
  claim every step in @steps { step.id < @next_id }
  claim every later in 0..@steps.size {
    every earlier in 0..later { @steps[earlier].id != @steps[later].id }
  }

pub fn Song.new(settings: Settings = Settings {}) -> Song {
  Song { steps: [], settings, next_id: 0 }
}

pub fn Song.place_of(self, id: Int) -> Int? { @steps.find_where(step => step.id == id) }

// Returns false if the song is full.
pub fn Song.add(edit self, board: Board, beats: Beats = 4) -> Bool {
  claim result == (old @steps.size < 16)
  claim if not result { identical(self, old self) }
  claim if result {
    @steps.size == old @steps.size + 1
      and identical(@steps[..@steps.size - 1], old @steps)
      and identical(@steps[@steps.size - 1].board.value, board)
      and @steps[@steps.size - 1].beats == beats
  }

  if @steps.size == most_steps { return false }
  @steps.push(Step { id: @next_id, board: Frozen.of(board), beats })
  @next_id += 1
  true
}

// Returns false if there's no room for a copy.
pub fn Song.change(edit self, place: Int, change: Change) -> Bool {
  require 0 <= place < @steps.size
  require if change is :move(to) { 0 <= to < @steps.size }
  spec were = old @steps
  spec was = were[place]
  claim result == (change is not :duplicate or were.size < 16)
  claim if not result { identical(self, old self) }

  // The step is changed as asked.
  claim match change {
    :beats(beats) => identical(@steps[place], Step { ..was, beats })
    :board(board) =>
      identical(@steps[place].board.value, board) and @steps[place].beats == was.beats
    :move(to) => identical(@steps[to], was)
    :duplicate => not result or identical(@steps[place + 1], Step { ..was, id: old @next_id })
    :remove => @place_of(was.id) is none
  }

  // The others are all left as they were, and in their order.
  claim match change {
    :beats(_) | :board(_) => identical(@steps.without(place), were.without(place))
    :move(to) => identical(@steps.without(to), were.without(place))
    :duplicate => not result or identical(@steps.without(place + 1), were)
    :remove => identical(@steps, were.without(place))
  }

  match change {
    :beats(beats) => @steps[place].beats = beats
    :board(board) => @steps[place].board = Frozen.of(board)
    :move(to) => {
      moved = @steps.remove(place)
      @steps.insert(to, moved)
    }
    :duplicate => {
      if @steps.size == most_steps { return false }
      @steps.insert(place + 1, Step { ..@steps[place], id: @next_id })
      @next_id += 1
    }
    :remove => _ = @steps.remove(place)
  }

  true
}
