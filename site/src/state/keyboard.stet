// The keyboard's shortcuts. One list feeds both the keys and the help.
import widgets/shortcuts { Command, Keys }
import ../rules/geometry { Point }
import ../rules/scale { Degree }
import ./changes
import ./composing
import ./editing
import ./hands
import ./performing
import ./picking
import ./plucking
import ./screen
import ./spotlight
import ./stage
import ./tuning

pub type Order =
  | pluck(place: Int)
  | chord(Degree)
  | strum
  | play
  | tune_up
  | seat_pegs
  | add_peg
  | add_step
  | play_song
  | undo
  | redo
  | put_back
  | help

pub const pluck_keys: List<Keys> = ["1", "2", "3", "4", "5", "6", "7", "8", "9", "0"]
pub const chord_keys: List<Keys> = ["q", "w", "e", "r", "t", "y"]

pub const listed_commands: List<Command<Order>> = [
  Command { id: :strum, label: "Strum", keys: "s" },
  Command { id: :play, label: "Play or stop", keys: "p" },
  Command { id: :tune_up, label: "Tune up", keys: "u" },
  Command { id: :seat_pegs, label: "Seat pegs", keys: "h" },
  Command { id: :add_peg, label: "Add a peg", keys: "a" },
  Command { id: :add_step, label: "Add to song", keys: "k" },
  Command { id: :play_song, label: "Play or stop the song", keys: "l" },
  Command { id: :undo, label: "Undo", keys: "mod+z" },
  Command { id: :redo, label: "Redo", keys: "mod+shift+z" },
  Command { id: :put_back, label: "Call off a drag", keys: "escape" },
  Command { id: :help, label: "Show this help", keys: "?" },
]

// Escape is left to the menus unless there's a drag to call off, and then `hear_escape` takes it.
live commands = listed_commands.filter(command => command.id != :put_back)
  + List.filled_by(pluck_keys.size, i => Command {
    id: Order.pluck(i),
    label: "Pluck",
    keys: pluck_keys[i],
  })
  + Degree.all.map(it => Command { id: Order.chord(it), label: "Tune", keys: chord_keys[Int(it)] })

var listener = shortcuts.Listener()
pub var is_help_open = false

pub fn set_help_open(is_open: Bool) { @is_help_open = is_open }

// With one of these held down, a key may be the browser's, as Alt and Left is.
pub fn is_modified(event: KeyEvent) -> Bool { event.alt or event.ctrl or event.meta }

// How far an arrow moves something across the board. This is none for any other key.
pub fn offset_for(event: KeyEvent) -> Point? {
  if is_modified(event) { return none }
  direction = match event.key {
    "ArrowLeft" => Point(-1.0, 0.0)
    "ArrowRight" => Point(1.0, 0.0)
    "ArrowUp" => Point(0.0, -1.0)
    "ArrowDown" => Point(0.0, 1.0)
    else => return none
  }

  screen.flipped(direction) * if event.shift { 1.0 } else { 10.0 }
}

// A pull starts at a span's key, but goes on here, since that key may go as spans join.
fn steer_band(event: KeyEvent) {
  if event.key == "Enter" {
    hands.lift_arrows()
  } else {
    hands.move_arrows(offset_for(event) else return)
  }

  event.prevent_default()
}

pub fn press(event: KeyEvent) {
  if hands.is_held_by_arrows { steer_band(event) }

  // Nothing on this page is typed in, though a select counts as a text field and would keep the
  // shortcuts for itself. While its list is open, the keys don't come here.
  order = @listener.press(KeyEvent { ..event, in_text_field: false }, @commands) else return
  if not event.repeat or order is (:undo | :redo) { obey(order) }
}

// A tooltip, a toast or a lifted step would keep Escape from reaching `press`.
task hear_escape {
  run while changes.is_held and not @is_help_open

  loop {
    await Window.wait_for_key("Escape")
    obey(:put_back)
  }
}

fn obey(order: Order) {
  match order {
    :pluck(place) => if stage.low_to_high.get(place) is some(string) { plucking.pluck(string) }
    :chord(degree) => tuning.press_pad(degree)
    :strum => picking.strum()
    :play => picking.toggle()
    :tune_up => tuning.tune_up()
    :seat_pegs => tuning.seat_pegs()
    :add_peg => editing.add_peg(spotlight.lit_or_own_board.roomiest_place())
    :add_step => composing.add_step()
    :play_song => performing.toggle()
    :undo => changes.undo()
    :redo => changes.redo()
    :put_back => hands.put_back()
    :help => @is_help_open = true
  }
}
