// Turns the pointer into gestures. One pointer at a time can hold a peg or the band, and any others
// strum, so a note can be bent with one finger while it's played with another.
import widgets/toasts
import ../rules/geometry { Line, Point }
import ../rules/peg { Peg, board_height, board_width, nearest_on_board, nearest_within }
import ../rules/pulling { pinch, pull }
import ../rules/recoil { let_go }
import ../rules/sliding { slide_peg }
import ../rules/strings { BandString }
import ../rules/way { Way }
import ./changes
import ./double_taps
import ./editing
import ./plucking
import ./ringing
import ./spotlight
import ./stage

// How near the pointer has to be to take hold of something. A finger is given some more.
pub const peg_reach = 23.0
pub const band_reach = 13.0
const finger_allowance = 9.0

// A press on the band that moves less than this is a tap.
const tap_distance = 5.0

// The arrow keys act as one more pointer. No real one has this id.
const arrows = -2

pub data Touch { pointer: Int, place: Point, milliseconds: F64, is_finger: Bool }

// A peg's `offset` is from the pointer to its center. A span becomes the band once it's pulled.
// While the song plays, a peg or a span is only `touched`, and the board goes on changing under it.
type Grasp = peg(id: Int, offset: Point) | span(index: Int) | band | touched(peg_id: Int?)
data Hold { start: Touch, grasp: Grasp }

// `last` is where a pointer that's strumming was last seen. If it started on a label, `sounded` is
// the id of that label's string, until the pointer first crosses one.
data Stroke { last: Touch, sounded: Int? }

var hold: Hold? = none

// These are kept by the ids of their pointers.
var strokes = Map<Int, Stroke>()

// Where the arrow keys have taken their pointer.
var arrows_place = Point(0.0, 0.0)

pub live is_held_by_arrows = @hold?.start.pointer == arrows
pub live held_peg = if @hold?.grasp is some(:peg(id, _)) { some(id) } else { none }

// Whether this peg is being held, or has the band held above it.
pub fn is_on_peg(id: Int) -> Bool {
  @held_peg == id or stage.shown_board.band.contacts.any(contact => contact.post == :above(id))
}

fn Touch.allowance(self) -> F64 {
  if @is_finger { finger_allowance } else { 0.0 }
}

fn grasp_at(touch: Touch) -> Grasp? {
  if nearest_within(stage.shown_board.pegs, touch.place, peg_reach + touch.allowance())
      is some(peg) {
    return :peg(peg.id, peg.center - touch.place)
  }

  span_within(touch.place, band_reach + touch.allowance())
}

fn span_within(place: Point, reach: F64) -> Grasp? {
  distances = stage.in_band_order.map(string => string.span.line.distance_to(place))
  nearest = try distances.min()
  if nearest <= reach { :span(try distances.find(nearest)) } else { none }
}

// `label` is the id of the string whose label was pressed, which has sounded already.
pub fn press(touch: Touch, label: Int?) {
  // The browser may never have said that this pointer's last press ended.
  cancel(touch.pointer)
  lift_arrows()

  if label is none { double_taps.count_press() } else { double_taps.count_pluck() }

  // A label grabs nothing, and nor does a second pointer.
  if label is not none or @hold is not none { return start_stroke(touch, label) }
  aimed_at = grasp_at(touch) else return start_stroke(touch, none)
  if spotlight.is_song_playing { return play_along(touch, aimed_at) }

  // Moving pegs jump to where they were going, so something else may be under the pointer now.
  stop_song_and_animation()
  take_hold(touch, grasp_at(touch) else return start_stroke(touch, none))
}

// A strum lets the song and the pegs go on moving.
fn start_stroke(touch: Touch, sounded: Int?) {
  @strokes[touch.pointer] = Stroke { last: touch, sounded }
}

// The board has to be the player's own, and at rest, before anything on it is picked up.
fn stop_song_and_animation() {
  changes.open_lit_step()
  stage.skip_animation()
}

fn take_hold(start: Touch, grasp: Grasp) {
  @hold = Hold { start, grasp }
  changes.take_hold()
}

// A span sounds as it's pressed, since it may have gone by the time that it's let go.
fn play_along(touch: Touch, grasp: Grasp) {
  peg_id = if grasp is :peg(id, _) { some(id) } else { none }
  @hold = Hold { start: touch, grasp: :touched(peg_id) }
  if grasp is :span(index) { pluck_at(stage.in_band_order[index], touch.place, 0.7) }
}

// Once a touch has become a drag, it stops the song and takes hold of the lit step's board.
fn start_dragging(start: Touch, peg_id: Int?, now: Touch) {
  if start.place.distance_to(now.place) < tap_distance + now.allowance() { return }
  @hold = none
  stop_song_and_animation()
  grasp = match peg_id {
    some(id) => stage.shown_board.peg(id).map(peg => Grasp.peg(id, peg.center - start.place))
    none => span_within(start.place, F64.infinity())
  }

  take_hold(start, grasp else return)
  move(now)
}

pub fn move(touch: Touch) {
  if @strokes.get(touch.pointer) is some(stroke) {
    strum(stroke, touch)
  } else if @hold is some(hold) and hold.start.pointer == touch.pointer {
    match hold.grasp {
      :peg(id, offset) => drag_peg(id, touch.place + offset)
      :span(index) => start_pulling(hold.start, index, touch.place)
      :band => pull_band(touch.place)
      :touched(peg_id) => start_dragging(hold.start, peg_id, touch)
    }
  }
}

pub fn lift(pointer: Int) {
  released = release(pointer) else return
  match released.grasp {
    :peg(_, _) => changes.keep(Way(stage.shown_board))
    :span(index) => {
      changes.revert()
      pluck_at(stage.in_band_order[index], released.start.place, 0.7)
    }
    :band => let_band_go()
    :touched(_) => {}
  }
}

pub fn cancel(pointer: Int) {
  if release(pointer) is not none and changes.is_held { changes.revert() }
}

pub fn put_back() {
  if @hold is some(hold) { cancel(hold.start.pointer) }
}

pub fn press_arrows(string: BandString) {
  if @hold is not none { return }
  stop_song_and_animation()
  index = stage.in_band_order.find_where(it => it.id == string.id) else return
  @arrows_place = stage.in_band_order[index].span.line.point_at(0.5)
  take_hold(arrows_touch(), :span(index))
}

pub fn move_arrows(offset: Point) {
  @arrows_place = within_box(@arrows_place + offset)
  move(arrows_touch())
}

pub fn lift_arrows() { lift(arrows) }

fn arrows_touch() -> Touch {
  Touch { pointer: arrows, place: @arrows_place, milliseconds: 0.0, is_finger: false }
}

pub fn double_click(touch: Touch) {
  if not double_taps.were_both_silent { return }
  match grasp_at(touch) {
    none => editing.add_peg(nearest_on_board(touch.place))
    some(:peg(id, _)) => editing.remove_peg(id)
    else => {}
  }
}

// Forgets a pointer, and returns what it was holding.
fn release(pointer: Int) -> Hold? {
  _ = @strokes.swap_remove(pointer)
  if @hold?.start.pointer == pointer { @hold.take() } else { none }
}

fn drag_peg(id: Int, target: Point) {
  before = copy stage.in_band_order
  stage.show(slide_peg(stage.shown_board, id, nearest_on_board(target)))
  ringing.creak(before, stage.in_band_order, id)
}

fn start_pulling(start: Touch, span_index: Int, place: Point) {
  if start.place.distance_to(place) < tap_distance { return }
  stage.show(pinch(stage.shown_board, span_index, start.place) else return)
  @hold = Hold { start, grasp: :band }
  pull_band(place)
}

fn pull_band(place: Point) { stage.show(pull(stage.shown_board, within_box(place))) }

fn within_box(place: Point) -> Point {
  Point(place.x.clamp(0.0, board_width), place.y.clamp(0.0, board_height))
}

fn let_band_go() {
  double_taps.count_pluck()
  way = let_go(stage.shown_board) else {
    changes.revert()
    toasts.show("The band needs two pegs to hold it, so that pull was undone.")
    return
  }

  // The further the band has to spring back, the longer that takes and the louder it sounds.
  strides = F64(way.boards.size)
  changes.keep(way, milliseconds: min(0.7 * strides, 400.0), twang: min(0.55 + strides / 60.0, 1.0))
}

// Plucks each string that the pointer has crossed, and harder if it was moving quickly.
fn strum(stroke: Stroke, now: Touch) {
  path = Line { start: stroke.last.place, end: now.place }
  speed = path.length() / max(now.milliseconds - stroke.last.milliseconds, 4.0)
  crossed = stage.low_to_high.filter(string => string.span.line.crosses(path))
  first = crossed.min_by(string => path.fraction_crossing(string.span.line))?.id
  for string in crossed {
    if string.id == first and string.id == stroke.sounded { continue }
    pluck_at(string, now.place, min(0.45 + 0.2 * speed, 1.0))
  }

  sounded = if crossed.is_empty() { stroke.sounded } else { none }
  @strokes[now.pointer] = Stroke { last: now, sounded }
}

fn pluck_at(string: BandString, place: Point, strength: F64) {
  double_taps.count_pluck()
  plucking.pluck(string, strength: strength, fraction: string.span.line.fraction_nearest(place))
}
