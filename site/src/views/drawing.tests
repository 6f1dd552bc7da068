import ../rules/samples { board_of, pair_text }
import ../rules/shapes { Shape }

test "the band is drawn around the outside of its pegs" {
  expect band_path(board_of(pair_text).band)
    == "M 300.0 286.0 L 500.0 286.0"
      + " A 14 14 0 0 1 514.0 300.0 A 14 14 0 0 1 500.0 314.0 L 300.0 314.0"
      + " A 14 14 0 0 1 286.0 300.0 A 14 14 0 0 1 300.0 286.0 Z"
}

test "no two labels overlap on a starting shape" {
  places = label_places(each(Shape.all).board())
  for i, place in places {
    expect places[..i].all(
      other => (other.x - place.x).abs() >= 50.0 or (other.y - place.y).abs() >= 26.0
    )
  }
}
