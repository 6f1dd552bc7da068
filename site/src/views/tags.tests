import ../rules/samples { board_of }
import ../rules/shapes { Shape }

test "no two labels overlap on a starting shape" {
  places = tags_on(each(Shape.all).board()).map(tag => tag.place)
  for i, place in places {
    expect places[..i].all(
      other => (other.x - place.x).abs() >= 50.0 or (other.y - place.y).abs() >= 26.0
    )
  }
}

test "spans that lie on top of each other share a label" {
  twice_around = board_of("300x300_500x300-1c180_2c180_1c180_2c180")
  expect tags_on(twice_around).size == 2
}

test "each label is tied to its own span" {
  for tag in tags_on(each(Shape.all).board()) {
    expect tag.string.span.line.distance_to(tag.knot) < 1e-6
    expect tag.knot.distance_to(tag.place) < 37.0
  }
}
