const road = Piece.line(Line.between(Point(0, 0), Point(10, 0)))

// A quarter circle that goes clockwise over the top.
const dome =
  Piece.arc(Arc { center: Point(0, 0), radius: 10, start_angle: -0.75 * pi, sweep: pi / 2.0 })

test "a distance is to the nearest point, which may be an end" {
  expect road.distance_to(Point(4, 3)) == 3.0
  expect road.distance_to(Point(13, 4)) == 5.0
  expect dome.distance_to(Point(0, -14)).is_near(4.0, 1e-12)
  expect dome.fraction_nearest(Point(1, 10)) == 1.0
  expect dome.fraction_nearest(Point(-1, 10)) == 0.0
}

test "moving right tightens a clockwise arc, until it turns inside out" {
  expect road.moved_right(2).start() == Point(0, 2)
  expect dome.moved_right(4).at(0.5).distance_to(Point(0, -6)) < 1e-12
  expect dome.moved_right(11).length() < 0.0
}

test "a part lies on the whole" {
  expect road.between(0.25, 0.75).end() == Point(7.5, 0)
  expect dome.between(0.25, 0.5).end().distance_to(Point(0, -10)) < 1e-12
}

test "bounds include an arc's bulge, but not the rest of its circle" {
  bounds = bounds_of([dome])
  side = 50.0.sqrt()
  expect bounds.low.distance_to(Point(-side, -10)) < 1e-12
  expect bounds.high.distance_to(Point(side, -side)) < 1e-12
}
