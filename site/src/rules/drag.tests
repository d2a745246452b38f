import ./design { Refusal }
import ./samples { card }

fn dragged(grip: Grip, travel: Point, snap: Snap = :to_vertices) -> Design {
  var design = card([30, 12.34, 0, 0])
  Drag { grip, pressed: Point(7, 7), scale: 1 }.apply(edit design, travel + 7.0, snap)
  design
}

test "a vertex lines up with the others, unless it's told not to" {
  expect dragged(:vertex(1), Point(4.2, 33.4)).points()[1] == Point(200, 33)
  expect dragged(:vertex(1), Point(33.4, 4.2)).points()[1] == Point(233, 0)
  expect dragged(:vertex(1), Point(4.2, 33.4), snap: :free).points()[1] == Point(204, 33)
  expect dragged(:vertex(1), Point(16, 33.4), snap: :to_tens).points()[1] == Point(220, 30)
  expect dragged(:vertex(1), Point(1, 98)) fails Refusal.same_spot
}

test "a radius follows the pull along its bisector, down to 0" {
  expect dragged(:radius(0), Point(30, 10)) == card([50, 12.34, 0, 0])
  expect dragged(:radius(0), Point(-90, -90)) == card([0, 12.34, 0, 0])
}

test "an edge moves squarely, with both of its ends" {
  expect dragged(:edge(3), Point(-25, 60)).points()
    == [Point(-25, 0), Point(200, 0), Point(200, 100), Point(-25, 100)]
}

test "a midpoint becomes a new corner" {
  expect dragged(:midpoint(0), Point(0, -40)).points()[..3]
    == [Point(0, 0), Point(100, -40), Point(200, 0)]
}
