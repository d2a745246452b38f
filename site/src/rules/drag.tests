import ./design { Distance, Refusal }
import ./samples { Scribble, card, scribble, shape }

fn dragged(grip: Grip, travel: Point, snap: Snap = :to_vertices) -> Design {
  var design = card([30, 12.34, 0, 0])
  Drag { grip, pressed: Point(7, 7), scale: 1 }.apply(edit design, travel + 7.0, snap)
  design
}

test "a vertex lines up with the others, unless it's told not to" {
  expect dragged(:vertex(1), Point(4.2, 33.4)).points()[1] == Point(200, 33)
  expect dragged(:vertex(1), Point(33.4, 4.2)).points()[1] == Point(233, 0)
  expect dragged(:vertex(1), Point(4.2, 33.4), snap: :free).points()[1] == Point(204, 33)
  expect dragged(:vertex(1), Point(16, 33.4), snap: :to_tens).points()[1] == Point(220, 30)
  expect dragged(:vertex(1), Point(1, 98)) fails Refusal.same_spot
}

test "a radius follows the pull along its bisector, down to 0" {
  expect dragged(:radius(0), Point(30, 10)) == card([50, 12.34, 0, 0])
  expect dragged(:radius(0), Point(-90, -90)) == card([0, 12.34, 0, 0])
}

test "a pull starts from the request, however little of it fits, and goes the way it's pulled" (
  corners: [Scribble; 4],
  asked: Distance,
) {
  var design = scribble(corners) else return
  design.set_radius(0, asked)
  (corner, scale) = (fit(design).corners[0], each(0.1, 1.5, 20.0))
  if not corner.can_be_rounded() { return }
  pressed = radius_handle(corner, scale)

  // This would move an arc's center as far as 2 px of radius does. Radii snap to whole pixels.
  outward = corner.bisector() * 2.0 * corner.depth_per_radius()
  radii = [pressed, pressed + outward, pressed - outward, corner.vertex].map(pointer => {
    var pulled = copy design
    Drag { grip: :radius(0), pressed, scale }.apply(edit pulled, pointer, :free)
    pulled.vertices[0].radius
  })

  expect (radii[0] - asked).abs() <= 0.5
  expect radii[1] >= min(asked + 1.5, 10_000) and radii[2] <= max(asked - 1.5, 0)
  expect radii[3] == 0
}

test "an edge moves squarely, with both of its ends" {
  expect dragged(:edge(3), Point(-25, 60)).points()
    == [Point(-25, 0), Point(200, 0), Point(200, 100), Point(-25, 100)]
}

test "a midpoint becomes a new corner" {
  expect dragged(:midpoint(0), Point(0, -40)).points()[..3]
    == [Point(0, 0), Point(100, -40), Point(200, 0)]
}

test "Resize gives whole pixels at any zoom, and leaves a length of 0 alone" {
  drag = Drag { grip: :resize, pressed: Point(7, 7), scale: each(0.1, 50.0) }
  var design = shape([(0, 0, 0), (200.25, 0, 0), (0, 100.25, 0)])
  drag.apply(edit design, Point(17.3, -3.3), :free)
  expect design.box().size() == Extent { width: 211, height: 90 }
  var line = shape([(0, -9000, 0), (0, 0, 0), (0, 9000, 0)])
  drag.apply(edit line, Point(57, 107), :free)
  expect line.box().size() == Extent { width: 0, height: 18_100 }
}
