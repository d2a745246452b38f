import math { pi }
import ./crowding { crowded_edges }
import ./design { Pixels, Spot, Vertex }
import ./samples { Scribble, card, scribble, shape }

fn radii(design: Design) -> List<F64> {
  fit(design).corners.map(corner => corner.radius().round_to(3))
}

test "rivals for a short edge shrink in proportion, and name it" {
  design = card([10, 150, 50, 20])
  expect radii(design) == [10.0, 75.0, 25.0, 20.0]
  expect fit(design).corners.map(corner => corner.squeeze?.edge) == [none, 1, 1, none]
  expect crowded_edges(fit(design)) == [1]
}

test "a radius comes back exactly when there's room" {
  var design = card([0, 80.07, 33.33, 0])
  expect fit(design).corners[1].radius() < 80.0
  design.move(2, Spot { x: 200, y: 500 })
  expect fit(design).corners.map(corner => corner.radius()) == [0.0, 80.07, 33.33, 0.0]
}

test "a triangle with huge radii becomes its incircle" {
  expect radii(shape([(0, 0, 999), (400, 0, 999), (0, 300, 999)])) == [100.0, 100.0, 100.0]
}

test "a triangle with huge radii is held back by all three edges, whatever its angles" (
  vertices: [Vertex; 3],
) {
  outline = fit(Design(vertices.map(it => Vertex { ..it, radius: 10_000 }), 0) catch _ { return })
  if outline.corners.all(corner => corner.can_be_rounded()) {
    expect crowded_edges(outline) == [0, 1, 2]
  }
}

test "arcs that fit exactly aren't squeezed" {
  expect crowded_edges(fit(card([50, 50, 50, 50]))).is_empty()
  expect crowded_edges(fit(shape([(0, 0, 100), (400, 0, 100), (0, 300, 100)]))).is_empty()
  expect crowded_edges(fit(card([50, 50, 50, 50.01]))) == [3]
}

test "arcs that fit exactly on a slanted edge aren't squeezed" {
  pill = shape([(40, 0, 50), (340, 0, 50), (300, 100, 50), (0, 100, 50)])
  expect crowded_edges(fit(pill)).is_empty()
}

test "half of a trapezoid's height is a radius that just fits, however its ends slant" (
  left: i8,
  right: i8,
  size: u8,
) {
  r = Pixels(size) + 1
  var pill =
    shape([(Pixels(left), 0, r), (Pixels(right) + 2000, 0, r), (2000, r * 2, r), (0, r * 2, r)])
  expect crowded_edges(fit(pill)).is_empty()
  pill.set_radius(1, r + 0.01)
  expect crowded_edges(fit(pill)) == [1]
}

test "half of a trapezoid's height just fits, however thin and long it is and wherever it lies" (
  slant: u16,
  size: u8,
  origin: (i16, i16),
  is_upright: Bool,
) {
  (r, run) = (Int(size) + 1, Int(slant) % 5000 + 1)
  corners = [(0, 0, r), (run * r + 3000, 0, 0), (run * r + 3000, 2 * r, 0), (run * r, 2 * r, r)]
  vertices = corners.map(((along, across, radius)) => {
    (x, y) = (Pixels.units(along - 900_000 + origin.0), Pixels.units(across + 30 * Int(origin.1)))
    Vertex {
      spot: if is_upright { Spot { x: y, y: x } } else { Spot { x, y } },
      radius: Pixels.units(radius),
    }
  })

  var needle = Design(vertices, 0)
  expect crowded_edges(fit(needle)).is_empty() and fit(needle).corners.all(has_sane_tangent)
  needle.set_radius(3, Pixels.units(r + 1))
  expect crowded_edges(fit(needle)) == [3]
}

test "a radius that fits exactly at the tip of a needle isn't squeezed" {
  needle = shape([(0, 0, 1), (10_000, 0, 0), (10_000, 2, 0), (9000, 2, 1)])
  expect crowded_edges(fit(needle)).is_empty()
}

test "a real shortage shows, even if it's a few billionths of a pixel" {
  // The slant makes A–B 5.6e-9 longer than 9000, and B takes that much more of B–C.
  step = shape([(0, 0.01, 0), (9000, 0, 10_000), (9000, 9020, 20), (9500, 9020, 0), (0, 9900, 0)])
  expect fit(step).corners[2].radius_text() == "19.99999999" and crowded_edges(fit(step)) == [0, 1]
}

test "an inward corner is inward whichever way the polygon runs" {
  clockwise = shape([(0, 0, 5), (50, 40, 5), (100, 0, 5), (50, 100, 5)])
  counterclockwise = shape([(100, 0, 5), (50, 40, 5), (0, 0, 5), (50, 100, 5)])
  bends = fit(each(clockwise, counterclockwise)).corners.map(corner => corner.bend)
  expect bends == [:outward, :inward, :outward, :outward]
}

test "straight and folded corners take no room" {
  design = shape([(0, 0, 9), (50, 0, 999), (200, 0, 999), (100, 0, 0), (0, 100, 9)])
  expect radii(design) == [9.0, 0.0, 0.0, 0.0, 9.0]
  expect fit(design).tangles().has(Point(200, 0))
}

test "the sharpest corner can ask for the largest radius" {
  expect radii(shape([(-10_000, 0, 10_000), (10_000, -1.01, 0), (10_000, 1.01, 0)]))[0] == 1.01
}

test "an arc that cuts across a notch is a tangle" {
  thin = shape([(0, 0, 100), (200, 0, 0), (200, 10, 0), (10, 10, 0), (10, 200, 0), (0, 200, 0)])
  expect fit(thin).tangles().size == 2
}

test "arcs are tangent to their edges, never overlap, and join up" (corners: [Scribble; 6]) {
  outline = fit(scribble(corners) else return)
  pieces = outline.pieces()
  for index, edge in outline.edges {
    (first, line, second) = (pieces[2 * index], pieces[2 * index + 1], pieces[(2 * index + 2) % 12])
    expect (second.start() - first.end()).dot(edge.heading) > -1e-9
    expect first.end().distance_to(line.start()) < 1e-9
    expect line.end().distance_to(second.start()) < 1e-9
    for piece in [first, second] {
      :arc(arc) = piece else panic("a corner isn't an arc")
      expect (arc.center - edge.from).cross(edge.heading).abs().is_near(arc.radius, 1e-9)
    }
  }
}

test "a radius is as asked, unless the edge that it names is full" (corners: [Scribble; 6]) {
  outline = fit(scribble(corners) else return)
  for index, corner in outline.corners {
    if corner.squeeze is some(squeeze) {
      expect corner.radius() < F64(corners[index].radius)
      expect outline.pieces()[2 * squeeze.edge + 1].length() < 1e-5
    } else if corner.can_be_rounded() {
      expect corner.radius() == F64(corners[index].radius)
    }
  }
}

test "the arcs are the same whichever way the corners are listed" (corners: [Scribble; 6]) {
  forward = fit(scribble(corners) else return).corners
  backward = fit(scribble(corners.reversed()) else return).corners.reversed()
  for index, corner in forward { expect corner.reach().is_near(backward[index].reach(), 1e-4) }
}

test "the tangent that the proof relies on is in range for any turn" (turn: i16) {
  corner = Corner { vertex: Point(0, 0), heading: Point(1, 0), turn: 0, bend: :straight, asked: 0 }
  for angle in [pi * F64(turn) / 32_768.0, 1e-9, pi - 1e-4] {
    for near in [-1e-5, -9e-10, 0.0, 9e-5] {
      expect has_sane_tangent(Corner {
        ..corner,
        turn: angle + near,
        bend: Bend.of_turn(angle + near),
      })
    }
  }
}

test "the tangent that the proof relies on is in range at each corner of any design" (
  vertices: [Vertex; 5],
) {
  expect fit(Design(vertices, 0) catch _ { return }).corners.all(has_sane_tangent)
}

// A plain model of how far each arc reaches along its edges, with no angles and no whole units. All
// the arcs grow together, and those at the ends of an edge stop when it fills.
fn plain_reaches(design: Design) -> List<F64> {
  points = design.vertices.map(it => Point(F64(it.spot.x), F64(it.spot.y)))
  count = points.size
  var reaches = List.filled_by(count, i => {
    arriving = points[(i + count - 1) % count].direction_to(points[i])
    leaving = points[i].direction_to(points[(i + 1) % count])
    (across, along) = ((leaving - arriving).length(), (leaving + arriving).length())
    if along < 1e-4 { 0.0 } else { F64(design.vertices[i].radius) * across / along }
  })

  var is_stopped = List.filled(count, false)
  for _ in 0..count {
    var fullest = 0, scale = 1.0
    for edge in 0..count {
      ends: List<Int> = [edge, (edge + 1) % count]
      taken = ends.filter(i => is_stopped[i]).sum(i => reaches[i])
      wanted = ends.filter(i => not is_stopped[i]).sum(i => reaches[i])
      left = points[ends[0]].distance_to(points[ends[1]]) - taken
      if wanted > 1e-7 and left / wanted < scale { (fullest, scale) = (edge, left / wanted) }
    }

    if scale == 1.0 { break }
    for i in [fullest, (fullest + 1) % count] {
      if not is_stopped[i] { (reaches[i], is_stopped[i]) = (reaches[i] * scale, true) }
    }
  }

  reaches
}

fn check_against_model(design: Design) {
  pieces = fit(design).pieces()
  for i, reach in plain_reaches(design) {
    for end in [pieces[2 * i].start(), pieces[2 * i].end()] {
      expect end.distance_to(design.points()[i]).is_near(reach, 1e-5)
    }
  }
}

test "the arcs that are drawn match a plain model" (corners: [Scribble; 6]) {
  check_against_model(scribble(corners) else return)
}

test "the arcs match a plain model over the whole range of numbers" (vertices: [Vertex; 5]) {
  check_against_model(Design(vertices, 0) catch _ { return })
}
