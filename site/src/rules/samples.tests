// Shapes for the tests to share.
import math { tau }
import random
import ./design { Coordinate, Design, Distance, Pixels, Spot, Vertex, distance_near }
import ./piece { Line, Piece }
import ./pins { Axis }
import ./point { Point }
import ./starters

// Each corner is its x, its y and its radius.
pub fn shape(corners: [(Coordinate, Coordinate, Distance)], border: Distance = 0) -> Design {
  vertices = corners.map(((x, y, radius)) => Vertex { spot: Spot { x, y }, radius })
  Design(vertices, border) catch refusal { panic("{refusal.message}") }
}

// A rectangle of 200 by 100, with its radii clockwise from the top left.
pub fn card(radii: [Distance], border: Distance = 0) -> Design {
  shape([(0, 0, radii[0]), (200, 0, radii[1]), (200, 100, radii[2]), (0, 100, radii[3])], border)
}

// A closed path of lines.
pub fn polygon(corners: [(F64, F64)]) -> List<Piece> {
  points = corners.map(((x, y)) => Point(x, y))
  count = points.size
  List.filled_by(count, i => Piece.line(Line.between(points[i], points[(i + 1) % count])))
}

pub fn starter(name: Str) -> Design {
  starters.all.first_where(it => it.name == name)?.design else panic("there's no such starter")
}

// The first letter of each corner's own pin, with a dash for Scale.
pub fn pin_letters(design: Design, axis: Axis) -> Text {
  design.vertices.map(it => Text(it.pins.along(axis).label(axis)[..1])).join("").replace("S", "-")
}

// A generated corner. Its grid is coarse, so that edges are often in line, equal or on top of each
// other, and a nudge makes them very nearly so.
pub data Scribble { column: Cell, row: Cell, nudge: Cell, is_nudged: Bool, radius: u8 }
pub type Cell = Int where 0 <= it <= 8

fn Scribble.vertex(self, point: Point) -> Vertex {
  nudged = if @is_nudged { point + Point(0.01 * F64(@nudge), 0.01) } else { point }
  Vertex { spot: Spot.near(nudged), radius: Pixels(@radius) }
}

// Any polygon at all, which usually crosses itself.
pub fn scribble(corners: [Scribble], border: u8 = 0) -> Design? {
  vertices = corners.map(it => it.vertex(Point(F64(it.column), F64(it.row)) * 40.0))
  Design(vertices, Pixels(border)) catch _ { return none }
}

// A polygon that goes once around the origin, at a generated distance for each corner.
pub fn star(corners: [Scribble], border: u8 = 0) -> Design? {
  vertices = List.filled_by(corners.size, i => {
    ray = Point.at_angle(tau * F64(i) / F64(corners.size)) * (50.0 + 30.0 * F64(corners[i].row))
    corners[i].vertex(Spot.near(ray, step: 10).point())
  })

  Design(vertices, Pixels(border)) catch _ { return none }
}

// A square of 200 with up to two corners pushed in from each side, so it often has necks, arms and
// deep notches, and sometimes crosses itself. Half are on a coarse grid, where sides can be
// parallel and borders can meet exactly.
pub fn island(seed: u32) -> Design? {
  var rng = random.new(seed), points = List<Point>()
  for side in 0..4 {
    along = Point.at_angle(tau * F64(side) / 4.0)
    start = Point(100, 100) - (along + along.turned_right()) * 100.0
    points.push(start + (along * rng.float() + along.turned_right() * rng.float()) * 30.0)
    count = rng.below(3)
    for part in 0..count {
      distance = 40.0 + 120.0 * (F64(part) + rng.float()) / F64(count)
      dent = rng.float() * if side % 2 == 0 { 120.0 } else { 40.0 }
      points.push(start + along * distance + along.turned_right() * dent)
    }
  }

  if rng.below(2) == 0 { points.reverse() }
  step: Pixels = if rng.below(2) == 0 { 5 } else { 0.01 }
  vertices = points.map(point => Vertex {
    spot: Spot.near(point, step: step * 4),
    radius: distance_near(rng.float() * 45.0 - 15.0, step: step),
  })

  Design(vertices, distance_near(3.0 + rng.float() * 42.0, step: step)) catch _ { return none }
}
