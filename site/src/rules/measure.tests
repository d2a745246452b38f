// Measurements for the tests to share. They use short chords or samples in place of arcs, and none
// of the inset's or the exports' own geometry.
import math { pi }
import ./piece { Piece }
import ./point { Point }

pub fn chords(path: [Piece], per_arc: Int) -> List<(Point, Point)> {
  path.filter(piece => piece.length() > 1e-9).flat_map(piece => {
    count = if piece is :arc(_) { per_arc } else { 1 }
    List.filled_by(count, i => (piece.at(F64(i) / F64(count)), piece.at(F64(i + 1) / F64(count))))
  })
}

// How far inside the chords a point is, which is negative if it's outside.
pub fn depth(point: Point, path: [(Point, Point)]) -> F64 {
  var nearest = F64.infinity(), winding = 0.0
  for (a, b) in path {
    along = ((point - a).dot(b - a) / (b - a).dot(b - a)).clamp(0.0, 1.0)
    nearest = min(nearest, point.distance_to(a + (b - a) * along))
    winding += (a - point).turn_to(b - point)
  }

  if winding.abs() > pi { nearest } else { -nearest }
}

pub fn straddles(line: (Point, Point), other: (Point, Point)) -> Bool {
  heading = line.0.direction_to(line.1)
  (a, b) = (heading.cross(other.0 - line.0), heading.cross(other.1 - line.0))
  min(a, b) < -0.01 and max(a, b) > 0.01
}

pub fn samples(piece: Piece, steps: Int) -> List<Point> {
  List.filled_by(steps + 1, i => piece.at(F64(i) / F64(steps)))
}

pub fn distance(point: Point, path: [Piece]) -> F64 {
  var nearest = F64.infinity()
  for piece in path { nearest = min(nearest, piece.distance_to(point)) }
  nearest
}

// How far one path gets from another.
pub fn stray(path: [Piece], other: [Piece], steps: Int) -> F64 {
  path.flat_map(piece => samples(piece, steps)).map(point => distance(point, other)).max() else 0.0
}

// How far outside a closed path a point is, which is negative if it's inside. An arc is only halved
// while the point is near enough to be between it and its chord.
pub fn overhang(point: Point, path: [Piece]) -> F64 {
  gap = distance(point, path)
  var winding = 0.0, parts: List<Piece> = path
  while parts.pop() is some(part) {
    bow = part.at(0.5).distance_to(part.start().halfway_to(part.end()))
    if bow > 1e-4 and 2.0 * bow >= part.distance_to(point) {
      parts.extend([part.between(0.0, 0.5), part.between(0.5, 1.0)])
    } else {
      winding += (part.start() - point).turn_to(part.end() - point)
    }
  }

  if winding.abs() > pi { -gap } else { gap }
}

// Looks for a point of the path that's over 0.01 px outside the other. Each round halves the parts
// that are long enough to have one.
pub fn sticks_out(path: [Piece], outline: [Piece], rounds: Int) -> Bool {
  limit = 0.01 + 1e-7
  var parts: List<Piece> = path
  if parts.any(part => overhang(part.start(), outline) > limit) { return true }
  for _ in 0..rounds {
    var halves = List<Piece>()
    for part in parts {
      found = overhang(part.at(0.5), outline)
      if found > limit { return true }
      if found + part.length() / 2.0 > limit {
        halves.extend([part.between(0.0, 0.5), part.between(0.5, 1.0)])
      }
    }

    parts = halves
  }

  false
}
