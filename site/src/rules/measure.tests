// Measurements for the tests to share. They use short chords in place of arcs, and none of the
// inset's own geometry.
import math { pi }
import ./piece { Piece }
import ./point { Point }

pub fn chords(path: [Piece], per_arc: Int) -> List<(Point, Point)> {
  path.filter(piece => piece.length() > 1e-9).flat_map(piece => {
    count = if piece is :arc(_) { per_arc } else { 1 }
    List.filled_by(count, i => (piece.at(F64(i) / F64(count)), piece.at(F64(i + 1) / F64(count))))
  })
}

// How far inside the chords a point is, which is negative if it's outside.
pub fn depth(point: Point, path: [(Point, Point)]) -> F64 {
  var nearest = F64.infinity(), winding = 0.0
  for (a, b) in path {
    along = ((point - a).dot(b - a) / (b - a).dot(b - a)).clamp(0.0, 1.0)
    nearest = min(nearest, point.distance_to(a + (b - a) * along))
    winding += (a - point).turn_to(b - point)
  }

  if winding.abs() > pi { nearest } else { -nearest }
}

pub fn straddles(line: (Point, Point), other: (Point, Point)) -> Bool {
  heading = line.0.direction_to(line.1)
  (a, b) = (heading.cross(other.0 - line.0), heading.cross(other.1 - line.0))
  min(a, b) < -0.01 and max(a, b) > 0.01
}
