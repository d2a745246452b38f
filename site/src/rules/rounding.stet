// How the exports round a path, and what another program draws from that. Sides that are a hair
// apart can be rounded through each other.
import ./crossings { self_crossings }
import ./piece { Arc, Line, Piece }
import ./point { Bounds, Point }
import ./words { short }

// SVG finds an arc's center from its ends, and near a half turn their rounding would move it a lot.
const widest_sweep = 3.0

// Slivers that are too short to export are dropped, so a joint may be out by this much.
pub const widest_gap = 0.01

pub fn length_text(length: F64) -> Text { short(length, places: 3) }

// In DXF, a vertex's bulge is the tangent of a quarter of the counterclockwise turn after it.
pub fn bulge_text(piece: Piece) -> Text { short((-piece.turn() / 4.0).tan(), places: 8) }

// What an SVG path has in place of the piece.
pub fn path_parts(piece: Piece) -> List<Piece> {
  if piece.turn().abs() <= widest_sweep { return [piece] }
  [piece.between(0.0, 0.5), piece.between(0.5, 1.0)]
}

// Where a closed path would cross itself in some format. `bounds` are those of the whole export.
pub fn crossings_once_rounded(path: [Piece], bounds: Bounds) -> List<Point> {
  in_svg = self_crossings(as_svg_path(path, bounds.low), shortest_loop: widest_gap)
  if not in_svg.is_empty() { return in_svg }
  self_crossings(as_polyline(path, Point(bounds.low.x, bounds.high.y)), shortest_loop: widest_gap)
}

fn as_svg_path(path: [Piece], origin: Point) -> List<Piece> {
  var drawn = List<Piece>(), pen = rounded(path[0].start(), origin)
  for part in path.flat_map(path_parts) {
    to = rounded(part.end(), origin)
    if to != pen {
      drawn.push(joining(pen, to, svg_turn(part, pen.distance_to(to))))
    }

    pen = to
  }

  drawn
}

// SVG enlarges a radius that's too small to span its chord.
fn svg_turn(part: Piece, chord: F64) -> F64 {
  :arc(arc) = part else return 0.0
  2.0 * min(chord / 2.0 / number(length_text(arc.radius)), 1.0).asin() * arc.sweep.sign()
}

fn as_polyline(path: [Piece], origin: Point) -> List<Piece> {
  starts = path.map(piece => rounded(piece.start(), origin))
  var drawn = List<Piece>()
  for index, piece in path {
    (from, to) = (starts[index], starts[(index + 1) % path.size])
    if to != from {
      drawn.push(joining(from, to, -4.0 * number(bulge_text(piece)).atan()))
    }
  }

  drawn
}

fn joining(from: Point, to: Point, sweep: F64) -> Piece {
  if sweep == 0.0 { return :line(Line.between(from, to)) }
  center = from.halfway_to(to) + (to - from).turned_right() / (2.0 * (sweep / 2.0).tan())
  :arc(Arc {
    center,
    radius: center.distance_to(from),
    start_angle: (from - center).angle(),
    sweep,
  })
}

fn rounded(point: Point, origin: Point) -> Point {
  offset = point - origin
  origin + Point(number(length_text(offset.x)), number(length_text(offset.y)))
}

fn number(text: Str) -> F64 { text.to_float() else panic("a number isn't finite") }
