// What another program draws from a file's rounded numbers. Sides that are a hair apart can be
// rounded through each other.
import ./crossings { self_crossings }
import ./grid { Grid, Segment, bulge_text }
import ./piece { Arc, Line, Piece, widest_gap }
import ./point { Point }

pub fn redrawn(segments: [Segment], grid: Grid) -> List<Piece> {
  first = segments.first() else return []
  var drawn = List<Piece>(), pen = rounded(first.from, grid)
  for segment in segments {
    to = rounded(segment.to, grid)
    if to != pen {
      drawn.push(joining(pen, to, drawn_turn(segment.piece, pen.distance_to(to), grid)))
    }

    pen = to
  }

  drawn
}

// Whether a path that's been redrawn goes somewhere, and never meets itself.
pub fn is_simple(drawn: [Piece]) -> Bool {
  if drawn.is_empty() { return false }

  // The search would take a path that goes there and back to be meeting only at its two joints.
  if drawn is [there, back] and (there.turn() + back.turn()).abs() < 1e-9 { return false }
  self_crossings(drawn, shortest_loop: widest_gap).is_empty()
}

// SVG enlarges a radius that's too small to span its chord.
fn drawn_turn(piece: Piece, chord: F64, grid: Grid) -> F64 {
  :arc(arc) = piece else return 0.0
  match grid.notation {
    :path => 2.0 * min(chord / 2.0 / number(grid.radius_text(arc)), 1.0).asin() * arc.sweep.sign()
    :polyline => -4.0 * number(bulge_text(piece)).atan()
  }
}

fn joining(from: Point, to: Point, sweep: F64) -> Piece {
  if sweep == 0.0 { return :line(Line.between(from, to)) }
  center = from.halfway_to(to) + (to - from).turned_right() / (2.0 * (sweep / 2.0).tan())
  :arc(Arc {
    center,
    radius: center.distance_to(from),
    start_angle: (from - center).angle(),
    sweep,
  })
}

fn rounded(point: Point, grid: Grid) -> Point {
  (x, y) = grid.coordinates(point)
  grid.origin + Point(number(x), number(y) * grid.downward())
}

fn number(text: Str) -> F64 { text.to_float() else panic("a number isn't finite") }
