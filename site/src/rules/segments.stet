// Chooses the lines and arcs that a file has in place of an exact path.
import ./grid { Grid, Notation, Segment }
import ./piece { Line, Piece }
import ./redrawing { redrawn }
import ./ring { after }

// SVG finds an arc's center from its ends, and near a half turn their rounding would move it a lot.
const widest_sweep = 3.0

// A distance that's exactly at a limit can be worked out to be this far over it.
const noise = 1e-9

// Every piece of a closed path, as it is.
pub fn fine_segments(path: [Piece], notation: Notation) -> List<Segment> {
  if notation == :path { end_to_end(path) } else { start_to_start(path) }
}

// What's left of a closed path on a coarse grid, in parts that are drawn within `widest_stray` of
// it.
pub fn coarse_segments(path: [Piece], grid: Grid, widest_stray: F64) -> List<Segment> {
  claim every segment in result {
    grid.coordinates(segment.from) != grid.coordinates(segment.to)
  }

  start_to_start(path)
    .map(segment => straightened(segment, grid))
    .filter(segment => goes_somewhere(segment, grid))
    .flat_map(segment => divided(segment, narrow_parts(segment.piece, grid.notation)))
    .flat_map(segment => close_parts(segment, grid, widest_stray))
    .filter(part => goes_somewhere(part, grid))
}

// Each joint is a single point here, so that a gap in it can't be rounded wider.
fn start_to_start(path: [Piece]) -> List<Segment> {
  starts = path.map(piece => piece.start())
  List.filled_by(path.size, i => Segment {
    from: starts[i],
    to: starts[after(i, path.size)],
    piece: path[i],
  })
}

// The segments of an SVG path, which needn't be closed.
pub fn end_to_end(path: [Piece]) -> List<Segment> {
  first = path.first() else return []
  var segments = List<Segment>(), pen = first.start()
  for piece in path.flat_map(whole => narrow_parts(whole, :path)) {
    to = piece.end()
    segments.push(Segment { from: pen, to, piece })
    pen = to
  }

  segments
}

// The piece, or its halves if it turns too far to be written whole.
fn narrow_parts(piece: Piece, notation: Notation) -> List<Piece> {
  if notation == :path and piece.turn().abs() > widest_sweep { piece.halves() } else { [piece] }
}

// The segment, halved until each part is drawn closely enough.
fn close_parts(segment: Segment, grid: Grid, widest_stray: F64) -> List<Segment> {
  if not strays(segment, grid, widest_stray) { return [segment] }
  divided(segment, segment.piece.halves()).flat_map(half => close_parts(half, grid, widest_stray))
}

// `parts` are the segment's own piece, or its two halves.
fn divided(segment: Segment, parts: [Piece]) -> List<Segment> {
  [first, second] = parts else return [segment]
  joint = first.end()
  [
    Segment { ..segment, to: joint, piece: first },
    Segment { ..segment, from: joint, piece: second },
  ]
}

// A line only moves as far as its ends do, but an arc's middle can move much further. If a sliver
// has been dropped after an arc, halving may never close that gap, so it stops at a sliver too.
fn strays(segment: Segment, grid: Grid, widest_stray: F64) -> Bool {
  exact = segment.piece
  if exact is :line(_) or not exact.is_visible() { return false }
  [drawn] = redrawn([segment], grid) else return false
  max(drawn.strays_from(exact), exact.strays_from(drawn)) > widest_stray + noise
}

fn straightened(segment: Segment, grid: Grid) -> Segment {
  :arc(arc) = segment.piece else return segment
  if grid.radius_text(arc) != "0" { return segment }
  Segment { ..segment, piece: :line(Line.between(segment.piece.start(), segment.piece.end())) }
}

fn goes_somewhere(segment: Segment, grid: Grid) -> Bool {
  grid.coordinates(segment.from) != grid.coordinates(segment.to)
}
