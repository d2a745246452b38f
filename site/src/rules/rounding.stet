// How the exports round a path, and what another program draws from that. Sides that are a hair
// apart can be rounded through each other.
import ./crossings { self_crossings }
import ./decimals { Decimals, length_text, most_decimals }
import ./piece { Arc, Line, Piece }
import ./point { Bounds, Point }
import ./ring { after }
import ./words { short }

// SVG finds an arc's center from its ends, and near a half turn their rounding would move it a lot.
const widest_sweep = 3.0

// Slivers that are too short to export are dropped, so a joint may be out by this much.
pub const widest_gap = 0.01

// How far a file's path may be from the exact one, with 0, 1 or 2 decimals.
const widest_stray = [1.5, 0.15, 0.015]

// A distance that's exactly at a limit can be worked out to be this far over it.
const noise = 1e-9

// SVG and CSS have paths. DXF has polylines, where y grows upward.
pub type Notation = path | polyline

// The spots that a file can name.
pub data Grid { notation: Notation, origin: Point, decimals: Decimals }

// One of a file's lines or arcs. Its ends are still exact, and in the design's own coordinates.
pub data Segment { from: Point, to: Point, piece: Piece }

// `bounds` are those of the whole export, which is moved so that it just touches both axes.
pub fn Grid.new(notation: Notation, bounds: Bounds, decimals: Decimals) -> Grid {
  origin = if notation == :path { bounds.low } else { Point(bounds.low.x, bounds.high.y) }
  Grid { notation, origin, decimals }
}

pub fn Grid.coordinates(self, point: Point) -> (Text, Text) {
  offset = point - @origin
  (length_text(offset.x, @decimals), length_text(offset.y * @downward(), @decimals))
}

fn Grid.downward(self) -> F64 {
  if @notation == :path { 1.0 } else { -1.0 }
}

pub fn Grid.radius_text(self, arc: Arc) -> Text { length_text(arc.radius.abs(), @decimals) }

// In DXF, a vertex's bulge is the tangent of a quarter of the counterclockwise turn after it.
pub fn bulge_text(piece: Piece) -> Text { short((-piece.turn() / 4.0).tan(), places: 8) }

// What a file has in place of a closed path.
pub fn Grid.segments(self, path: [Piece]) -> List<Segment> {
  claim if @decimals < most_decimals {
    every segment in result { @coordinates(segment.from) != @coordinates(segment.to) }
  }

  if @decimals == most_decimals {
    return if @notation == :path { end_to_end(path) } else { start_to_start(path) }
  }

  whole = start_to_start(path).map(segment => @straightened(segment))
  whole
    .filter(segment => @tells_apart(segment.from, segment.to))
    .flat_map(segment => @parts(segment))
    .filter(part => @tells_apart(part.from, part.to))
}

// Each joint is a single point here, so that a gap in it can't be rounded wider.
fn start_to_start(path: [Piece]) -> List<Segment> {
  starts = path.map(piece => piece.start())
  List.filled_by(path.size, i => Segment {
    from: starts[i],
    to: starts[after(i, path.size)],
    piece: path[i],
  })
}

// The path needn't be closed.
pub fn end_to_end(path: [Piece]) -> List<Segment> {
  first = path.first() else return []
  var segments = List<Segment>(), pen = first.start()
  for piece in path.flat_map(path_parts) {
    to = piece.end()
    segments.push(Segment { from: pen, to, piece })
    pen = to
  }

  segments
}

// What an SVG path has in place of the piece.
fn path_parts(piece: Piece) -> List<Piece> {
  if piece.turn().abs() <= widest_sweep { return [piece] }
  [piece.between(0.0, 0.5), piece.between(0.5, 1.0)]
}

fn Grid.parts(self, segment: Segment) -> List<Segment> {
  is_wide = @notation == :path and segment.piece.turn().abs() > widest_sweep
  if not is_wide and not @strays(segment) { return [segment] }
  (first, second) = (segment.piece.between(0.0, 0.5), segment.piece.between(0.5, 1.0))
  @parts(Segment { from: segment.from, to: first.end(), piece: first })
    + @parts(Segment { from: first.end(), to: segment.to, piece: second })
}

// A line only moves as far as its ends do, but an arc's middle can move much further. If a sliver
// has been dropped after an arc, halving may never close that gap, so it stops at a sliver too.
fn Grid.strays(self, segment: Segment) -> Bool {
  exact = segment.piece
  if exact is :line(_) or not exact.is_visible() { return false }
  [drawn] = @drawn([segment]) else return false
  max(drawn.strays_from(exact), exact.strays_from(drawn)) > widest_stray[@decimals] + noise
}

fn Grid.straightened(self, segment: Segment) -> Segment {
  :arc(arc) = segment.piece else return segment
  if @radius_text(arc) != "0" { return segment }
  Segment { ..segment, piece: :line(Line.between(segment.piece.start(), segment.piece.end())) }
}

fn Grid.tells_apart(self, a: Point, b: Point) -> Bool { @coordinates(a) != @coordinates(b) }

// Where a closed path would cross itself in some format, with the most decimals.
pub fn crossings_once_rounded(path: [Piece], bounds: Bounds) -> List<Point> {
  for notation in Notation.all {
    grid = Grid(notation, bounds, most_decimals)
    found = self_crossings(grid.drawn(grid.segments(path)), shortest_loop: widest_gap)
    if not found.is_empty() { return found }
  }

  []
}

// Whether another program would draw a path that goes somewhere, and never meets itself.
pub fn Grid.draws_simply(self, segments: [Segment]) -> Bool {
  drawn = @drawn(segments)
  if drawn.is_empty() { return false }

  // The search would take a path that goes there and back to be meeting only at its two joints.
  if drawn is [there, back] and (there.turn() + back.turn()).abs() < 1e-9 { return false }
  self_crossings(drawn, shortest_loop: widest_gap).is_empty()
}

// What another program draws from the rounded numbers.
pub fn Grid.drawn(self, segments: [Segment]) -> List<Piece> {
  first = segments.first() else return []
  var drawn = List<Piece>(), pen = @rounded(first.from)
  for segment in segments {
    to = @rounded(segment.to)
    if to != pen {
      drawn.push(joining(pen, to, @drawn_turn(segment.piece, pen.distance_to(to))))
    }

    pen = to
  }

  drawn
}

// SVG enlarges a radius that's too small to span its chord.
fn Grid.drawn_turn(self, piece: Piece, chord: F64) -> F64 {
  :arc(arc) = piece else return 0.0
  match @notation {
    :path => 2.0 * min(chord / 2.0 / number(@radius_text(arc)), 1.0).asin() * arc.sweep.sign()
    :polyline => -4.0 * number(bulge_text(piece)).atan()
  }
}

fn joining(from: Point, to: Point, sweep: F64) -> Piece {
  if sweep == 0.0 { return :line(Line.between(from, to)) }
  center = from.halfway_to(to) + (to - from).turned_right() / (2.0 * (sweep / 2.0).tan())
  :arc(Arc {
    center,
    radius: center.distance_to(from),
    start_angle: (from - center).angle(),
    sweep,
  })
}

fn Grid.rounded(self, point: Point) -> Point {
  (x, y) = @coordinates(point)
  @origin + Point(number(x), number(y) * @downward())
}

fn number(text: Str) -> F64 { text.to_float() else panic("a number isn't finite") }
