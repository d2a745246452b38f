// How a file writes a position, a radius and a bulge.
import ./decimals { Precision, length_text }
import ./piece { Arc, Piece }
import ./point { Bounds, Point }
import ./words { short }

// SVG and CSS have paths. DXF has polylines, where y grows upward.
pub type Notation = path | polyline

// The spots that a file can name.
pub data Grid { notation: Notation, origin: Point, precision: Precision }

// One of a file's lines or arcs. Its ends are still exact, and in the design's own coordinates.
pub data Segment { from: Point, to: Point, piece: Piece }

// `bounds` are those of the whole export, which is moved so that it just touches both axes.
pub fn Grid.new(notation: Notation, bounds: Bounds, precision: Precision) -> Grid {
  origin = if notation == :path { bounds.low } else { Point(bounds.low.x, bounds.high.y) }
  Grid { notation, origin, precision }
}

pub fn Grid.coordinates(self, point: Point) -> (Text, Text) {
  offset = point - @origin
  (length_text(offset.x, @precision), length_text(offset.y * @downward(), @precision))
}

pub fn Grid.downward(self) -> F64 {
  if @notation == :path { 1.0 } else { -1.0 }
}

pub fn Grid.width_and_height(self, extent: Point) -> (Text, Text) {
  (length_text(extent.x, @precision), length_text(extent.y, @precision))
}

pub fn Grid.radius_text(self, arc: Arc) -> Text { length_text(arc.radius.abs(), @precision) }

// In DXF, a vertex's bulge is the tangent of a quarter of the counterclockwise turn after it.
pub fn bulge_text(piece: Piece) -> Text { short((-piece.turn() / 4.0).tan(), places: 8) }
