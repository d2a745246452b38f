// Writes lines and arcs as the `d` of an SVG path.
import ./grid { Grid, Segment }
import ./piece { Piece }
import ./point { Point }
import ./segments { end_to_end }

// The page's own pictures have the most decimals, whatever an export keeps.
const plane = Grid { notation: :path, origin: Point(0, 0), precision: :fine }

// Coordinates are measured from `origin`.
pub fn closed_path(pieces: [Piece], origin: Point = Point(0, 0)) -> Text {
  path_text(end_to_end(pieces), Grid { ..plane, origin })
}

// For pieces that may not join up.
pub fn loose_path(pieces: [Piece]) -> Text {
  pieces.map(piece => commands(end_to_end([piece]), plane)).join(" ")
}

pub fn path_text(segments: [Segment], grid: Grid) -> Text {
  if segments.is_empty() { "" } else { "{commands(segments, grid)} Z" }
}

fn commands(segments: [Segment], grid: Grid) -> Text {
  "M{pair(segments[0].from, grid)} {segments.map(segment => command(segment, grid)).join(" ")}"
}

fn command(segment: Segment, grid: Grid) -> Text {
  end = pair(segment.to, grid)
  :arc(arc) = segment.piece else return "L{end}"
  radius = grid.radius_text(arc)
  "A{radius} {radius} 0 0 {if arc.sweep > 0.0 { 1 } else { 0 }} {end}"
}

fn pair(point: Point, grid: Grid) -> Text {
  (x, y) = grid.coordinates(point)
  "{x} {y}"
}
