// Writes lines and arcs as the `d` of an SVG path.
import ./piece { Piece }
import ./point { Point }
import ./words { short }

// SVG finds an arc's center from its ends, and near a half turn their rounding would move it a lot.
const widest_sweep = 3.0

// Coordinates are measured from `origin`.
pub fn closed_path(pieces: [Piece], origin: Point = Point(0, 0)) -> Text {
  first = pieces.first() else return ""
  "M{pair(first.start() - origin)} {pieces.map(piece => command(piece, origin)).join(" ")} Z"
}

// For pieces that may not join up.
pub fn loose_path(pieces: [Piece]) -> Text {
  pieces.map(piece => "M{pair(piece.start())} {command(piece, Point(0, 0))}").join(" ")
}

fn command(piece: Piece, origin: Point) -> Text {
  end = pair(piece.end() - origin)
  :arc(arc) = piece else return "L{end}"
  if arc.sweep.abs() > widest_sweep {
    return "{command(piece.between(0.0, 0.5), origin)} {command(piece.between(0.5, 1.0), origin)}"
  }

  radius = short(arc.radius.abs(), places: 3)
  "A{radius} {radius} 0 0 {if arc.sweep > 0.0 { 1 } else { 0 }} {end}"
}

fn pair(point: Point) -> Text { "{short(point.x, places: 3)} {short(point.y, places: 3)}" }
