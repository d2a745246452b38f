// Writes lines and arcs as the `d` of an SVG path.
import ./piece { Piece }
import ./point { Point }
import ./rounding { length_text, path_parts }

// Coordinates are measured from `origin`.
pub fn closed_path(pieces: [Piece], origin: Point = Point(0, 0)) -> Text {
  first = pieces.first() else return ""
  "M{pair(first.start() - origin)} {pieces.map(piece => commands(piece, origin)).join(" ")} Z"
}

// For pieces that may not join up.
pub fn loose_path(pieces: [Piece]) -> Text {
  pieces.map(piece => "M{pair(piece.start())} {commands(piece, Point(0, 0))}").join(" ")
}

fn commands(piece: Piece, origin: Point) -> Text {
  path_parts(piece).map(part => command(part, origin)).join(" ")
}

fn command(piece: Piece, origin: Point) -> Text {
  end = pair(piece.end() - origin)
  :arc(arc) = piece else return "L{end}"
  radius = length_text(arc.radius.abs())
  "A{radius} {radius} 0 0 {if arc.sweep > 0.0 { 1 } else { 0 }} {end}"
}

fn pair(point: Point) -> Text { "{length_text(point.x)} {length_text(point.y)}" }
