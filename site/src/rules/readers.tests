// Reads each export back, as another program would. It follows the formats' own rules, and uses
// nothing of the writers'. Text that's out of place is a panic.
import ./formats { Format }
import ./piece { Arc, Line, Piece }
import ./point { Point }

// A line or an arc, given as three points on it.
pub data Stroke { from: Point, middle: Point, to: Point, is_arc: Bool }

// What's drawn through the three points, which is nothing if they're the same.
pub fn Stroke.piece(self) -> Piece? {
  if @from == @to { return none }
  (near, far) = (@middle - @from, @to - @from)
  if not @is_arc or near.cross(far).abs() < 1e-12 { return :line(Line.between(@from, @to)) }
  spoke = (far * near.dot(near) - near * far.dot(far)).turned_right() / (2.0 * near.cross(far))
  :arc(Arc {
    center: @from - spoke,
    radius: spoke.length(),
    start_angle: spoke.angle(),
    sweep: 2.0 * near.turn_to(far - near),
  })
}

// A DXF states no size.
pub data Picture { size: Point?, outer: List<Stroke>, inner: List<Stroke>? }

pub fn read_back(format: Format, text: Str) -> Picture {
  match format {
    :svg => read_svg(text)
    :css => read_css(text)
    :dxf => read_dxf(text)
  }
}

fn number(text: Str) -> F64 { text.to_float() else panic("this isn't a number: {text}") }

fn between(text: Str, opening: Str, closing: Str) -> Text {
  (_, some(rest)) = text.cut_text(opening) else panic("there's no {opening}")
  (found, some(_)) = rest.cut_text(closing) else panic("there's no {closing}")
  found
}

fn read_svg(text: Str) -> Picture {
  (width, height) = (between(text, ` width="`, `"`), between(text, ` height="`, `"`))
  expect between(text, ` viewBox="`, `"`) == "0 0 {width} {height}"
  tags = between(text, "<svg ", "</svg>").split_text("<path").list()
  ids = tags[1..].map(tag => between(tag, ` id="`, `"`)).join(" ")
  expect ids == "outline" or ids == "outline inset"
  paths = tags[1..].map(tag => read_path(between(tag, ` d="`, `"/>`)))
  Picture { size: Point(number(width), number(height)), outer: paths[0], inner: paths.get(1) }
}

fn read_css(text: Str) -> Picture {
  shape = between(text, `.shape {`, "}")
  has_inset = text.split_text("clip-path").list().size > 2
  Picture {
    size: Point(
      number(between(shape, "width: ", "px;")),
      number(between(shape, "height: ", "px;")),
    ),
    outer: read_clip(shape),
    inner: if has_inset { read_clip(between(text, `.shape::before {`, "}")) } else { none },
  }
}

fn read_clip(rule: Str) -> List<Stroke> { read_path(between(rule, `clip-path: path("`, `");`)) }

fn read_path(path: Str) -> List<Stroke> {
  if path.is_empty() { return [] }
  expect path.starts_with("M") and path.ends_with(" Z")
  commands = path[..path.size - 2].replace(" L", "\nL").replace(" A", "\nA").lines()
  var strokes = List<Stroke>(), pen = Point(0, 0)
  for index, command in commands {
    values = command[1..].words().list().map(word => number(word))
    to = Point(values[values.size - 2], values[values.size - 1])
    match (command[0], values.size) {
      ('M', 2) if index == 0 => {}
      ('L', 2) => strokes.push(bowed(pen, to, 0.0, false))
      ('A', 7) => {
        expect values[0] == values[1] and values[2] == 0.0 and values[3] == 0.0
        rise = rise_of_arc(values[0], pen.distance_to(to) / 2.0)
        strokes.push(bowed(pen, to, if values[4] == 1.0 { -rise } else { rise }, true))
      }
      else => panic("this isn't a command: {command}")
    }

    pen = to
  }

  strokes
}

// SVG enlarges a radius that's too small to join the ends.
fn rise_of_arc(radius: F64, half_chord: F64) -> F64 {
  if radius <= half_chord { return half_chord }
  radius - (radius * radius - half_chord * half_chord).sqrt()
}

// The middle is `rise` to the right of the chord. SVG allows an arc whose ends are the same, and
// draws nothing.
fn bowed(from: Point, to: Point, rise: F64, is_arc: Bool) -> Stroke {
  if from == to { return Stroke { from, middle: from, to, is_arc } }
  Stroke {
    from,
    middle: from.halfway_to(to) + from.direction_to(to).turned_right() * rise,
    to,
    is_arc,
  }
}

// Each entity is its values by their codes, and starts at a code of 0.
fn entities(text: Str) -> List<Map<Int, Text>> {
  var found = List<Map<Int, Text>>()
  lines = text.lines()
  for pair in lines.chunks(2) {
    code = pair[0].to_int() else panic("this isn't a code: {pair[0]}")
    if code == 0 { found.push(Map<Int, Text>()) }
    found[found.size - 1][code] = pair[1]
  }

  found
}

fn read_dxf(text: Str) -> Picture {
  body = entities(between(text, "0\nSECTION\n2\nENTITIES\n", "0\nENDSEC\n0\nEOF\n"))
  (outer, inner) = (body.filter(it => it[8] == "OUTLINE"), body.filter(it => it[8] == "INSET"))
  expect body == outer + inner
  Picture {
    size: none,
    outer: read_polyline(outer),
    inner: if inner.is_empty() { none } else { read_polyline(inner) },
  }
}

// y is negated, so that it grows downward as in the other formats.
fn read_polyline(parts: [Map<Int, Text>]) -> List<Stroke> {
  expect parts[0][0] == "POLYLINE" and parts[0][66] == "1" and parts[0][70] == "1"
  expect parts[parts.size - 1][0] == "SEQEND"
  vertices = parts[1..parts.size - 1]
  expect vertices.all(it => it[0] == "VERTEX")
  points = vertices.map(it => Point(number(it[10]), -number(it[20])))
  List.filled_by(points.size, i => {
    (from, to, bulge) = (points[i], points[(i + 1) % points.size], number(vertices[i][42]))
    bowed(from, to, bulge * from.distance_to(to) / 2.0, bulge != 0.0)
  })
}
