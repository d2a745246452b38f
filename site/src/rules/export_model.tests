// A plain model of a file with fewer than three decimals, from the README's words. It's compared
// with the numbers that are read from the file, and shares nothing with the writers.
import ./crossings { self_crossings }
import ./decimals { Decimals }
import ./design { Design, Distance, Pixels, Vertex }
import ./drawing { Drawing }
import ./export { Export }
import ./formats { Format }
import ./inset { inset_of, narrow_to_fit }
import ./measure { sticks_out, stray }
import ./outline { fit }
import ./piece { Piece, bounds_of }
import ./point { Bounds, Point }
import ./readers { Stroke, read_back }
import ./samples { Scribble, island, scribble, shape }

data Paper { format: Format, box: Bounds, decimals: Decimals }

fn Paper.rounded(self, length: F64) -> F64 {
  scale = F64(10.pow(@decimals))
  ((length + 1e-7) * scale).round() / scale
}

// The reader negates a DXF's y.
fn Paper.spot(self, point: Point) -> Point {
  x = @rounded(point.x - @box.low.x)
  if @format == :dxf { return Point(x, -@rounded(@box.high.y - point.y)) }
  Point(x, @rounded(point.y - @box.low.y))
}

// `turn` is the exact one, and `radius` is 0 for a line.
fn Paper.stroke(self, from: Point, to: Point, radius: F64, turn: F64) -> Stroke {
  half = from.distance_to(to) / 2.0
  rise = if radius == 0.0 {
    0.0
  } else if @format == :dxf {
    half * (turn / 4.0).tan()
  } else {
    spanning = max(radius, half)
    (spanning - (spanning * spanning - half * half).sqrt()) * turn.sign()
  }

  middle = from.halfway_to(to) - from.direction_to(to).turned_right() * rise
  Stroke { from, middle, to, is_arc: radius != 0.0 }
}

// What the strokes draw, in the design's own coordinates.
fn Paper.drawn(self, strokes: [Stroke]) -> List<Piece> {
  origin = if @format == :dxf { Point(@box.low.x, @box.high.y) } else { @box.low }
  strokes.filter_map(it => {
    (from, middle, to) = (it.from + origin, it.middle + origin, it.to + origin)
    Stroke { from, middle, to, is_arc: it.is_arc }.piece()
  })
}

fn Paper.limit(self) -> F64 { [1.5, 0.15, 0.015][@decimals] + 1e-9 }

// It only takes many samples if a few leave it in doubt.
fn Paper.is_close(self, stroke: Stroke, piece: Piece) -> Bool {
  written = @drawn([stroke])
  rough = max(stray(written, [piece], 16), stray([piece], written, 16))
  if not (0.95 * @limit() < rough <= @limit()) { return rough <= @limit() }
  max(stray(written, [piece], 4000), stray([piece], written, 4000)) <= @limit()
}

fn Paper.parts(self, piece: Piece, from: Point, to: Point) -> List<Stroke> {
  if from == to { return [] }
  radius = if piece is :arc(arc) { @rounded(arc.radius) } else { 0.0 }
  whole = @stroke(from, to, radius, piece.turn())
  is_nearly_a_half_turn = @format != :dxf and piece.turn().abs() > 3.0
  if radius == 0.0 or piece.length() < 0.002 { return [whole] }
  if not is_nearly_a_half_turn and @is_close(whole, piece) { return [whole] }
  stop = @spot(piece.at(0.5))
  @parts(piece.between(0.0, 0.5), from, stop) + @parts(piece.between(0.5, 1.0), stop, to)
}

fn Paper.strokes(self, path: [Piece]) -> List<Stroke> {
  pieces = path.filter(piece => piece.length() >= 0.002)
  var strokes = List<Stroke>()
  for index, piece in pieces {
    next = pieces[(index + 1) % pieces.size]
    strokes += @parts(piece, @spot(piece.start()), @spot(next.start()))
  }

  strokes
}

fn check_same(found: [Stroke], wanted: [Stroke]) {
  expect found.map(it => (it.from, it.to, it.is_arc))
    == wanted.map(it => (it.from, it.to, it.is_arc))
  for index, stroke in found {
    expect stroke.middle.distance_to(wanted[index].middle) < 1e-4
  }
}

fn is_simple(strokes: [Stroke]) -> Bool {
  if strokes is [there, back] and there.middle.distance_to(back.middle) < 1e-9 { return false }
  pieces = strokes.filter_map(stroke => stroke.piece())
  not pieces.is_empty() and self_crossings(pieces, shortest_loop: 0.01).is_empty()
}

// This goes by what's drawn, and by none of the rules for writing it.
fn Paper.check_close(self, strokes: [Stroke], path: [Piece]) {
  if strokes.is_empty() {
    expect bounds_of(path).extent().length() <= 2.0 * @limit()
    return
  }

  written = @drawn(strokes)
  expect stray(written, path, 6) <= @limit()
  expect stray(path.filter(piece => piece.length() >= 0.002), written, 6) <= @limit()
}

const numeral = ascii_set("0123456789.-")

// Every number in the file but a DXF's bulges, which follow the code 42.
fn numbers_in(format: Format, text: Str) -> List<Text> {
  if format == :dxf {
    lines = text.lines()
    return lines.chunks(2).filter(pair => pair[0] is "10" | "20").map(pair => Text(pair[1]))
  }

  spaced = text.bytes.map(byte => if numeral.has(byte) { byte } else { u8(' ') }).utf8_lossy()
  spaced.words().list().filter(word => word[word.size - 1].is_digit()).map(word => Text(word))
}

fn check_numbers(format: Format, text: Str, decimals: Decimals) {
  for number in numbers_in(format, text.replace("www.w3.org", "").replace("z-index: -1", "")) {
    expect not number.has('-')
    (_, some(fraction)) = number.cut('.') else continue
    expect 1 <= fraction.size <= decimals and not fraction.ends_with("0")
  }
}

fn check_files(design: Design) {
  outline = fit(design)
  inset = inset_of(outline, design.border)
  (drawing, box) = (Drawing(outline, inset), bounds_of(outline.pieces()))
  for format in Format.all {
    check_numbers(format, Export(drawing, format, 3).text(), 3)
    for decimals in 0..3 {
      paper = Paper { format, box, decimals }
      file = Export(drawing, format, decimals)
      text = file.text()
      check_numbers(format, text, decimals)
      picture = read_back(format, text)
      if picture.size is some(size) {
        expect size == Point(paper.rounded(box.extent().x), paper.rounded(box.extent().y))
      }

      paper.check_close(picture.outer, outline.pieces())
      if picture.inner is some(inner) and inset is :sound(path) {
        paper.check_close(inner, path.pieces)
        expect not sticks_out(paper.drawn(inner), paper.drawn(picture.outer), 5)
      }

      check_same(picture.outer, paper.strokes(outline.pieces()))
      wanted: List<Stroke> = if inset is :sound(path) { paper.strokes(path.pieces) } else { [] }
      if picture.inner is some(inner) {
        check_same(inner, wanted)
        expect is_simple(wanted) and is_simple(inner)
      } else if is_simple(wanted) {
        expect sticks_out(paper.drawn(wanted), paper.drawn(picture.outer), 20)
        expect file.inner is :damaged(:sticking_out, _)
      } else {
        expect (file.inner is :damaged(:closed_up, _)) == (inset is :sound(_))
      }
    }
  }
}

test "an island's files are the model's" (seed: u32) {
  set_time_limit(120s)
  check_files(island(seed) else return)
}

test "an island's files are the model's with the widest border that it has room for" (seed: u32) {
  set_time_limit(120s)
  var design = island(seed) else return
  design.set_border(narrow_to_fit(fit(design), 120))
  check_files(design)
}

test "the files of any polygon at all are the model's" (corners: [Scribble; 5], border: u8) {
  check_files(scribble(corners, border % 32) else return)
}

test "the files are the model's over the whole range of numbers" (
  vertices: [Vertex; 4],
  border: Distance,
) {
  check_files(Design(vertices, border) catch _ { return })
}

test "the files of a shape that's only a few pixels wide are the model's" (
  corners: [(u8, u8, u8); 4],
  border: u8,
) {
  vertices = corners.map(((x, y, radius)) => Vertex {
    spot: design.Spot { x: Pixels.units(Int(x) * 2), y: Pixels.units(Int(y) * 2) },
    radius: Pixels.units(Int(radius)),
  })

  check_files(Design(vertices, Pixels.units(Int(border) % 64)) catch _ { return })
}

test "the files of a wedge at any slant, with a thin border, are the model's" (
  tip: (i8, i8),
  base: (i8, i8),
  radius: u8,
  border: u8,
  scale: u8,
) {
  set_time_limit(120s)
  unit = [1, 7, 83][scale % 3]
  r = Pixels.units(Int(radius) * unit / 8)
  vertices = [(0, 0), (Int(tip.0) * 4, Int(tip.1) * 4), (Int(base.0), Int(base.1))].map(
    ((x, y)) => Vertex {
      spot: design.Spot { x: Pixels.units(x * unit), y: Pixels.units(y * unit) },
      radius: r,
    }
  )

  check_files(Design(vertices, Pixels.units(Int(border) * unit / 100 + 1)) catch _ { return })
}

test "the files of a needle, whose tip is nearly a half turn, are the model's" {
  radius: Distance = each(0.04, 0.4, 0.5, 0.6, 1, 7.5)
  check_files(shape([(0, 0, radius), (1000, -10, 0), (1000, 10, 0)], 0.3))
  check_files(shape([(0, 0, radius), (700, 686, 0), (686, 700, 0)], 0.3))
}
