import codec
import sha256
import ./crossings { self_crossings }
import ./design { Design, Distance, Pixels, Vertex }
import ./inset { inset_of, narrow_to_fit }
import ./measure { chords }
import ./outline { fit }
import ./point { Bounds, Point }
import ./readers { Stroke, read_back }
import ./samples { Scribble, card, island, scribble, shape, starter }
import ./starters

fn written(format: Format, design: Design, decimals: Decimals = 3) -> Text {
  Export(Drawing(fit(design), inset_of(fit(design), design.border)), format, decimals).text()
}

// An L that's away from the origin, with one outward arc and one inward.
const ell = shape(
  [(-50, 20, 30), (50, 20, 0), (50, 70, 10), (90, 70, 0), (90, 120, 0), (-50, 120, 0)],
  border: 5,
)

const outer_ell =
  "M0 30 A30 30 0 0 1 30 0 L100 0 L100 40 A10 10 0 0 0 110 50 L140 50 L140 100 L0 100 L0 30 Z"

const inner_ell =
  "M5 30 A25 25 0 0 1 30 5 L95 5 L95 40 A15 15 0 0 0 110 55 L135 55 L135 95 L5 95 L5 30 Z"

test "an SVG has both outlines as lines and arcs" {
  svg = written(:svg, ell)
  expect svg.contains(`width="140" height="100" viewBox="0 0 140 100"`)
  expect svg.contains("<path id=\"outline\" fill=\"currentColor\" d=\"{outer_ell}\"/>")
  expect svg.ends_with("<path id=\"inset\" fill=\"white\" d=\"{inner_ell}\"/>\n</svg>\n")
}

test "CSS clips to the same paths" {
  css = written(:css, ell)
  (outer, some(inner)) = css.cut_text("::before") else panic("there's no rule for the inset")
  expect outer.contains("width: 140px;\n  height: 100px;") and outer.contains(outer_ell)
  expect inner.contains(inner_ell)
}

test "a DXF is the right way up, and its arcs bulge the right way" {
  dxf = written(:dxf, ell).replace("\n", " ")
  expect dxf.contains(
    "0 VERTEX 8 OUTLINE 10 0 20 70 42 -0.41421356 0 VERTEX 8 OUTLINE 10 30 20 100 42 0 "
  )
  expect dxf.contains("0 VERTEX 8 INSET 10 95 20 60 42 0.41421356 ")
  expect dxf.split_text("VERTEX").list().size == 17
  expect dxf.ends_with("0 SEQEND 8 INSET 0 ENDSEC 0 EOF ")
}

test "a flagged inset is left out, just as if there were no border" {
  format = each(Format.svg, Format.css, Format.dxf)
  plain = written(format, card([9, 9, 9, 9]))
  expect written(format, card([9, 9, 9, 9], border: each(50, 60))) == plain
  expect written(format, card([9, 9, 9, 9], border: 49)) != plain
}

test "an arc that's nearly a half turn is written in two" {
  needle = shape([(0, 0, 1), (1000, -10, 0), (1000, 10, 0)])
  expect written(:svg, needle).split_text("A1 1").list().size == 3
}

test "a shape that has collapsed into a line can still be written" {
  expect written(:svg, shape([(0, 0, 9), (50, 0, 9), (99, 0, 9)], 2))
    .contains("M0 0 L50 0 L99 0 L0 0 Z")
}

// One end is only off by its rounding, and the other also by any piece that was too short to
// export. Near a half turn, SVG magnifies that in the middle of an arc.
fn check_strokes(format: Format, strokes: [Stroke], pieces: [Piece], origin: Point) {
  var next = 0
  for piece in pieces.filter(it => it.length() >= 0.002) {
    to = strokes[next].to + origin
    parts: List<Piece> = if format != :dxf and piece.turn().abs() > 3.0 {
      [piece.between(0.0, 0.5), piece.between(0.5, 1.0)]
    } else {
      [piece]
    }

    for part in parts {
      stroke = strokes[next]
      expect stroke.is_arc == (part is :arc(_))
      start_error = (stroke.from + origin).distance_to(part.start())
      end_error = (stroke.to + origin).distance_to(part.end())
      expect min(start_error, end_error) < 0.001 and max(start_error, end_error) < 0.01
      expect (stroke.middle + origin).distance_to(part.at(0.5)) < 0.02
      next += 1
    }
  }

  expect next == strokes.size
  expect next == 0 or strokes[next - 1].to.distance_to(strokes[0].from) < 0.01
}

// A joint may be a hundredth of a pixel out, so a shorter kink isn't a crossing.
fn crossings_of(strokes: [Stroke]) -> List<Point> {
  self_crossings(strokes.filter_map(stroke => stroke.piece()), shortest_loop: 0.01)
}

// It's compared with what was fitted, and not with the Drawing, so that's checked too.
fn check_exports(design: Design) {
  outline = fit(design)
  inset = inset_of(outline, design.border)
  drawing = Drawing(outline, inset)
  box = drawing.bounds
  sampled = Bounds.around(chords(outline.pieces(), 256).map(chord => chord.0))
  slack = 1e-6 + 1e-4 * box.extent().length()
  expect box.low.distance_to(sampled.low) < slack and box.high.distance_to(sampled.high) < slack

  for format in Format.all {
    picture = read_back(format, Export(drawing, format, 3).text())
    origin = if format == :dxf { Point(box.low.x, box.high.y) } else { box.low }
    if picture.size is some(size) { expect size.distance_to(box.high - box.low) < 0.001 }
    check_strokes(format, picture.outer, outline.pieces(), origin)
    if inset is :sound(path) {
      inner = picture.inner else panic("a sound inset is missing")
      check_strokes(format, inner, path.pieces, origin)
      expect crossings_of(inner).is_empty()
    } else {
      expect picture.inner is none
    }
  }
}

test "each export of an island reads back as the shape that was fitted" (seed: u32) {
  check_exports(island(seed) else return)
}

test "each export of any polygon at all reads back as the shape that was fitted" (
  corners: [Scribble; 5],
  border: u8,
) {
  check_exports(scribble(corners, border % 32) else return)
}

test "each export reads back as the fitted shape over the whole range of numbers" (
  vertices: [Vertex; 4],
  border: Distance,
) {
  check_exports(Design(vertices, border) catch _ { return })
}

test "an arc that's nearly too small for three decimals reads back as it was fitted" {
  check_exports(shape([(0.05, 0, 0), (0.05, 0.02, 0), (0.05, 0.01, 0.02), (0.04, 0.05, 0.01)]))
  check_exports(shape([(0.05, 0.05, 0.01), (0.1, 0.07, 0.44), (0.1, 0, 0), (0.06, 0.05, 0)]))
}

test "a sliver that's rounded away to nothing, and the largest circle, read back as fitted" {
  check_exports(shape([(0, 0, 9), (0.3, 0.01, 9), (0.61, 0.02, 9)]))
  check_exports(
    shape(
      [
        (-10_000, -10_000, 10_000), (10_000, -10_000, 10_000), (10_000, 10_000, 10_000),
        (-10_000, 10_000, 10_000),
      ],
      0.01,
    )
  )
}

fn narrowed(take design: Design) -> Design {
  design.set_border(narrow_to_fit(fit(design), design.border))
  design
}

test "a neck that's been narrowed to fit doesn't cross itself in the SVG" {
  design = narrowed(
    shape([(40, 10, 10), (70, 40, 52), (60, 80, 35), (-120, -180, 20), (150, -20, 53)], 20)
  )
  inner = read_back(:svg, written(:svg, design)).inner else panic("there's no inset")
  expect crossings_of(inner).is_empty()
}

// The neck is exactly as wide as its two borders, until one side slides a little along the other.
test "a neck that's open by less than the last decimal doesn't cross itself in any export" (
  slide: u8,
  slips: [i8; 4],
  radius: u8,
  border: u8,
) {
  (width, r) = (Pixels(border) + 20, Pixels(radius))
  x = slips.map(slip => Pixels(slip) + 900)
  design = shape(
    [
      (-x[0], -1200, r),
      (x[1], -1200, r),
      (width * 2, Pixels.units(Int(slide) % 20 + 1), 0),
      (x[2], 1200, r),
      (-x[3], 1200, r),
      (0, 0, 0),
    ],
    width,
  )
  check_exports(design)
  expect inset_of(fit(design), width - 0.01) is :sound(_)
}

test "the widest border that an island has room for doesn't cross itself in any export" (
  seed: u32,
) {
  set_time_limit(120s)
  var design = island(seed) else return
  design.set_border(120)
  check_exports(narrowed(design))
}

fn rectangle(width: Distance, height: Distance, radius: Distance, border: Distance) -> Design {
  shape([(0, 0, radius), (width, 0, radius), (width, height, radius), (0, height, radius)], border)
}

// Each vertex of the outline is its x, its y and its bulge.
fn dxf_outline(design: Design, decimals: Decimals) -> List<Text> {
  (outline, _) = written(:dxf, design, decimals: decimals).cut_text("SEQEND")
  vertices = outline.split_text("VERTEX\n").list()[1..].map(vertex => vertex.lines())
  vertices.map(lines => "{lines[3]} {lines[5]} {lines[7]}")
}

test "halves go up in each format's own coordinates, and a bulge keeps its decimals" {
  design = rectangle(100.4, 60.26, 12.5, 2.5)
  text = written(each(Format.svg, Format.css), design, decimals: 0)
  expect text.contains(
    `"M0 13 A13 13 0 0 1 13 0 L88 0 A13 13 0 0 1 100 13 L100 48 A13 13 0 0 1 88 60 L13 60 `
      + `A13 13 0 0 1 0 48 L0 13 Z"`
  )
  expect text.contains(
    `"M3 13 A10 10 0 0 1 13 3 L88 3 A10 10 0 0 1 98 13 L98 48 A10 10 0 0 1 88 58 L13 58 `
      + `A10 10 0 0 1 3 48 L3 13 Z"`
  )
  expect dxf_outline(design, 0) == [
    "0 48 -0.41421356", "13 60 0", "88 60 -0.41421356", "100 48 0", "100 13 -0.41421356", "88 0 0",
    "13 0 -0.41421356", "0 13 0",
  ]
}

test "a line whose ends round to one spot is left out, and the arc after it keeps its bulge" {
  design = rectangle(100, 40.3, 20, 5)
  expect written(:svg, design, decimals: 0).contains(
    `"M0 20 A20 20 0 0 1 20 0 L80 0 A20 20 0 0 1 100 20 A20 20 0 0 1 80 40 L20 40 `
      + `A20 20 0 0 1 0 20 Z"`
  )
  expect dxf_outline(design, 0) == [
    "0 20 -0.41421356", "20 40 0", "80 40 -0.41421356", "100 20 -0.41421356", "80 0 0",
    "20 0 -0.41421356",
  ]
}

test "an arc whose radius rounds to 0 is a line, unless its ends round to one spot" {
  design = rectangle(100.6, 50, 0.4, 0)
  expect written(:svg, design, decimals: 0)
    .contains(`"M0 0 L100 0 L101 0 L101 50 L100 50 L0 50 L0 0 Z"`)
  expect dxf_outline(design, 0) == ["0 50 0", "100 50 0", "101 50 0", "101 0 0", "100 0 0", "0 0 0"]
}

test "halving an arc ends, even if the slivers that were dropped after it leave a wide gap" {
  [arc, line, ..] = fit(card([30, 0, 0, 0])).pieces() else panic("there are too few pieces")
  path = [arc, line.between(0.001, 1.0)]
  grid = Grid(:path, Bounds.around([Point(0, 0)]), :coarse(2))
  expect 3 <= coarse_path(path, grid, 2).segments.size <= 17
}

test "a shape that rounds to one spot is an empty path" {
  expect written(:svg, rectangle(0.4, 0.4, 0.1, 0), decimals: 0).contains(` d=""`)
}

fn has_inset(format: Format, design: Design, decimals: Decimals) -> Bool {
  read_back(format, written(format, design, decimals: decimals)).inner is not none
}

test "an inset that rounding would close up is left out, just as if there were no border" {
  format = each(Format.svg, Format.css, Format.dxf)

  // In turn, these would touch at a neck, go there and back, and be a single spot.
  var design = each(
    shape([(0, 0, 0), (100, 0, 0), (60.2, 50, 0), (100, 100, 0), (0, 100, 0), (39.8, 50, 0)], 10),
    rectangle(100, 20.4, 0, 10),
    rectangle(20.4, 20.4, 0, 10),
  )
  expect has_inset(format, design, 1)
  bordered = written(format, design, decimals: 0)
  design.set_border(0)
  expect bordered == written(format, design, decimals: 0)
}

test "an inset is only left out of a file in which it would close up" {
  expect Format.all.all(format => has_inset(format, rectangle(100, 20.6, 0, 10), 0))
  ledge =
    shape([(0, 0, 0), (100, 0, 0), (100, 20.4, 0), (40, 20.4, 0), (40, 60.6, 0), (0, 60.6, 0)], 10)
  expect Format.all.map(format => has_inset(format, ledge, 0)) == [false, false, true]
}

test "every starter keeps its inset, whatever the decimals" {
  decimals: Decimals = each(0, 1, 2)
  for starter in starters.all {
    expect Format.all.all(format => has_inset(format, starter.design, decimals))
  }
}

// The digest was taken from the page as it was before there was a choice of decimals.
test "with three decimals, the starters' files are what they've always been" {
  files =
    starters.all.flat_map(starter => Format.all.map(format => written(format, starter.design)))
  expect codec.hex(sha256.sha256(files.join("")))
    == "2ddf84435771508402da5845d327219f3ea28ea5c8f25b94ea583f0b567c7346"
}

// The last digit of this bulge changes if the tip moves by a trillionth of a pixel.
test "with three decimals, a needle's DXF keeps the last digit of its bulge" {
  needle = shape([(0, 0, 100), (621, 3, 90), (0, 3.76, 80)], 1.25)
  expect written(:dxf, needle).contains("\n-0.99697722\n")
}

// This digest was taken before an arc could be written in more parts to keep it close.
test "with fewer decimals, a starter's file that was close enough is what it's always been" {
  var narrow_card = starter("Card")
  narrow_card.resize(narrow_card.box().size().with_length(:across, 240))
  files = Format.all.flat_map(format => [
    written(format, starter("Star"), decimals: 1),
    written(format, narrow_card, decimals: 0),
  ])
  expect codec.hex(sha256.sha256(files.join("")))
    == "ccc4be830d980cf77f552b012700c9c5e7007cb3b539fcf9b415ca4b96ec6dc8"
}
