import ./design { Design }
import ./inset { inset_of }
import ./outline { fit }
import ./samples { card, shape }

fn written(format: Format, design: Design) -> Text {
  format.write(Drawing(fit(design), inset_of(fit(design), design.border)))
}

// An L that's away from the origin, with one outward arc and one inward.
const ell = shape(
  [(-50, 20, 30), (50, 20, 0), (50, 70, 10), (90, 70, 0), (90, 120, 0), (-50, 120, 0)],
  border: 5,
)

const outer_ell =
  "M0 30 A30 30 0 0 1 30 0 L100 0 L100 40 A10 10 0 0 0 110 50 L140 50 L140 100 L0 100 L0 30 Z"

const inner_ell =
  "M5 30 A25 25 0 0 1 30 5 L95 5 L95 40 A15 15 0 0 0 110 55 L135 55 L135 95 L5 95 L5 30 Z"

test "an SVG has both outlines as lines and arcs" {
  svg = written(:svg, ell)
  expect svg.contains(`width="140" height="100" viewBox="0 0 140 100"`)
  expect svg.contains("<path id=\"outline\" fill=\"currentColor\" d=\"{outer_ell}\"/>")
  expect svg.ends_with("<path id=\"inset\" fill=\"white\" d=\"{inner_ell}\"/>\n</svg>\n")
}

test "CSS clips to the same paths" {
  css = written(:css, ell)
  (outer, some(inner)) = css.cut_text("::before") else panic("there's no rule for the inset")
  expect outer.contains("width: 140px;\n  height: 100px;") and outer.contains(outer_ell)
  expect inner.contains(inner_ell)
}

test "a DXF is the right way up, and its arcs bulge the right way" {
  dxf = written(:dxf, ell).replace("\n", " ")
  expect dxf.contains(
    "0 VERTEX 8 OUTLINE 10 0 20 70 42 -0.41421356 0 VERTEX 8 OUTLINE 10 30 20 100 42 0 "
  )
  expect dxf.contains("0 VERTEX 8 INSET 10 95 20 60 42 0.41421356 ")
  expect dxf.split_text("VERTEX").list().size == 17
  expect dxf.ends_with("0 SEQEND 8 INSET 0 ENDSEC 0 EOF ")
}

test "a flagged inset is left out, just as if there were no border" {
  format = each(Format.svg, Format.css, Format.dxf)
  plain = written(format, card([9, 9, 9, 9]))
  expect written(format, card([9, 9, 9, 9], border: each(50, 60))) == plain
  expect written(format, card([9, 9, 9, 9], border: 49)) != plain
}

test "an arc that's nearly a half turn is written in two" {
  needle = shape([(0, 0, 1), (1000, -10, 0), (1000, 10, 0)])
  expect written(:svg, needle).split_text("A1 1").list().size == 3
}

test "a shape that has collapsed into a line can still be written" {
  expect written(:svg, shape([(0, 0, 9), (50, 0, 9), (99, 0, 9)], 2))
    .contains("M0 0 L50 0 L99 0 L0 0 Z")
}
