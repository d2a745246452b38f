// The files that a drawing can be exported as. Each is moved so that it just touches both axes.
import ./drawing { Drawing }
import ./path_data { closed_path }
import ./piece { Piece }
import ./point { Bounds }
import ./rounding { bulge_text, length_text }

pub table Format | label: Str | hint: Str {
  svg            | "SVG"      | "Each outline is a path of its own, for a design tool or a web page."
  css            | "CSS"      | "Clips an element to the shape. Its background becomes the border."
  dxf            | "DXF"      | "Each outline is a closed polyline with true arcs, for CAD or a laser cutter."
}

pub fn Format.file_name(self) -> Text { "shape.{@name}" }

pub fn Format.write(self, drawing: Drawing) -> Text {
  lines = match self {
    :svg => svg_lines(drawing)
    :css => css_lines(drawing)
    :dxf => dxf_lines(drawing)
  }

  lines.join("\n") + "\n"
}

fn width_and_height(drawing: Drawing) -> (Text, Text) {
  extent = drawing.bounds.extent()
  (length_text(extent.x), length_text(extent.y))
}

fn svg_lines(drawing: Drawing) -> List<Text> {
  (width, height) = width_and_height(drawing)
  var lines: List<Text> = [
    """
      <svg xmlns="http://www.w3.org/2000/svg" width="{width}" height="{height}" viewBox="0 0 {width} {height}">
        <path id="outline" fill="currentColor" d="{closed_path(drawing.outer, drawing.bounds.low)}"/>
      """,
  ]
  if drawing.inner is some(inner) {
    lines.push(
      "  <path id=\"inset\" fill=\"white\" d=\"{closed_path(inner.pieces, drawing.bounds.low)}\"/>"
    )
  }

  lines.push("</svg>")
  lines
}

fn css_lines(drawing: Drawing) -> List<Text> {
  (width, height) = width_and_height(drawing)
  outer = """
    .shape \{
      position: relative;
      width: {width}px;
      height: {height}px;
      background: currentColor;
      clip-path: path("{closed_path(drawing.outer, drawing.bounds.low)}");
    }
    """
  inner = drawing.inner else return [outer]
  inset = """
    .shape::before \{
      content: "";
      position: absolute;
      inset: 0;
      z-index: -1;
      background: white;
      clip-path: path("{closed_path(inner.pieces, drawing.bounds.low)}");
    }
    """
  [outer, "", inset]
}

// DXF is a list of pairs, with a numeric code on one line and its value on the next. This is R12.
fn dxf_lines(drawing: Drawing) -> List<Text> {
  var lines: List<Text> = ["0\nSECTION", "2\nENTITIES"]
  lines += polyline("OUTLINE", drawing.outer, drawing.bounds)
  if drawing.inner is some(inner) { lines += polyline("INSET", inner.pieces, drawing.bounds) }
  lines + ["0\nENDSEC", "0\nEOF"]
}

// In DXF, y grows upward.
fn polyline(layer: Str, pieces: [Piece], bounds: Bounds) -> List<Text> {
  var lines: List<Text> = ["0\nPOLYLINE", "8\n{layer}", "66\n1", "70\n1"]
  for piece in pieces {
    x = length_text(piece.start().x - bounds.low.x)
    y = length_text(bounds.high.y - piece.start().y)
    lines += ["0\nVERTEX", "8\n{layer}", "10\n{x}", "20\n{y}", "42\n{bulge_text(piece)}"]
  }

  lines + ["0\nSEQEND", "8\n{layer}"]
}
