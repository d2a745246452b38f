// The files that a drawing can be exported as. Each is moved so that it just touches both axes.
import ./grid { Grid, Notation, Segment, bulge_text }
import ./path_data { path_text }
import ./point { Point }

pub table Format | label: Str | hint: Str {
  svg            | "SVG"      | "Each outline is a path of its own, for a design tool or a web page."
  css            | "CSS"      | "Clips an element to the shape. Its background becomes the border."
  dxf            | "DXF"      | "Each outline is a closed polyline with true arcs, for CAD or a laser cutter."
}

pub fn Format.file_name(self) -> Text { "shape.{@name}" }

pub fn Format.notation(self) -> Notation {
  if self == :dxf { :polyline } else { :path }
}

// What a file's text is written from.
pub data Figure { grid: Grid, extent: Point, outer: [Segment], inner: [Segment]? }

pub fn Format.text(self, figure: Figure) -> Text {
  lines = match self {
    :svg => figure.svg_lines()
    :css => figure.css_lines()
    :dxf => figure.dxf_lines()
  }

  lines.join("\n") + "\n"
}

fn Figure.svg_lines(self) -> List<Text> {
  (width, height) = @grid.width_and_height(@extent)
  var lines: List<Text> = [
    """
      <svg xmlns="http://www.w3.org/2000/svg" width="{width}" height="{height}" viewBox="0 0 {width} {height}">
        <path id="outline" fill="currentColor" d="{path_text(@outer, @grid)}"/>
      """,
  ]
  if @inner is some(inner) {
    lines.push("  <path id=\"inset\" fill=\"white\" d=\"{path_text(inner, @grid)}\"/>")
  }

  lines.push("</svg>")
  lines
}

fn Figure.css_lines(self) -> List<Text> {
  (width, height) = @grid.width_and_height(@extent)
  outer = """
    .shape \{
      position: relative;
      width: {width}px;
      height: {height}px;
      background: currentColor;
      clip-path: path("{path_text(@outer, @grid)}");
    }
    """
  inner = @inner else return [outer]
  inset = """
    .shape::before \{
      content: "";
      position: absolute;
      inset: 0;
      z-index: -1;
      background: white;
      clip-path: path("{path_text(inner, @grid)}");
    }
    """
  [outer, "", inset]
}

// DXF is a list of pairs, with a numeric code on one line and its value on the next. This is R12.
fn Figure.dxf_lines(self) -> List<Text> {
  var lines: List<Text> = ["0\nSECTION", "2\nENTITIES"]
  lines += polyline("OUTLINE", @outer, @grid)
  if @inner is some(inner) { lines += polyline("INSET", inner, @grid) }
  lines + ["0\nENDSEC", "0\nEOF"]
}

fn polyline(layer: Str, segments: [Segment], grid: Grid) -> List<Text> {
  var lines: List<Text> = ["0\nPOLYLINE", "8\n{layer}", "66\n1", "70\n1"]
  for segment in segments {
    (x, y) = grid.coordinates(segment.from)
    lines += ["0\nVERTEX", "8\n{layer}", "10\n{x}", "20\n{y}", "42\n{bulge_text(segment.piece)}"]
  }

  lines + ["0\nSEQEND", "8\n{layer}"]
}
