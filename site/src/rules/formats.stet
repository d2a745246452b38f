// The files that a drawing can be exported as. Each is moved so that it just touches both axes.
import ./decimals { Decimals, length_text, most_decimals }
import ./drawing { Drawing }
import ./grid { Grid, Segment, bulge_text }
import ./overhang { sticks_out }
import ./path_data { path_text }
import ./point { Point }
import ./redrawing { is_simple, redrawn }
import ./segments { segments_of }
import ./words

pub table Format | label: Str | hint: Str {
  svg            | "SVG"      | "Each outline is a path of its own, for a design tool or a web page."
  css            | "CSS"      | "Clips an element to the shape. Its background becomes the border."
  dxf            | "DXF"      | "Each outline is a closed polyline with true arcs, for CAD or a laser cutter."
}

pub fn Format.file_name(self) -> Text { "shape.{@name}" }

// What fewer decimals would do to a sound inset.
pub table Damage | message: Str {
  closed_up      | "the border would cross itself or close up."
  sticking_out   | "the inset would stick out of the outline."
}

// What one file has in it.
pub type Export {
  format: Format,
  grid: Grid,
  extent: Point,
  pub readonly outer: List<Segment>,
  pub readonly inner: List<Segment>?,
  pub readonly damage: Damage?,  // Why a sound inset was left out.
}

pub fn Export.new(drawing: Drawing, format: Format, decimals: Decimals) -> Export {
  claim result.grid.decimals == decimals
  claim identical(result.outer, segments_of(drawing.outer, result.grid))

  // A flagged inset is never let in. A sound one is only left out if fewer decimals would spoil it.
  claim if drawing.inner is none { result.inner is none }
  claim if drawing.inner is some(path) {
    segments = segments_of(path.pieces, result.grid)
    is_inside = not sticks_out(redrawn(segments, result.grid), redrawn(result.outer, result.grid))
    if decimals == most_decimals or (is_simple(redrawn(segments, result.grid)) and is_inside) {
      identical(result.inner, some(segments))
    } else {
      result.inner is none
    }
  }

  // It never goes without a reason.
  claim (result.damage is not none) == (drawing.inner is not none and result.inner is none)

  grid = Grid(if format == :dxf { :polyline } else { :path }, drawing.bounds, decimals)
  outer = segments_of(drawing.outer, grid)
  inner = drawing.inner.map(path => segments_of(path.pieces, grid))
  damage = if inner is some(segments) { damage_to(segments, outer, grid) } else { none }
  Export {
    format,
    grid,
    extent: drawing.bounds.extent(),
    outer,
    inner: if damage is none { inner } else { none },
    damage,
  }
}

// A drawing's inset has only been searched for crossings as the most decimals would round it.
fn damage_to(inner: [Segment], outer: [Segment], grid: Grid) -> Damage? {
  if grid.decimals == most_decimals { return none }
  if not is_simple(redrawn(inner, grid)) { return :closed_up }
  if sticks_out(redrawn(inner, grid), redrawn(outer, grid)) { :sticking_out } else { none }
}

pub fn Export.text(self) -> Text {
  lines = match @format {
    :svg => @svg_lines()
    :css => @css_lines()
    :dxf => @dxf_lines()
  }

  lines.join("\n") + "\n"
}

// With the most decimals, it's written as the panel writes a size.
pub fn Export.size_text(self) -> Text {
  if @grid.decimals == most_decimals { return words.size_text(@extent) }
  (width, height) = @width_and_height()
  "{width} × {height} px"
}

fn Export.width_and_height(self) -> (Text, Text) {
  (length_text(@extent.x, @grid.decimals), length_text(@extent.y, @grid.decimals))
}

fn Export.svg_lines(self) -> List<Text> {
  (width, height) = @width_and_height()
  var lines: List<Text> = [
    """
      <svg xmlns="http://www.w3.org/2000/svg" width="{width}" height="{height}" viewBox="0 0 {width} {height}">
        <path id="outline" fill="currentColor" d="{path_text(@outer, @grid)}"/>
      """,
  ]
  if @inner is some(inner) {
    lines.push("  <path id=\"inset\" fill=\"white\" d=\"{path_text(inner, @grid)}\"/>")
  }

  lines.push("</svg>")
  lines
}

fn Export.css_lines(self) -> List<Text> {
  (width, height) = @width_and_height()
  outer = """
    .shape \{
      position: relative;
      width: {width}px;
      height: {height}px;
      background: currentColor;
      clip-path: path("{path_text(@outer, @grid)}");
    }
    """
  inner = @inner else return [outer]
  inset = """
    .shape::before \{
      content: "";
      position: absolute;
      inset: 0;
      z-index: -1;
      background: white;
      clip-path: path("{path_text(inner, @grid)}");
    }
    """
  [outer, "", inset]
}

// DXF is a list of pairs, with a numeric code on one line and its value on the next. This is R12.
fn Export.dxf_lines(self) -> List<Text> {
  var lines: List<Text> = ["0\nSECTION", "2\nENTITIES"]
  lines += polyline("OUTLINE", @outer, @grid)
  if @inner is some(inner) { lines += polyline("INSET", inner, @grid) }
  lines + ["0\nENDSEC", "0\nEOF"]
}

fn polyline(layer: Str, segments: [Segment], grid: Grid) -> List<Text> {
  var lines: List<Text> = ["0\nPOLYLINE", "8\n{layer}", "66\n1", "70\n1"]
  for segment in segments {
    (x, y) = grid.coordinates(segment.from)
    lines += ["0\nVERTEX", "8\n{layer}", "10\n{x}", "20\n{y}", "42\n{bulge_text(segment.piece)}"]
  }

  lines + ["0\nSEQEND", "8\n{layer}"]
}
