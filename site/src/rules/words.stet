// How corners, edges and numbers are written.
import ./point { Point }
import ./ring { after }

const letters = "ABCDEFGHIJKLMNOPQRSTUVWXYZ"

// This is finer than the unit that edges are shared in.
const most_places = 12

// A to Z, and then A2 to Z2, and so on.
pub fn corner_name(index: Int) -> Text {
  (letter, lap) = (Char(letters[index % 26]), index / 26 + 1)
  if lap == 1 { "{letter}" } else { "{letter}{lap}" }
}

pub fn edge_name(edge: Int, count: Int) -> Text {
  "{corner_name(edge)}–{corner_name(after(edge, count))}"
}

// A number with no zeros after its last decimal.
pub fn short(value: F64, places: Int = 2) -> Text {
  var text = value.to_fixed(places)
  while text.has('.') and (text.ends_with("0") or text.ends_with(".")) {
    text.truncate(text.size - 1)
  }

  if text == "-0" { "0" } else { text }
}

// The same, but with more decimals if it would otherwise look just like `other`.
pub fn short_beside(value: F64, other: F64, places: Int = 2) -> Text {
  var enough = places
  while enough < most_places and short(value, places: enough) == short(other, places: enough) {
    enough += 1
  }

  short(value, places: enough)
}

pub fn size_text(size: Point) -> Text { "{short(size.x)} × {short(size.y)} px" }

expect [0, 25, 26, 99].map(corner_name) == ["A", "Z", "A2", "V4"]
expect edge_name(3, 4) == "D–A"

expect [100.0, 39.999999, 0.5, -0.001, -1.256].map(it => short(it))
  == ["100", "40", "0.5", "0", "-1.26"]
