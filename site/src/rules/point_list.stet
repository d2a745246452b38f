// Reads a polygon that's been typed or pasted.
import ./design { Design, Refusal, Spot, Vertex, distance_near, max_pixels }
import ./point { Bounds, Point }

const markup_signs = ascii_set("<>=")

pub type Unreadable = not_a_number(Text) | out_of_range(Text) | unpaired | refused(Refusal)

pub fn Unreadable.message(self) -> Text {
  match self {
    :not_a_number(word) => "“{word.first_bytes(24)}” isn't a number."
    :out_of_range(word) => "{word.first_bytes(24)} isn't between -10000 and 10000."
    :unpaired => "The last point needs a y."
    :refused(refusal) => refusal.message
  }
}

// Takes pairs such as "0,0 40,0 0,30", or an SVG <polygon> that has them. The radii and the border
// start out in proportion to the shape, and smaller if it has many corners.
pub fn read_polygon(text: Str) -> Design {
  spots = read_spots(points_attribute(text) else text)
  if spots.is_empty() { fail Unreadable.refused(:too_few) }
  extent = Bounds.around(spots.map(spot => spot.point())).extent()
  size = min(extent.x, extent.y)
  radius = size / F64(max(spots.size, 10))
  vertices = spots.map(spot => Vertex { spot, radius: distance_near(radius, step: 0.1) })
  Design(vertices, distance_near(radius / 4.0, step: 0.1)) catch refusal {
    fail Unreadable.refused(refusal)
  }
}

// The value of the first attribute named `points`, which may have been pasted without its tag. The
// word doesn't count in another attribute's value, in a comment or between tags.
fn points_attribute(text: Str) -> Str? {
  var rest = text
  loop {
    at = try rest.bytes.find_in(markup_signs)
    (before, sign, after) = (rest[..at], rest[at], rest[at + 1..])
    rest = match sign {
      '<' if after.starts_with("!--") => try after.cut_text("-->").1
      '<' if after.starts_with("![CDATA[") => try after.cut_text("]]>").1
      '<' => after
      '>' => after[(try after.find('<'))..]
      else => {
        quoted = cut_quoted(after.trim())
        if before.words().list().last() == "points" { return quoted?.0 else after }
        quoted?.1 else after
      }
    }
  }
}

// What's between the quotation marks that the text starts with, and what follows them.
fn cut_quoted(text: Str) -> (Str, Str)? {
  if not (text.starts_with("\"") or text.starts_with("'")) { return none }
  (value, rest) = text[1..].cut(text[0])
  (value, rest else "")
}

// Tools often repeat a point, or end with the first one again, so those repeats are dropped.
fn read_spots(text: Str) -> List<Spot> {
  numbers = text.replace(",", " ").words().list().flat_map(word => read_numbers(word))
  if numbers.size % 2 == 1 { fail Unreadable.unpaired }
  var spots = List<Spot>()
  for pair in numbers.chunks(2) {
    spot = Spot.near(Point(pair[0], pair[1]))
    if spots.last() != spot { spots.push(spot) }
  }

  if spots.first() == spots.last() { _ = spots.pop() }
  spots
}

fn read_numbers(word: Str) -> List<F64> {
  parts = split_numbers(word)
  numbers = parts.map(part => part.to_float() else fail Unreadable.not_a_number(word))
  for index, number in numbers {
    if number.abs() > F64(max_pixels) { fail Unreadable.out_of_range(parts[index]) }
  }

  numbers
}

// As in SVG, another number starts at a sign that isn't an exponent's, or at a point that can't
// belong to this one.
fn split_numbers(word: Str) -> List<Str> {
  var parts = List<Str>(), start = 0, is_past_point = false
  for at, byte in word.bytes {
    starts_another = match byte {
      '+' | '-' => at > start and word[at - 1] is not 'e' | 'E'
      '.' => is_past_point
      else => false
    }

    if starts_another {
      parts.push(word[start..at])
      (start, is_past_point) = (at, false)
    }

    if byte is '.' | 'e' | 'E' { is_past_point = true }
  }

  parts.push(word[start..])
  parts
}
