// Reads a polygon that's been typed or pasted.
import ./design { Design, Refusal, Spot, Vertex, distance_near, max_pixels }
import ./point { Bounds, Point }

pub type Unreadable = not_a_number(Text) | out_of_range(Text) | unpaired | refused(Refusal)

pub fn Unreadable.message(self) -> Text {
  match self {
    :not_a_number(word) => "“{word.first_bytes(24)}” isn't a number."
    :out_of_range(word) => "{word.first_bytes(24)} isn't between -10000 and 10000."
    :unpaired => "The last point needs a y."
    :refused(refusal) => refusal.message
  }
}

// Takes pairs such as "0,0 40,0 0,30", or an SVG <polygon> that has them. The radii and the border
// start out in proportion to the shape, and smaller if it has many corners.
pub fn read_polygon(text: Str) -> Design {
  spots = read_spots(text.cut_text("points=").1.map(rest => quoted(rest)) else text)
  if spots.is_empty() { fail Unreadable.refused(:too_few) }
  extent = Bounds.around(spots.map(spot => spot.point())).extent()
  size = min(extent.x, extent.y)
  radius = size / F64(max(spots.size, 10))
  vertices = spots.map(spot => Vertex { spot, radius: distance_near(radius, step: 0.1) })
  Design(vertices, distance_near(radius / 4.0, step: 0.1)) catch refusal {
    fail Unreadable.refused(refusal)
  }
}

// What's between the quotation marks that the text starts with.
fn quoted(text: Str) -> Str {
  if text.strip_prefix("'") is some(rest) { return rest.cut('\'').0 }
  (text.strip_prefix("\"") else text).cut('"').0
}

// Tools often repeat a point, or end with the first one again, so those repeats are dropped.
fn read_spots(text: Str) -> List<Spot> {
  numbers = text.replace(",", " ").words().list().map(word => read_number(word))
  if numbers.size % 2 == 1 { fail Unreadable.unpaired }
  var spots = List<Spot>()
  for pair in numbers.chunks(2) {
    spot = Spot.near(Point(pair[0], pair[1]))
    if spots.last() != spot { spots.push(spot) }
  }

  if spots.first() == spots.last() { _ = spots.pop() }
  spots
}

fn read_number(word: Str) -> F64 {
  number = word.to_float() else fail Unreadable.not_a_number(word)
  if number.abs() > F64(max_pixels) { fail Unreadable.out_of_range(word) }
  number
}
