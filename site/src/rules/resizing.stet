// Where the corners go at another size, and why a size may be refused.
import ./design { Coordinate, Pixels, Spot, max_pixels }
import ./pins { Axis, Pin, Pins }
import ./ring { after }
import ./shape_box { Extent, ShapeBox, Span }
import ./words { corner_name, edge_name }

pub const what_a_size_takes = "Enter a number above 0, with at most two decimals."

pub type Misfit =
  | not_above_zero
  | flat(Axis)
  | collapsed(edge: Int)
  | reversed(edge: Int)
  | out_of_box(corner: Int)
  | out_of_range(corner: Int)

// Where a corner would go, in hundredths of a pixel. Any size can be typed, so it may be far off.
data Landing { x: i128, y: i128 }

// `start` is the shape as it was last reshaped, and `pins` are its corners' own.
pub fn resized(start: [Spot], pins: [Pins], size: Extent) -> List<Spot> {
  require not start.is_empty() and pins.size == start.size

  box = ShapeBox.around(start)
  check_length(:across, box.across.length(), size.width)
  check_length(:down, box.down.length(), size.height)
  landings = List.filled_by(start.size, i => landing(box, start[i], pins[i], size))
  for edge in 0..start.size {
    next = after(edge, start.size)
    if landings[edge] == landings[next] { fail Misfit.collapsed(edge) }
    if is_reversed(start[edge], start[next], landings[edge], landings[next]) {
      fail Misfit.reversed(edge)
    }
  }

  for corner, it in landings {
    if not is_inside(box, size, it) { fail Misfit.out_of_box(corner) }
    if max(it.x, it.y) > max_pixels.units { fail Misfit.out_of_range(corner) }
  }

  landings.map(it => Spot { x: Pixels.units(Int(it.x)), y: Pixels.units(Int(it.y)) })
}

// A shape that's flat along one axis can still be resized along the other.
fn check_length(axis: Axis, was: Pixels, length: Pixels) {
  if length == was { return }
  if length <= 0 { fail Misfit.not_above_zero }
  if was == 0 { fail Misfit.flat(axis) }
}

fn landing(box: ShapeBox, spot: Spot, own: Pins, size: Extent) -> Landing {
  pins = box.pins_at(spot, own)
  Landing {
    x: follow(box.across, spot.x, pins.across, size.width),
    y: follow(box.down, spot.y, pins.down, size.height),
  }
}

// Where a place goes when its span is given another length.
fn follow(span: Span, place: Coordinate, pin: Pin, length: Pixels) -> i128 {
  (was, offset) = (i128(span.length().units), i128((place - span.low).units))
  growth = i128(length.units) - was
  shift = match pin {
    :start => i128(0)
    :middle => rounded(growth, 2)
    :end => growth
    :scale => rounded(growth * offset, was)
  }

  i128(place.units) + shift
}

// Halves go up, which is right or down.
fn rounded(numerator: i128, denominator: i128) -> i128 {
  (2 * numerator + denominator).floor_div(2 * denominator)
}

fn is_reversed(from: Spot, to: Spot, new_from: Landing, new_to: Landing) -> Bool {
  (from.x < to.x and new_from.x > new_to.x)
    or (from.x > to.x and new_from.x < new_to.x)
    or (from.y < to.y and new_from.y > new_to.y)
    or (from.y > to.y and new_from.y < new_to.y)
}

fn is_inside(box: ShapeBox, size: Extent, landing: Landing) -> Bool {
  0 <= landing.x - box.across.low.units <= size.width.units
    and 0 <= landing.y - box.down.low.units <= size.height.units
}

// `count` is how many corners the shape has.
pub fn Misfit.message(self, count: Int) -> Text {
  match self {
    :not_above_zero => what_a_size_takes
    :flat(axis) => "A {axis.length_name} of 0 can't be changed. Move a corner first."
    :collapsed(edge) =>
      "At that size, the ends of edge {edge_name(edge, count)} would land on one spot."
    :reversed(edge) => "At that size, edge {edge_name(edge, count)} would run the opposite way."
    :out_of_box(corner) => "At that size, corner {corner_name(corner)} would leave the box."
    :out_of_range(corner) =>
      "At that size, corner {corner_name(corner)} would pass the limit of 10000."
  }
}
