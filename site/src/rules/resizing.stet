// Where the corners go at another size, and why a size may be refused.
import ./design { Coordinate, Pixels, Spot, max_pixels }
import ./pins { Axis, Pin, Pins }
import ./ring { after }
import ./shape_box { Extent, ShapeBox, Span }
import ./words { corner_name, edge_name }

pub const what_a_size_takes = "Enter a number above 0, with at most two decimals."

pub type Misfit =
  | not_above_zero
  | flat(Axis)
  | collapsed(edge: Int)
  | reversed(edge: Int)
  | out_of_box(corner: Int)
  | out_of_range(corner: Int)

// Where a corner would go, in hundredths of a pixel. Any size can be typed, so it may be far off.
data Landing { x: i128, y: i128 }

// `start` is the shape as it was last reshaped, and `pins` are its corners' own.
pub fn resized(start: [Spot], pins: [Pins], size: Extent) -> List<Spot> {
  require not start.is_empty() and pins.size == start.size

  spec was = ShapeBox.around(start)
  claim never panics
  claim if succeeds { result.size == start.size }

  // The box is exactly the size that was asked for, and its top left hasn't moved.
  claim if succeeds { is_stretched(was, ShapeBox.around(result), size) }

  // Every corner is where its pins say.
  claim if succeeds {
    every i, spot in start {
      keeps_to(pins[i].across, was.across, spot.x.units, size.width.units, result[i].x.units)
        and keeps_to(pins[i].down, was.down, spot.y.units, size.height.units, result[i].y.units)
    }
  }

  // No edge vanishes or turns back.
  claim if succeeds {
    every i in 0..start.size {
      next = after(i, start.size)
      result[i] != result[next]
        and keeps_order(start[i].x, start[next].x, result[i].x, result[next].x)
        and keeps_order(start[i].y, start[next].y, result[i].y, result[next].y)
    }
  }

  // A size is refused for these reasons alone.
  claim succeeds
    == (can_become(was.across, size.width)
      and can_become(was.down, size.height)
      and every i in 0..start.size {
        next = after(i, start.size)
        (from, to) =
          (landing(was, start[i], pins[i], size), landing(was, start[next], pins[next], size))
        from != to
          and not is_reversed(start[i], start[next], from, to)
          and was.across.low.units
            <= from.x
            <= min(was.across.low.units + size.width.units, 1_000_000)
          and was.down.low.units <= from.y <= min(was.down.low.units + size.height.units, 1_000_000)
      })

  // At its own size, a shape is just as it was.
  claim if succeeds and size == was.size() { result == start }
  claim if size == was.size()
      and every i in 0..start.size { start[i] != start[after(i, start.size)] } {
    succeeds
  }

  box = ShapeBox.around(start)
  check_length(:across, box.across.length(), size.width)
  check_length(:down, box.down.length(), size.height)
  landings = List.filled_by(start.size, i => landing(box, start[i], pins[i], size))
  for edge in 0..start.size {
    invariant every i in 0..edge {
      j = after(i, start.size)
      landings[i] != landings[j] and not is_reversed(start[i], start[j], landings[i], landings[j])
    }

    next = after(edge, start.size)
    if landings[edge] == landings[next] { fail Misfit.collapsed(edge) }
    if is_reversed(start[edge], start[next], landings[edge], landings[next]) {
      fail Misfit.reversed(edge)
    }
  }

  for corner, it in landings {
    if not is_inside(box, size, it) { fail Misfit.out_of_box(corner) }
    if max(it.x, it.y) > max_pixels.units { fail Misfit.out_of_range(corner) }
  }

  spots = List.filled_by(start.size, i => landings[i].spot())
  prove every i, it in landings { spots[i].x.units == it.x and spots[i].y.units == it.y }

  // The corners that were on the old box's sides are on the new one's.
  spec (left, top) = (box.across.low, box.down.low)
  prove every i, spot in start {
    (if spot.x == left { spots[i].x == left })
      and (if spot.y == top { spots[i].y == top })
      and (if spot.x == box.across.high { spots[i].x - left == size.width })
      and (if spot.y == box.down.high { spots[i].y - top == size.height })
  }

  prove every spot in spots {
    0 <= spot.x - left <= size.width and 0 <= spot.y - top <= size.height
  }

  spots
}

pub spec fn is_stretched(was: ShapeBox, now: ShapeBox, size: Extent) -> Bool {
  now.across.low == was.across.low
    and now.down.low == was.down.low
    and now.across.high - now.across.low == size.width
    and now.down.high - now.down.low == size.height
}

// Whether a corner that was at `from` belongs at `to`, once its span has this length. All are in
// hundredths. Where it's rounded, it's less than half of one short, or at most half of one over.
spec fn keeps_to(own: Pin, span: Span, from: Int, length: Int, to: Int) -> Bool {
  (low, old_length) = (span.low.units, span.high.units - span.low.units)
  (old_offset, offset) = (from - low, to - low)
  if old_offset == 0 { return offset == 0 }
  if old_offset == old_length { return offset == length }
  match own {
    :start => offset == old_offset
    :end => length - offset == old_length - old_offset
    :middle => -1 < (2 * offset - length) - (2 * old_offset - old_length) <= 1
    :scale => -old_length < 2 * (offset * old_length - old_offset * length) <= old_length
  }
}

spec fn can_become(span: Span, length: Pixels) -> Bool {
  length == span.high - span.low or (length > 0 and span.high != span.low)
}

spec fn keeps_order(first: Pixels, second: Pixels, new_first: Pixels, new_second: Pixels) -> Bool {
  (if first < second { new_first <= new_second })
    and (if first > second { new_first >= new_second })
}

// A shape that's flat along one axis can still be resized along the other.
fn check_length(axis: Axis, was: Pixels, length: Pixels) {
  if length == was { return }
  if length <= 0 { fail Misfit.not_above_zero }
  if was == 0 { fail Misfit.flat(axis) }
}

fn landing(box: ShapeBox, spot: Spot, own: Pins, size: Extent) -> Landing {
  require box.across.low <= spot.x <= box.across.high and box.down.low <= spot.y <= box.down.high

  claim if can_become(box.across, size.width) {
    keeps_to(own.across, box.across, spot.x.units, size.width.units, result.x)
  }

  claim if can_become(box.down, size.height) {
    keeps_to(own.down, box.down, spot.y.units, size.height.units, result.y)
  }

  claim if size == box.size() { result == Landing { x: spot.x.units, y: spot.y.units } }

  pins = box.pins_at(spot, own)
  Landing {
    x: follow(box.across, spot.x, pins.across, size.width),
    y: follow(box.down, spot.y, pins.down, size.height),
  }
}

// Where a place goes when its span is given another length.
fn follow(span: Span, place: Coordinate, pin: Pin, length: Pixels) -> i128 {
  require pin != :scale or span.low < span.high

  (was, offset) = (i128(span.length().units), i128((place - span.low).units))
  growth = i128(length.units) - was
  shift = match pin {
    :start => i128(0)
    :middle => rounded(growth, 2)
    :end => growth
    :scale => rounded(growth * offset, was)
  }

  i128(place.units) + shift
}

// Halves go up, which is right or down.
fn rounded(numerator: i128, denominator: i128) -> i128 {
  // The longest length that can be typed, times the furthest offset, is well within this.
  require -(1 << 100) < numerator < (1 << 100) and 0 < denominator < (1 << 100)

  claim -denominator < 2 * (result * denominator - numerator) <= denominator

  (2 * numerator + denominator).floor_div(2 * denominator)
}

fn Landing.spot(self) -> Spot {
  claim result.x.units == @x and result.y.units == @y

  Spot { x: Pixels.units(Int(@x)), y: Pixels.units(Int(@y)) }
}

fn is_reversed(from: Spot, to: Spot, new_from: Landing, new_to: Landing) -> Bool {
  claim result
    == ((to.x - from.x).units * (new_to.x - new_from.x) < 0
      or (to.y - from.y).units * (new_to.y - new_from.y) < 0)

  (from.x < to.x and new_from.x > new_to.x)
    or (from.x > to.x and new_from.x < new_to.x)
    or (from.y < to.y and new_from.y > new_to.y)
    or (from.y > to.y and new_from.y < new_to.y)
}

fn is_inside(box: ShapeBox, size: Extent, landing: Landing) -> Bool {
  0 <= landing.x - box.across.low.units <= size.width.units
    and 0 <= landing.y - box.down.low.units <= size.height.units
}

// `count` is how many corners the shape has.
pub fn Misfit.message(self, count: Int) -> Text {
  match self {
    :not_above_zero => what_a_size_takes
    :flat(axis) => "A {axis.length_name} of 0 can't be changed. Move a corner first."
    :collapsed(edge) =>
      "At that size, the ends of edge {edge_name(edge, count)} would land on one spot."
    :reversed(edge) => "At that size, edge {edge_name(edge, count)} would run the opposite way."
    :out_of_box(corner) => "At that size, corner {corner_name(corner)} would leave the box."
    :out_of_range(corner) =>
      "At that size, corner {corner_name(corner)} would pass the limit of 10000."
  }
}
