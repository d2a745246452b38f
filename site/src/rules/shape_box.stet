// The smallest upright rectangle round a shape's corners. Unlike a Bounds, it's exact.
import ./design { Coordinate, Pixels, Spot }
import ./pins { Axis, Pin, Pins }
import ./point { Bounds, Point }

pub data Span { low: Coordinate, high: Coordinate }
pub data ShapeBox { across: Span, down: Span }
pub data Extent { width: Pixels, height: Pixels }

pub fn ShapeBox.around(spots: [Spot]) -> ShapeBox {
  require not spots.is_empty()

  claim is_box_of(result, spots)

  ShapeBox {
    across: Span.around(spots.map(spot => spot.x)),
    down: Span.around(spots.map(spot => spot.y)),
  }
}

// Every corner is inside it, and each of its sides has one.
pub spec fn is_box_of(box: ShapeBox, spots: [Spot]) -> Bool {
  (every spot in spots {
    box.across.low <= spot.x <= box.across.high and box.down.low <= spot.y <= box.down.high
  })
    and (any spot in spots { spot.x == box.across.low })
    and (any spot in spots { spot.x == box.across.high })
    and (any spot in spots { spot.y == box.down.low })
    and (any spot in spots { spot.y == box.down.high })
}

fn Span.around(places: [Coordinate]) -> Span {
  require not places.is_empty()

  claim every place in places { result.low <= place <= result.high }
  claim places.has(result.low) and places.has(result.high)

  var low = places[0], high = places[0]
  for place in places { (low, high) = (min(low, place), max(high, place)) }
  Span { low, high }
}

pub fn Span.length(self) -> Pixels { @high - @low }

pub fn ShapeBox.size(self) -> Extent { Extent { width: @across.length(), height: @down.length() } }

// The same box in floats, for drawing.
pub fn ShapeBox.bounds(self) -> Bounds {
  Bounds {
    low: Point(F64(@across.low), F64(@down.low)),
    high: Point(F64(@across.high), F64(@down.high)),
  }
}

// The side that a place is on, if it's on one.
pub fn Span.side_at(self, place: Coordinate) -> Pin? {
  if place == @low { :start } else if place == @high { :end } else { none }
}

// The names of the sides that a spot is on.
pub fn ShapeBox.sides_at(self, spot: Spot) -> List<Text> {
  sides = [@across.side_at(spot.x)?.across, @down.side_at(spot.y)?.down]
  sides.filter_map(side => side?.lower_ascii())
}

// A corner that's on a side counts as pinned to that side, whatever its own pin is.
pub fn ShapeBox.pins_at(self, spot: Spot, own: Pins) -> Pins {
  Pins {
    across: @across.side_at(spot.x) else own.across,
    down: @down.side_at(spot.y) else own.down,
  }
}

pub fn Extent.along(self, axis: Axis) -> Pixels {
  if axis == :across { @width } else { @height }
}

pub fn Extent.with_length(self, axis: Axis, length: Pixels) -> Extent {
  if axis == :across { Extent { ..self, width: length } } else { Extent { ..self, height: length } }
}

pub fn Extent.point(self) -> Point { Point(F64(@width), F64(@height)) }
