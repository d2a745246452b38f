// Points and directions, in pixels. As on a screen, y grows downward, so a positive angle turns
// clockwise.

pub data Point { x: F64, y: F64 }
pub Point is vector

pub fn Point.new(x: F64, y: F64) -> Point { Point { x, y } }

pub fn Point.at_angle(angle: F64) -> Point { Point(angle.cos(), angle.sin()) }

pub fn Point.angle(self) -> F64 { @y.atan2(@x) }

pub fn Point.dot(self, other: Point) -> F64 { @x * other.x + @y * other.y }

pub fn Point.cross(self, other: Point) -> F64 { @x * other.y - @y * other.x }

pub fn Point.length(self) -> F64 { @dot(self).sqrt() }

pub fn Point.distance_to(self, other: Point) -> F64 { (other - self).length() }

// The two points must differ.
pub fn Point.direction_to(self, other: Point) -> Point { (other - self) / @distance_to(other) }

pub fn Point.halfway_to(self, other: Point) -> Point { (self + other) / 2.0 }

pub fn Point.turned_right(self) -> Point { Point(-@y, @x) }

// The angle from this direction to another, the short way around.
pub fn Point.turn_to(self, other: Point) -> F64 { @cross(other).atan2(@dot(other)) }

pub data Bounds { low: Point, high: Point }

pub fn Bounds.around(points: [Point]) -> Bounds {
  require not points.is_empty()

  var low = points[0], high = points[0]
  for point in points {
    low = Point(min(low.x, point.x), min(low.y, point.y))
    high = Point(max(high.x, point.x), max(high.y, point.y))
  }

  Bounds { low, high }
}

pub fn Bounds.about(middle: Point, half: Point) -> Bounds {
  Bounds { low: middle - half, high: middle + half }
}

pub fn Bounds.extent(self) -> Point { @high - @low }

pub fn Bounds.middle(self) -> Point { @low.halfway_to(@high) }

pub fn Bounds.is_within(self, gap: F64, other: Bounds) -> Bool {
  @low.x <= other.high.x + gap
    and other.low.x <= @high.x + gap
    and @low.y <= other.high.y + gap
    and other.low.y <= @high.y + gap
}

// Two that only touch don't overlap.
pub fn Bounds.overlaps(self, other: Bounds) -> Bool {
  not (@high.x <= other.low.x
    or other.high.x <= @low.x
    or @high.y <= other.low.y
    or other.high.y <= @low.y)
}

pub fn Bounds.contains(self, other: Bounds) -> Bool {
  @low.x <= other.low.x
    and other.high.x <= @high.x
    and @low.y <= other.low.y
    and other.high.y <= @high.y
}
