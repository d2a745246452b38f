// The lines and arcs that outlines are made of. A piece keeps its direction even if it has no
// length, so a sharp corner is just an arc whose radius is 0.
import math { pi, tau }
import ./point { Bounds, Point }

// Slivers that are too short to export are dropped, so a joint may be out by this much.
pub const widest_gap = 0.01

pub data Line { from: Point, heading: Point, length: F64 }
pub data Arc { center: Point, radius: F64, start_angle: F64, sweep: F64 }
pub type Piece = line(Line) | arc(Arc)

pub fn Line.between(from: Point, to: Point) -> Line {
  Line { from, heading: from.direction_to(to), length: from.distance_to(to) }
}

pub fn Line.along(self, distance: F64) -> Point { @from + @heading * distance }

fn Arc.at_angle(self, angle: F64) -> Point { @center + Point.at_angle(angle) * @radius }

pub fn Piece.length(self) -> F64 {
  match self {
    :line(line) => line.length
    :arc(arc) => arc.radius * arc.sweep.abs()
  }
}

// How far it turns clockwise.
pub fn Piece.turn(self) -> F64 {
  if self is :arc(arc) { arc.sweep } else { 0.0 }
}

// The point that's a fraction of the way from the start, at 0, to the end, at 1.
pub fn Piece.at(self, fraction: F64) -> Point {
  match self {
    :line(line) => line.along(line.length * fraction)
    :arc(arc) => arc.at_angle(arc.start_angle + arc.sweep * fraction)
  }
}

pub fn Piece.start(self) -> Point { @at(0.0) }

pub fn Piece.end(self) -> Point { @at(1.0) }

// The part between two fractions.
pub fn Piece.between(self, from: F64, to: F64) -> Piece {
  match self {
    :line(line) => :line(Line { ..line, from: @at(from), length: line.length * (to - from) })
    :arc(arc) => :arc(Arc {
      ..arc,
      start_angle: arc.start_angle + arc.sweep * from,
      sweep: arc.sweep * (to - from),
    })
  }
}

pub fn Piece.halves(self) -> List<Piece> { [@between(0.0, 0.5), @between(0.5, 1.0)] }

pub fn Piece.fraction_nearest(self, point: Point) -> F64 {
  if @length() == 0.0 { return 0.0 }
  fraction = match self {
    :line(line) => (point - line.from).dot(line.heading) / line.length
    :arc(arc) => {
      middle = Point.at_angle(arc.start_angle + arc.sweep / 2.0)
      0.5 + middle.turn_to(point - arc.center) / arc.sweep
    }
  }

  fraction.clamp(0.0, 1.0)
}

pub fn Piece.distance_to(self, point: Point) -> F64 {
  @at(@fraction_nearest(point)).distance_to(point)
}

// How far it gets from a piece that has much the same ends and bows the same way. Between two arcs,
// that's at an end or on the line through their centers.
pub fn Piece.strays_from(self, other: Piece) -> F64 {
  var fractions: List<F64> = [0.0, 0.5, 1.0]
  if (self, other) is (:arc(mine), :arc(theirs)) {
    toward = theirs.center - mine.center
    fractions += [mine.center + toward, mine.center - toward].map(it => @fraction_nearest(it))
  }

  var furthest = 0.0
  for fraction in fractions { furthest = max(furthest, other.distance_to(@at(fraction))) }
  furthest
}

// The parallel piece that's `distance` to its right. An arc that's moved past its own center gets a
// negative radius, and so a negative length.
pub fn Piece.moved_right(self, distance: F64) -> Piece {
  match self {
    :line(line) => :line(Line { ..line, from: line.from + line.heading.turned_right() * distance })
    :arc(arc) => :arc(Arc { ..arc, radius: arc.radius - distance * arc.sweep.sign() })
  }
}

// Its ends, and wherever it reaches furthest to each side.
pub fn Piece.extremes(self) -> List<Point> {
  var points: List<Point> = [@start(), @end()]
  :arc(arc) = self else return points
  for quarter in 0..4 {
    angle = F64(quarter) * pi / 2.0
    turned = ((angle - arc.start_angle) * arc.sweep.sign()).floor_mod(tau)
    if turned < arc.sweep.abs() { points.push(arc.at_angle(angle)) }
  }

  points
}

pub fn bounds_of(pieces: [Piece]) -> Bounds {
  Bounds.around(pieces.flat_map(piece => piece.extremes()))
}

// A shorter piece is a sliver, which is left out of the drawing and of every export.
pub fn Piece.is_visible(self) -> Bool { @length() >= 0.002 }
