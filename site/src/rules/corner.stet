// One corner of a polygon, and the arc that's tangent to both of its edges.
import math { pi }
import ./design { Distance }
import ./piece { Arc, Piece }
import ./point { Point }
import ./words { short_beside }

// No arc fits where the edges are in line, or where one folds back along the other.
pub type Bend = outward | inward | straight | folded

pub data Corner {
  vertex: Point,
  heading: Point,  // The direction of the edge that arrives.
  turn: F64,       // How far the outline turns clockwise here.
  bend: Bend,
  asked: Distance,
  squeeze: Squeeze? = none,
  needle_tangent: F64? = none,  // Its reach per radius, if the turn is too coarse to give that.
}

// An edge that's too short for what a corner asked, and the radius that it leaves room for.
pub data Squeeze { edge: Int, radius: F64 }

// `turn` is measured toward the inside of the shape.
pub fn Bend.of_turn(turn: F64) -> Bend {
  if turn.abs() < 1e-9 { return :straight }
  if turn.abs() > pi - 1e-4 { return :folded }
  if turn > 0.0 { :outward } else { :inward }
}

pub fn Corner.can_be_rounded(self) -> Bool { @bend is :outward | :inward }

// The radius that's drawn.
pub fn Corner.radius(self) -> F64 {
  claim if @can_be_rounded() and @squeeze is none { identical(result, F64(@asked)) }

  if not @can_be_rounded() { return 0.0 }
  @squeeze?.radius else F64(@asked)
}

// A radius that's been squeezed never reads the same as its request.
pub fn Corner.radius_text(self) -> Text { short_beside(@radius(), F64(@asked)) }

// How much of each edge an arc uses for every pixel of its radius.
pub fn Corner.reach_per_radius(self) -> F64 {
  if @can_be_rounded() { @needle_tangent else (@turn.abs() / 2.0).tan() } else { 0.0 }
}

pub fn Corner.reach(self) -> F64 { @radius() * @reach_per_radius() }

pub fn Corner.asked_reach(self) -> F64 { F64(@asked) * @reach_per_radius() }

// The direction from the vertex to the center of its arc.
pub fn Corner.bisector(self) -> Point {
  Point.at_angle(@heading.angle() + @turn / 2.0).turned_right() * @turn.sign()
}

// How far the center is from the vertex for every pixel of radius.
pub fn Corner.depth_per_radius(self) -> F64 { 1.0 / (@turn / 2.0).cos() }

pub fn Corner.arc(self, radius: F64) -> Piece {
  start = @vertex - @heading * (radius * @reach_per_radius())
  to_center = @heading.turned_right() * @turn.sign()
  :arc(Arc {
    center: start + to_center * radius,
    radius,
    start_angle: (-to_center).angle(),
    sweep: @turn,
  })
}

// The angle between its two edges.
pub fn Corner.degrees(self) -> F64 { (pi - @turn.abs()).to_degrees() }
