// The things that can be grabbed, and where they are. `scale` is the screen's pixels for each of
// the design's, since a handle has to be the same size at any zoom.
import ./corner { Corner }
import ./outline { Outline }
import ./piece { Piece }
import ./point { Point }
import ./resize_handle
import ./shape_box { ShapeBox }

// These are in the screen's pixels.
const handle_gap = 20.0
const longest_overshoot = 70.0
const shortest_splittable_edge = 64.0

pub type Grip = vertex(Int) | radius(Int) | midpoint(Int) | edge(Int) | resize
pub data Handle { key grip: Grip, point: Point }

// A radius handle that's being held, and its `leverage` when it was pressed.
pub data Pull { corner: Int, leverage: F64 }

// A radius handle is at the center of the arc that was asked for. If that's far beyond what fits,
// the handle rests nearer in, so that it can still be reached.
pub fn handles(outline: Outline, box: ShapeBox, scale: F64, pull: Pull? = none) -> List<Handle> {
  var found = List<Handle>()
  for index, edge in outline.edges {
    if edge.length * scale < shortest_splittable_edge { continue }
    found.push(Handle { grip: :midpoint(index), point: edge.along(edge.length / 2.0) })
  }

  for index, corner in outline.corners {
    found.push(Handle { grip: :vertex(index), point: corner.vertex })
    if not corner.can_be_rounded() { continue }
    point = match pull {
      some(held) if held.corner == index =>
        place_for(F64(corner.asked) / held.leverage, corner, scale)
      else => radius_handle(corner, scale)
    }

    found.push(Handle { grip: :radius(index), point })
  }

  found.push(Handle { grip: :resize, point: resize_handle.center(box, scale) })
  found
}

pub fn radius_handle(corner: Corner, scale: F64) -> Point {
  place_for(F64(corner.asked) / leverage(corner, scale), corner, scale)
}

// How many times nearer in a handle rests than its request. A pull is multiplied by the same, so
// that it starts from the request and can still reach 0.
pub fn leverage(corner: Corner, scale: F64) -> F64 {
  furthest = corner.radius() + longest_overshoot / scale / corner.depth_per_radius()
  max(F64(corner.asked) / furthest, 1.0)
}

fn place_for(radius: F64, corner: Corner, scale: F64) -> Point {
  depth = radius * corner.depth_per_radius()

  // Near the vertex it moves at half speed, so the two stay apart even when the radius is 0.
  corner.vertex + corner.bisector() * max(depth, handle_gap / scale + depth / 2.0)
}

// The radius whose place is nearest to a point. It may be negative.
pub fn radius_at(point: Point, corner: Corner, scale: F64) -> F64 {
  depth = (point - corner.vertex).dot(corner.bisector())
  min(depth, 2.0 * (depth - handle_gap / scale)) / corner.depth_per_radius()
}

// Returns what's within `reach` of a point on the screen. Handles can lie on top of each other, as
// at the end of a pill, so those of the selected corner have a slight advantage.
pub fn grip_at(
  point: Point,
  outline: Outline,
  box: ShapeBox,
  scale: F64,
  reach: F64,
  selected: Int,
) -> Grip? {
  near =
    handles(outline, box, scale).filter(handle => handle.point.distance_to(point) * scale <= reach)
  nearest = near.min_by(handle => {
    is_favored = handle.grip == :vertex(selected) or handle.grip == :radius(selected)
    (handle.point.distance_to(point) * scale + if is_favored { 0.0 } else { 2.0 }).ordered_bits()
  })

  if nearest is some(handle) { return handle.grip }

  edge =
    try outline.edges.find_where(line => Piece.line(line).distance_to(point) * scale <= reach / 2.0)
  Grip.edge(edge)
}
