// The things that can be grabbed, and where they are. `scale` is the screen's pixels for each of
// the design's, since a handle has to be the same size at any zoom.
import ./corner { Corner }
import ./outline { Outline }
import ./piece { Piece }
import ./point { Point }

// These are in the screen's pixels.
const handle_gap = 20.0
const longest_overshoot = 70.0
const shortest_splittable_edge = 64.0

pub type Grip = vertex(Int) | radius(Int) | midpoint(Int) | edge(Int)
pub data Handle { key grip: Grip, point: Point }

// A radius handle is at the center of the arc that was asked for. If that's far beyond what fits,
// the handle rests nearer in, so that it can still be reached.
pub fn handles(outline: Outline, scale: F64, held: Grip? = none) -> List<Handle> {
  var found = List<Handle>()
  for index, edge in outline.edges {
    if edge.length * scale < shortest_splittable_edge { continue }
    found.push(Handle { grip: :midpoint(index), point: edge.along(edge.length / 2.0) })
  }

  for index, corner in outline.corners {
    found.push(Handle { grip: :vertex(index), point: corner.vertex })
    if not corner.can_be_rounded() { continue }
    grip = Grip.radius(index)
    found.push(Handle { grip, point: radius_handle(corner, scale, is_held: held == grip) })
  }

  found
}

pub fn radius_handle(corner: Corner, scale: F64, is_held: Bool = false) -> Point {
  var depth = F64(corner.asked) * corner.depth_per_radius()
  if not is_held {
    depth = min(depth, corner.radius() * corner.depth_per_radius() + longest_overshoot / scale)
  }

  // Near the vertex it moves at half speed, so the two stay apart even when the radius is 0.
  corner.vertex + corner.bisector() * max(depth, handle_gap / scale + depth / 2.0)
}

// The radius whose handle, while it's held, is nearest to a point. It may be negative.
pub fn radius_at(point: Point, corner: Corner, scale: F64) -> F64 {
  depth = (point - corner.vertex).dot(corner.bisector())
  min(depth, 2.0 * (depth - handle_gap / scale)) / corner.depth_per_radius()
}

// Returns what's within `reach` of a point on the screen. Handles can lie on top of each other, as
// at the end of a pill, so those of the selected corner have a slight advantage.
pub fn grip_at(point: Point, outline: Outline, scale: F64, reach: F64, selected: Int) -> Grip? {
  near = handles(outline, scale).filter(handle => handle.point.distance_to(point) * scale <= reach)
  nearest = near.min_by(handle => {
    is_favored = handle.grip == :vertex(selected) or handle.grip == :radius(selected)
    (handle.point.distance_to(point) * scale + if is_favored { 0.0 } else { 2.0 }).ordered_bits()
  })

  if nearest is some(handle) { return handle.grip }

  edge =
    try outline.edges.find_where(line => Piece.line(line).distance_to(point) * scale <= reach / 2.0)
  Grip.edge(edge)
}
