// What dragging a grip does to a design.
import ./design { Design, Pixels, Spot, distance_near }
import ./grips { Grip, Pull, leverage, radius_at, radius_handle }
import ./outline { fit }
import ./point { Point }
import ./ring { after }
import ./shape_box { Extent }

// A vertex lines up with another that's within this many of the screen's pixels.
const magnet_reach = 6.0

pub type Snap = to_vertices | to_tens | free

pub data Drag { grip: Grip, pressed: Point, scale: F64 }

// `design` has to be as it was at the press, so that nothing builds up as the pointer wanders.
pub fn Drag.apply(self, edit design: Design, pointer: Point, snap: Snap) {
  claim design.border == old design.border

  // Only a radius handle changes a request, and then it changes nothing else.
  claim every i, vertex in old design.vertices {
    match @grip {
      :vertex(_) | :edge(_) | :resize => design.vertices[i].radius == vertex.radius
      :radius(index) =>
        design.vertices[i].spot == vertex.spot and (i == index or design.vertices[i] == vertex)
      :midpoint(edge) => fails or design.vertices[if i <= edge { i } else { i + 1 }] == vertex
    }
  }

  // Resize and the radius handles don't reshape.
  claim if @grip is :resize | :radius(_) { design.starting_spots() == old design.starting_spots() }

  travel = pointer - @pressed
  match @grip {
    :vertex(index) => @move_vertex(edit design, index, travel, snap)
    :radius(index) => @pull_radius(edit design, index, travel, snap)
    :edge(edge) => @push_edge(edit design, edge, travel, snap)
    :resize => design.resize(dragged_size(design.box().size(), travel))
    :midpoint(edge) => {
      design.split_edge(edge)
      @move_vertex(edit design, edge + 1, travel, snap)
    }
  }
}

// It's none unless the grip is a radius handle. `design` is as it was at the press.
pub fn Drag.pull(self, design: Design) -> Pull? {
  :radius(corner) = @grip else return none
  Pull { corner, leverage: leverage(fit(design).corners[corner], @scale) }
}

fn Drag.step(self, snap: Snap) -> Pixels {
  if snap == :to_tens { 10 } else if @scale < 8.0 { 1 } else { 0.1 }
}

fn Drag.move_vertex(self, edit design: Design, index: Int, travel: Point, snap: Snap) {
  target = design.vertices[index].spot.point() + travel
  var spot = Spot.near(target, step: @step(snap))
  if snap == :to_vertices {
    var nearest = Point(magnet_reach, magnet_reach) / @scale
    for other, vertex in design.vertices {
      if other == index { continue }
      miss = vertex.spot.point() - target
      if miss.x.abs() < nearest.x { (spot.x, nearest.x) = (vertex.spot.x, miss.x.abs()) }
      if miss.y.abs() < nearest.y { (spot.y, nearest.y) = (vertex.spot.y, miss.y.abs()) }
    }
  }

  design.move(index, spot)
}

fn Drag.pull_radius(self, edit design: Design, index: Int, travel: Point, snap: Snap) {
  corner = fit(design).corners[index]
  radius = radius_at(radius_handle(corner, @scale) + travel, corner, @scale)
  design.set_radius(index, distance_near(radius * leverage(corner, @scale), step: @step(snap)))
}

// An edge only moves at right angles to itself.
fn Drag.push_edge(self, edit design: Design, edge: Int, travel: Point, snap: Snap) {
  points = design.points()
  far = after(edge, points.size)
  across = points[edge].direction_to(points[far]).turned_right()
  shift = Spot.near(across * travel.dot(across), step: @step(snap)).point()
  for index in [edge, far] { design.move(index, Spot.near(points[index] + shift)) }
}

fn dragged_size(size: Extent, travel: Point) -> Extent {
  Extent {
    width: dragged_length(size.width, travel.x),
    height: dragged_length(size.height, travel.y),
  }
}

// A length of 0 can't be changed, and mustn't hold up the other.
fn dragged_length(length: Pixels, travel: F64) -> Pixels {
  if length == 0 { return 0 }
  Pixels((F64(length) + travel).round().to_int() else panic("the pointer isn't anywhere"))
}
