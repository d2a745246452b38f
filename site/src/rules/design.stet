// What the designer has asked for. Nothing that's been fitted is ever written back here, which is
// how a radius comes back when there's room. The numbers are decimals, so they're kept exactly.
import json { Json }
import ./pins { Axis, Pin, Pins }
import ./point { Point }
import ./resizing { is_stretched, resized }
import ./ring { after, before }
import ./shape_box { Extent, ShapeBox }

part design_proof

// Every two pieces of an outline are compared at each step of a drag, so there has to be a limit.
pub const max_corners = 100

pub type Pixels = Decimal(2)

pub const max_pixels: Pixels = 10_000

pub type Coordinate = Pixels
  where -max_pixels <= it <= max_pixels, "Enter a number from -10000 to 10000."

pub type Distance = Pixels where 0 <= it <= max_pixels, "Enter a number from 0 to 10000."

pub data Spot is Json { x: Coordinate, y: Coordinate }
pub data Vertex is Json { spot: Spot, radius: Distance, pins: Pins = Pins {} }

pub table Refusal | message: Str {
  same_spot       | "Two neighboring corners can't be on the same spot."
  too_few         | "A shape needs at least three corners."
  too_many        | "A shape can have at most 100 corners."
}

pub type Design {
  pub readonly vertices: List<Vertex>,
  pub readonly border: Distance,
  // Where the corners were when it was last reshaped, if it's now at another size.
  resized_from: List<Spot>? = none,
}
  claim 3 <= @vertices.size <= max_corners
  claim has_no_empty_edge(@vertices)
  claim if @resized_from is some(start) {
    follows_from(start, @vertices.map(it => it.pins), @vertices.map(it => it.spot))
  }

pub Design is Json

// An edge with no length would have no direction for an arc to be tangent to.
fn has_no_empty_edge(vertices: [Vertex]) -> Bool {
  claim result
    == every i in 0..vertices.size { vertices[i].spot != vertices[after(i, vertices.size)].spot }

  for index, vertex in vertices {
    if vertex.spot == vertices[after(index, vertices.size)].spot { return false }
  }

  true
}

// Whether these are just the spots that a starting shape has at some other size.
fn follows_from(start: [Spot], pins: [Pins], spots: [Spot]) -> Bool {
  if spots.is_empty() or start.size != spots.size or pins.size != spots.size { return false }
  wanted = resized(start, pins, ShapeBox.around(spots).size()) catch _ { return false }
  wanted == spots and start != spots
}

pub fn Design.new(take vertices: List<Vertex>, border: Distance) -> Design {
  claim succeeds == (3 <= vertices.size <= 100 and has_no_empty_edge(vertices))
  claim if succeeds { result.vertices == vertices and result.border == border }
  claim if succeeds { result.resized_from is none }

  if vertices.size < 3 { fail Refusal.too_few }
  if vertices.size > max_corners { fail Refusal.too_many }
  if not has_no_empty_edge(vertices) { fail Refusal.same_spot }
  Design { vertices, border }
}

pub fn Design.move(edit self, index: Int, spot: Spot) {
  require 0 <= index < @vertices.size

  claim @vertices.size == old @vertices.size
  claim every i, vertex in old @vertices { @vertices[i].radius == vertex.radius }
  claim every i, vertex in old @vertices { i == index or @vertices[i] == vertex }
  claim @border == old @border
  claim if fails { self == old self } else { @vertices[index].spot == spot }

  claim @pins() == old @pins()
  claim if @spots() == old @spots() { self == old self } else { @resized_from is none }

  // Only a neighbor's spot is refused.
  claim fails
    == (spot == old @vertices[before(index, @vertices.size)].spot
      or spot == old @vertices[after(index, @vertices.size)].spot)

  count = @vertices.size
  if spot == @vertices[before(index, count)].spot or spot == @vertices[after(index, count)].spot {
    fail Refusal.same_spot
  }

  if spot == @vertices[index].spot { return }
  @resized_from = none
  @vertices[index].spot = spot
}

pub fn Design.set_radius(edit self, index: Int, radius: Distance) {
  require 0 <= index < @vertices.size

  claim @vertices.size == old @vertices.size and @border == old @border
  claim every i, vertex in old @vertices {
    @vertices[i] == if i == index { Vertex { ..vertex, radius } } else { vertex }
  }

  claim @starting_spots() == old @starting_spots()

  @vertices[index].radius = radius
}

pub fn Design.set_every_radius(edit self, radius: Distance) {
  claim @vertices.size == old @vertices.size and @border == old @border
  claim every i, vertex in old @vertices { @vertices[i] == Vertex { ..vertex, radius } }
  claim @starting_spots() == old @starting_spots()

  for index in 0..@vertices.size { @set_radius(index, radius) }
}

pub fn Design.set_border(edit self, border: Distance) {
  claim @vertices == old @vertices and @border == border
  claim @starting_spots() == old @starting_spots()

  @border = border
}

pub fn Design.set_pin(edit self, index: Int, axis: Axis, pin: Pin) {
  require 0 <= index < @vertices.size

  // It moves nothing, and only counts as reshaping if the pin is another one.
  claim @vertices.size == old @vertices.size and @border == old @border
  claim every i, vertex in old @vertices {
    pins = if i == index { vertex.pins.with_pin(axis, pin) } else { vertex.pins }
    @vertices[i] == Vertex { ..vertex, pins }
  }

  claim if @vertices == old @vertices { self == old self } else { @resized_from is none }

  if pin == @vertices[index].pins.along(axis) { return }
  @resized_from = none
  @vertices[index].pins = @vertices[index].pins.with_pin(axis, pin)
}

pub fn Design.resize(edit self, size: Extent) {
  claim if fails { self == old self }
  claim if resized(old @starting_spots(), old @pins(), size) returns wanted {
    succeeds and @spots() == wanted
  } else {
    fails
  }

  claim if succeeds { is_stretched(old @box(), @box(), size) }

  // Nothing changes but where the corners are.
  claim @vertices.size == old @vertices.size and @border == old @border
  claim every i, vertex in old @vertices {
    @vertices[i].radius == vertex.radius and @vertices[i].pins == vertex.pins
  }

  claim @starting_spots() == old @starting_spots()

  start = @starting_spots()
  proof keeps_top_left(self)
  spots = resized(start, @pins(), size)
  vertices = List.filled_by(spots.size, i => Vertex { ..@vertices[i], spot: spots[i] })
  prove vertices.map(it => it.spot) == spots and vertices.map(it => it.pins) == @pins()
  prove ShapeBox.around(spots).size() == size
  self = Design {
    vertices,
    border: @border,
    resized_from: if spots == start { none } else { start },
  }
}

// Adds a corner in the middle of an edge, with the radius of the corner before it, and the pins
// that its neighbors share.
pub fn Design.split_edge(edit self, edge: Int) {
  require 0 <= edge < @vertices.size

  claim @border == old @border
  claim if fails { self == old self } else { @vertices.size == old @vertices.size + 1 }
  claim if succeeds { @vertices[edge + 1].radius == @vertices[edge].radius }
  claim if succeeds { @resized_from is none }
  claim if succeeds {
    every i, vertex in old @vertices {
      @vertices[if i <= edge { i } else { i + 1 }] == vertex
    }
  }

  if @vertices.size == max_corners { fail Refusal.too_many }
  (from, to) = (@vertices[edge], @vertices[after(edge, @vertices.size)])
  spot = Spot.near(from.spot.point().halfway_to(to.spot.point()))
  if spot == from.spot or spot == to.spot { fail Refusal.same_spot }
  box = @box()
  pins = box.pins_at(from.spot, from.pins).shared_with(box.pins_at(to.spot, to.pins))
  @resized_from = none
  @vertices.insert(edge + 1, Vertex { ..from, spot, pins })
}

pub fn Design.remove(edit self, index: Int) {
  require 0 <= index < @vertices.size

  claim @border == old @border
  claim if fails { self == old self }
  claim if succeeds {
    @vertices == (old @vertices)[..index] + (old @vertices)[index + 1..]
  }

  claim if succeeds { @resized_from is none }

  // It's only refused for a triangle, or if the two neighbors are on one spot.
  claim fails
    == old (@vertices.size == 3
      or @vertices[before(index, @vertices.size)].spot
        == @vertices[after(index, @vertices.size)].spot)

  var rest = copy @vertices
  _ = rest.remove(index)
  self = Design(rest, @border)
}

pub fn Design.spots(self) -> List<Spot> { @vertices.map(vertex => vertex.spot) }

pub fn Design.pins(self) -> List<Pins> { @vertices.map(vertex => vertex.pins) }

// The corners as they were when it was last reshaped, which every size is worked out from.
pub fn Design.starting_spots(self) -> List<Spot> { @resized_from else @spots() }

pub fn Design.box(self) -> ShapeBox { ShapeBox.around(@spots()) }

pub fn Design.starting_box(self) -> ShapeBox { ShapeBox.around(@starting_spots()) }

// The pins that a resize would go by.
pub fn Design.pins_in_force(self, index: Int) -> Pins {
  @starting_box().pins_at(@starting_spots()[index], @vertices[index].pins)
}

pub fn Design.points(self) -> List<Point> { @vertices.map(vertex => vertex.spot.point()) }

pub fn Spot.point(self) -> Point { Point(F64(@x), F64(@y)) }

// The nearest spot on a grid whose lines are `step` apart.
pub fn Spot.near(point: Point, step: Pixels = 0.01) -> Spot {
  Spot { x: snapped(point.x, step), y: snapped(point.y, step) }
}

pub fn distance_near(value: F64, step: Pixels = 0.01) -> Distance { max(snapped(value, step), 0) }

fn snapped(value: F64, step: Pixels) -> Coordinate {
  units = (value / F64(step)).round() * F64(step.units)
  Pixels.units(units.to_int_clamped(-max_pixels.units, max_pixels.units))
}
