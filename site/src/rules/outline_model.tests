// An exact model of who is squeezed, and by which edges. At right angles a radius needs just its
// own length of each edge, so for a flight of stairs everything is a fraction of whole hundredths.
import random
import ./crowding { crowded_edges, explain }
import ./design { Design, Pixels, Spot, Vertex }
import ./outline { fit }
import ./samples { Scribble, scribble }

data Fraction { top: i128, bottom: i128 }

fn Fraction.new(top: i128, bottom: i128) -> Fraction {
  var a = top.abs(), b = bottom
  while b != 0 { (a, b) = (b, a % b) }
  Fraction { top: top / a, bottom: bottom / a }
}

fn Fraction.minus(self, other: Fraction) -> Fraction {
  Fraction(@top * other.bottom - other.top * @bottom, @bottom * other.bottom)
}

fn Fraction.is_under(self, other: Fraction) -> Bool { @top * other.bottom < other.top * @bottom }

// Edge i runs from corner i to the next.
data Stairs { design: Design, edges: List<Int>, wants: List<Int> }

// Each corner is planned a radius, and most edges are just long enough for two of those. So there
// are many ties and exact fits, and long rows of corners that each get what the last one left.
fn stairs(seed: u32) -> Stairs {
  var rng = random.new(seed)
  count = 2 * (1 + rng.below([3, 10, 49][rng.below(3)]))
  (grain, spread) = [(5, 2000), (500, 20), (1000, 3)][rng.below(3)]
  var planned = List.filled_by(count + 1, _ => grain * (1 + rng.below(spread)))
  is_one_row = rng.below(2) == 0
  if is_one_row { planned.sort() }
  if rng.below(2) == 0 { planned[0] = 0 }
  var wants = planned.map(radius => {
    if radius == 0 {
      0
    } else if is_one_row and rng.below(count) > 1 {
      100_000
    } else {
      [radius, radius, radius + 1, 2 * radius, 2 * radius, 100_000, 0][rng.below(7)]
    }
  })

  var edges = List.filled_by(count, i => planned[i] + planned[i + 1])
  edges[rng.below(count)] += 5 * rng.below(2)

  // Some are on a slant of 3 in 4, which keeps the corners on whole hundredths.
  (cos, sin) = [(5, 0), (4, 3)][rng.below(2)]
  var across = 0, down = 0, spots: List<(Int, Int)> = [(0, 0)]
  for i, length in edges {
    if i % 2 == 0 { across += length } else { down += length }
    spots.push((across, down))
  }

  spots.push((0, down))
  edges += [across, down]
  wants.push(0)
  (left, top) = (-rng.below(500_000), -rng.below(500_000))
  vertices = List.filled_by(spots.size, i => {
    (x, y) = spots[i]
    Vertex {
      spot: Spot {
        x: Pixels.units(left + (x * cos - y * sin) / 5),
        y: Pixels.units(top + (x * sin + y * cos) / 5),
      },
      radius: Pixels.units(wants[i]),
    }
  })

  Stairs { design: Design(vertices, 0) catch refusal { panic("{refusal.message}") }, edges, wants }
}

fn Stairs.ends(self, edge: Int) -> List<Int> { [edge, (edge + 1) % @edges.size] }

fn Stairs.spare(self, edge: Int, corners: [Int], radii: [Fraction]) -> Fraction {
  var left = Fraction(@edges[edge], 1)
  for corner in corners { left = left.minus(radii[corner]) }
  left
}

// All the arcs grow together, and those at the ends of an edge stop when it fills.
fn Stairs.radii(self) -> List<Fraction> {
  var radii = @wants.map(want => Fraction(want, 1)), is_stopped = List.filled(@wants.size, false)
  loop {
    var fullest: Int? = none, scale = Fraction(1, 1)
    for edge in 0..@edges.size {
      wanted = @ends(edge).filter(i => not is_stopped[i]).sum(i => @wants[i])
      if wanted == 0 { continue }
      left = @spare(edge, @ends(edge).filter(i => is_stopped[i]), radii)
      here = Fraction(left.top, left.bottom * wanted)
      if here.is_under(scale) { (fullest, scale) = (edge, here) }
    }

    for i in @ends(fullest else return radii) {
      if not is_stopped[i] { radii[i] = Fraction(scale.top * @wants[i], scale.bottom) }
      is_stopped[i] = true
    }
  }
}

fn Stairs.is_squeezed(self, corner: Int, radii: [Fraction]) -> Bool {
  radii[corner].is_under(Fraction(@wants[corner], 1))
}

test "a corner is squeezed just when it has no room, and otherwise has exactly its request" (
  seed: u32,
) {
  set_time_limit(120s)
  flight = stairs(seed)
  radii = flight.radii()
  for i, corner in fit(flight.design).corners {
    expect (corner.squeeze is not none) == flight.is_squeezed(i, radii)
    expect corner.squeeze is not none or corner.radius() == F64(Pixels.units(flight.wants[i]))
    expect corner.radius().is_near(F64(radii[i].top) / F64(radii[i].bottom) / 100.0, 1e-8)
  }
}

// It's too short for both requests, is full, and has given a squeezed corner at least its
// proportional part.
fn Stairs.holds_back(self, edge: Int, corner: Int, radii: [Fraction]) -> Bool {
  wanted = @ends(edge).sum(i => @wants[i])
  wanted > @edges[edge]
    and @spare(edge, @ends(edge), radii).top == 0
    and @is_squeezed(corner, radii)
    and not radii[corner].is_under(Fraction(@wants[corner] * @edges[edge], wanted))
}

test "the edges that are amber and explained are just those that hold a corner back" (seed: u32) {
  set_time_limit(120s)
  flight = stairs(seed)
  (radii, outline) = (flight.radii(), fit(flight.design))
  holding = List
    .filled_by(flight.edges.size, edge => Int(edge))
    .filter(edge => flight.ends(edge).any(i => flight.holds_back(edge, i, radii)))
  expect crowded_edges(outline) == holding and explain(outline).map(it => it.edge) == holding
  for crowding in explain(outline) {
    for rival in crowding.rivals {
      expect rival.outcome.starts_with("shrinks")
        == flight.holds_back(crowding.edge, rival.corner, radii)
    }
  }
}

// No exact model can cover other angles. A nudge is left out, since it can bring two edges so close
// to a tie that either answer is right.
test "at any angles, the amber edges don't depend on where the corners start or which way they go" (
  corners: [Scribble; 6],
  radius: u8,
) {
  even = corners.map(it => Scribble {
    ..it,
    is_nudged: false,
    radius: if it.radius < 64 { 0 } else { radius },
  })

  forward = crowded_edges(fit(scribble(even) else return))
  backward = crowded_edges(fit(scribble(even.reversed()) else return))
  shifted = crowded_edges(fit(scribble(even[1..] + even[..1]) else return))
  expect backward.map(edge => (10 - edge) % 6).sorted() == forward
  expect shifted.map(edge => (edge + 1) % 6).sorted() == forward
}
