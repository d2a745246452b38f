// Shapes for the tests to share.
import ./design { Coordinate, Design, Distance, Spot, Vertex }

// Each corner is its x, its y and its radius.
pub fn shape(corners: [(Coordinate, Coordinate, Distance)], border: Distance = 0) -> Design {
  vertices = corners.map(((x, y, radius)) => Vertex { spot: Spot { x, y }, radius })
  Design(vertices, border) catch refusal { panic("{refusal.message}") }
}

// A rectangle of 200 by 100, with its radii clockwise from the top left.
pub fn card(radii: [Distance], border: Distance = 0) -> Design {
  shape([(0, 0, radii[0]), (200, 0, radii[1]), (200, 100, radii[2]), (0, 100, radii[3])], border)
}
