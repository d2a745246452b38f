// Fits an arc to each corner of a design.
import ./corner { Bend, Corner, Squeeze }
import ./crossings { self_crossings }
import ./design { Design }
import ./piece { Line, Piece }
import ./point { Point }
import ./ring { after, before }
import ./sharing { Amount, Share, share_edges }
import ./units {
  has_sane_tangent, is_just_under, is_rounded_down, is_rounded_up, longest_edge, most_room,
  needle_tangent, pixels, room, share_out, want,
}

part outline_proof

pub data Outline {
  corners: List<Corner>,
  edges: List<Line>,
  inward: F64,  // 1 if the inside is to the right of the edges, and -1 if it's to the left.
}

pub fn fit(design: Design) -> Outline {
  claim result.corners.size == result.edges.size == design.vertices.size
  claim every i, vertex in design.vertices {
    next = design.vertices[after(i, design.vertices.size)]
    result.corners[i].asked == vertex.radius
      and identical(result.corners[i].vertex, vertex.spot.point())
      and identical(result.edges[i], Line.between(vertex.spot.point(), next.spot.point()))
  }

  // The sharing that's drawn is the one that's proved.
  spec wanted = result.corners.map(want)
  claim every i, share in share_edges(share_out(result.edges, wanted).rooms, wanted) {
    has_share(result.corners[i], share)
  }

  // Two arcs never overlap on a shared edge, to a billionth of a pixel.
  claim every i, edge in result.edges {
    leave_room(result.corners[i], result.corners[after(i, result.edges.size)], edge)
  }

  // A request is only cut short by an edge that's too short in pixels, and by more than a float's
  // last bits.
  claim every corner in result.corners { is_rightly_squeezed(corner, result.corners, result.edges) }

  points = design.points()
  count = points.size
  edges = List.filled_by(count, i => Line.between(points[i], points[after(i, count)]))
  turns = List.filled_by(count, i => edges[before(i, count)].heading.turn_to(edges[i].heading))
  inward = if turns.sum() >= 0.0 { 1.0 } else { -1.0 }
  var corners = List.filled_by(count, i => Corner {
    vertex: points[i],
    heading: edges[before(i, count)].heading,
    turn: turns[i],
    bend: Bend.of_turn(turns[i] * inward),
    asked: design.vertices[i].radius,
    needle_tangent: needle_tangent(design, i, turns[i]),
  })

  wants = corners.map(want)
  shares = share_out(edges, wants).shares
  squeeze_rivals(edit corners, shares)
  prove every i in 0..count { 0.0 <= edges[i].length <= longest_edge } by {
    edges_are_bounded(design.vertices[i].spot, design.vertices[after(i, count)].spot)
  }

  spec rooms = edges.map(room)
  proof arcs_never_overlap(corners, edges, rooms, shares)
  proof squeezes_are_needed(corners, edges, rooms, wants, shares)
  Outline { corners, edges, inward }
}

spec fn leave_room(first: Corner, second: Corner, edge: Line) -> Bool {
  if has_sane_tangent(first) and has_sane_tangent(second) {
    first.reach() + second.reach() <= edge.length + 1e-9
  }
}

spec fn is_rightly_squeezed(corner: Corner, corners: [Corner], edges: [Line]) -> Bool {
  edge = corner.squeeze?.edge else return true
  0 <= edge < edges.size
    and ask_too_much(corners[edge], corners[after(edge, edges.size)], edges[edge])
}

spec fn ask_too_much(first: Corner, second: Corner, edge: Line) -> Bool {
  if has_sane_tangent(first) and has_sane_tangent(second) {
    first.asked_reach() + second.asked_reach() > edge.length + 2e-10
  }
}

// A corner is squeezed just when its share was cut short, by the same edge, and to that length.
spec fn has_share(corner: Corner, share: Share) -> Bool {
  squeeze = corner.squeeze else return share.forced_by is none
  share.forced_by == squeeze.edge
    and identical(squeeze.radius, F64(share.length) / 1e10 / corner.reach_per_radius())
}

fn squeeze_rivals(edit corners: List<Corner>, shares: [Share]) {
  proved require shares.size == corners.size
  proved require every corner in corners { corner.squeeze is none }

  claim corners.size == old corners.size
  claim every i, corner in old corners {
    identical(corners[i], Corner { ..corner, squeeze: corners[i].squeeze })
  }

  claim every i, share in shares { has_share(corners[i], share) }

  for index, share in shares {
    edge = share.forced_by else continue
    radius = pixels(share.length) / corners[index].reach_per_radius()
    corners[index].squeeze = Squeeze { edge, radius }
  }
}

// Each corner's arc, and then what's left of the edge after it, even if they have no length.
pub fn Outline.pieces(self) -> List<Piece> {
  claim result.size == 2 * @corners.size
  claim every i, corner in @corners { identical(result[2 * i], corner.arc(corner.radius())) }

  var pieces = List<Piece>()
  for index, corner in @corners {
    edge = @edges[index]
    left = edge.length - corner.reach() - @corners[after(index, @corners.size)].reach()
    pieces.push(corner.arc(corner.radius()))
    pieces.push(:line(Line { ..edge, from: edge.along(corner.reach()), length: max(left, 0.0) }))
  }

  pieces
}

// Whether the piece at this position of `pieces` is the arc of an outward corner.
pub fn Outline.is_outward_corner(self, piece: Int) -> Bool {
  piece % 2 == 0 and @corners[piece / 2].bend == :outward
}

// The points where the outline crosses itself or folds back.
pub fn Outline.tangles(self) -> List<Point> {
  folds = @corners.filter(corner => corner.bend == :folded).map(corner => corner.vertex)
  folds + self_crossings(@pieces())
}
