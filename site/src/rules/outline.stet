// Fits an arc to each corner of a design.
import ./corner { Bend, Corner, Squeeze }
import ./crossings { self_crossings }
import ./design { Design }
import ./piece { Line, Piece }
import ./point { Point }
import ./ring { after, before }
import ./sharing { Amount, Share, share_edges }

part outline_proof

// Edges are shared out in ten-billionths of a pixel.
const units_per_pixel = 1e10

// An edge is given this much extra, so that rounding can't squeeze two arcs that fit exactly. It
// has to cover a unit for each of the three lengths, and their floats' last bits.
const allowance = 6e-10

pub data Outline {
  corners: List<Corner>,
  edges: List<Line>,
  inward: F64,  // 1 if the inside is to the right of the edges, and -1 if it's to the left.
}

pub fn fit(design: Design) -> Outline {
  claim result.corners.size == result.edges.size == design.vertices.size
  claim every i, vertex in design.vertices {
    next = design.vertices[after(i, design.vertices.size)]
    result.corners[i].asked == vertex.radius
      and identical(result.corners[i].vertex, vertex.spot.point())
      and identical(result.edges[i], Line.between(vertex.spot.point(), next.spot.point()))
  }

  // The sharing that's drawn is the one that's proved.
  spec wanted = result.corners.map(want)
  claim every i, share in share_edges(rooms_for(result.edges, wanted), wanted) {
    has_share(result.corners[i], share)
  }

  // Two arcs never overlap on a shared edge, to a billionth of a pixel.
  claim every i, edge in result.edges {
    leave_room(result.corners[i], result.corners[after(i, result.edges.size)], edge)
  }

  // A request is only cut short by an edge that's too short in pixels, and by more than a float's
  // last bits.
  claim every corner in result.corners { is_rightly_squeezed(corner, result.corners, result.edges) }

  points = design.points()
  count = points.size
  edges = List.filled_by(count, i => Line.between(points[i], points[after(i, count)]))
  turns = List.filled_by(count, i => edges[before(i, count)].heading.turn_to(edges[i].heading))
  inward = if turns.sum() >= 0.0 { 1.0 } else { -1.0 }
  var corners = List.filled_by(count, i => Corner {
    vertex: points[i],
    heading: edges[before(i, count)].heading,
    turn: turns[i],
    bend: Bend.of_turn(turns[i] * inward),
    asked: design.vertices[i].radius,
    needle_tangent: needle_tangent(design, i, turns[i]),
  })

  wants = corners.map(want)
  shares = share_edges(rooms_for(edges, wants), wants)
  squeeze_rivals(edit corners, shares)
  prove every i in 0..count { 0.0 <= edges[i].length <= longest_edge } by {
    edges_are_bounded(design.vertices[i].spot, design.vertices[after(i, count)].spot)
  }

  spec rooms = edges.map(room)
  proof arcs_never_overlap(corners, edges, rooms, shares)
  proof squeezes_are_needed(corners, edges, rooms, wants, shares)
  Outline { corners, edges, inward }
}

// Near a half turn, the turn's last bit can be enough to squeeze a radius that just fits. Whole
// hundredths multiply exactly, so they give the tangent wherever that could happen.
fn needle_tangent(design: Design, index: Int, turn: F64) -> F64? {
  if turn.abs() < 3.0 { return none }
  (tip, count) = (design.vertices[index], design.vertices.size)
  arms = [before(index, count), after(index, count)].map(other => {
    end = design.vertices[other].spot
    Point(F64(end.x.units - tip.spot.x.units), F64(end.y.units - tip.spot.y.units))
  })

  tangent = 1.0 / (arms[0].turn_to(arms[1]).abs() / 2.0).tan()
  could_fit = arms.all(arm => F64(tip.radius.units) * tangent < arm.length() + 1.0)
  error = F64(tip.radius) * (tangent - (turn.abs() / 2.0).tan()).abs()
  if could_fit and error * units_per_pixel > 1.0 { tangent } else { none }
}

spec fn leave_room(first: Corner, second: Corner, edge: Line) -> Bool {
  if has_sane_tangent(first) and has_sane_tangent(second) {
    first.reach() + second.reach() <= edge.length + 1e-9
  }
}

spec fn is_rightly_squeezed(corner: Corner, corners: [Corner], edges: [Line]) -> Bool {
  edge = corner.squeeze?.edge else return true
  0 <= edge < edges.size
    and ask_too_much(corners[edge], corners[after(edge, edges.size)], edges[edge])
}

spec fn ask_too_much(first: Corner, second: Corner, edge: Line) -> Bool {
  if has_sane_tangent(first) and has_sane_tangent(second) {
    first.asked_reach() + second.asked_reach() > edge.length + 2e-10
  }
}

// The prover knows nothing of `tan`, so it's left to the tests that every corner has this.
fn has_sane_tangent(corner: Corner) -> Bool {
  not corner.can_be_rounded() or 1e-10 <= corner.reach_per_radius() <= 1e5
}

// A corner is squeezed just when its share was cut short, by the same edge, and to that length.
spec fn has_share(corner: Corner, share: Share) -> Bool {
  squeeze = corner.squeeze else return share.forced_by is none
  share.forced_by == squeeze.edge
    and identical(squeeze.radius, F64(share.length) / 1e10 / corner.reach_per_radius())
}

fn squeeze_rivals(edit corners: List<Corner>, shares: [Share]) {
  proved require shares.size == corners.size
  proved require every corner in corners { corner.squeeze is none }

  claim corners.size == old corners.size
  claim every i, corner in old corners {
    identical(corners[i], Corner { ..corner, squeeze: corners[i].squeeze })
  }

  claim every i, share in shares { has_share(corners[i], share) }

  for index, share in shares {
    edge = share.forced_by else continue
    radius = F64(share.length) / units_per_pixel / corners[index].reach_per_radius()
    corners[index].squeeze = Squeeze { edge, radius }
  }
}

// A squeezed corner takes its edge's allowance too, which can leave none for a rival that just
// fits. So if any corner comes out short by a hair, the edges that are plainly short go without
// theirs. Otherwise they keep it, since it decides which way the exports round an exact half.
fn rooms_for(edges: [Line], wants: [Amount]) -> List<Amount> {
  require edges.size == wants.size >= 3

  claim result.size == edges.size
  claim every i, edge in edges {
    result[i] == room(edge)
      or (result[i] == bare_room(edge) and wants[i] + wants[after(i, edges.size)] > room(edge))
  }

  (count, rooms) = (edges.size, edges.map(room))
  shares = share_edges(rooms, wants)
  shortfalls = List.filled_by(count, i => wants[i] - shares[i].length)
  if not shortfalls.any(shortfall => 0 < shortfall <= hair(count)) { return rooms }
  List.filled_by(count, edge => {
    ends = [edge, after(edge, count)]
    is_plainly_short = ends.any(i => shares[i].forced_by == edge and shortfalls[i] > hair(count))
    if is_plainly_short { bare_room(edges[edge]) } else { rooms[edge] }
  })
}

// How many units a share may be out by. Each squeezed corner in a row can pass one on to the next.
fn hair(corner_count: Int) -> Int { corner_count + 4 }

// The room without the six units of allowance, to the nearest unit. That's exact for a length in
// whole hundredths, so a row of those passes nothing on.
fn bare_room(edge: Line) -> Amount {
  claim room(edge) - 6 <= result <= room(edge) - 5

  units = (edge.length + allowance) * units_per_pixel
  nearest = room(edge) + if units - units.floor() < 0.5 { 0 } else { 1 }
  Amount(nearest - 6)
}

// Edges are rounded down and wants are rounded up, so arcs never take more than the allowance.
fn room(edge: Line) -> Amount {
  claim is_rounded_down(edge, result)

  amount(((edge.length + allowance) * units_per_pixel).floor())
}

fn want(corner: Corner) -> Amount {
  claim is_rounded_up(corner, result)

  prove 0.0 <= F64(corner.asked) <= 10_001.0
  amount((corner.asked_reach() * units_per_pixel).ceil())
}

fn amount(units: F64) -> Amount { Amount(units.to_int() else panic("a length isn't finite")) }

// Each corner's arc, and then what's left of the edge after it, even if they have no length.
pub fn Outline.pieces(self) -> List<Piece> {
  claim result.size == 2 * @corners.size
  claim every i, corner in @corners { identical(result[2 * i], corner.arc(corner.radius())) }

  var pieces = List<Piece>()
  for index, corner in @corners {
    edge = @edges[index]
    left = edge.length - corner.reach() - @corners[after(index, @corners.size)].reach()
    pieces.push(corner.arc(corner.radius()))
    pieces.push(:line(Line { ..edge, from: edge.along(corner.reach()), length: max(left, 0.0) }))
  }

  pieces
}

// Whether the piece at this position of `pieces` is the arc of an outward corner.
pub fn Outline.is_outward_corner(self, piece: Int) -> Bool {
  piece % 2 == 0 and @corners[piece / 2].bend == :outward
}

// The points where the outline crosses itself or folds back.
pub fn Outline.tangles(self) -> List<Point> {
  folds = @corners.filter(corner => corner.bend == :folded).map(corner => corner.vertex)
  folds + self_crossings(@pieces())
}

// The edges that hold a corner back, in order.
pub fn Outline.crowded_edges(self) -> List<Int> {
  List
    .filled_by(@edges.size, edge => Int(edge))
    .filter(edge => @holds_back(edge, edge) or @holds_back(edge, after(edge, @edges.size)))
}

// Whether an edge is too short for both requests, is full, and has given the squeezed corner at one
// of its ends at least its proportional part. A squeeze only names one such edge, even in a tie.
pub fn Outline.holds_back(self, edge: Int, index: Int) -> Bool {
  corner = @corners[index]
  squeeze = corner.squeeze else return false
  if squeeze.edge == edge { return true }

  (first, second) = (@corners[edge], @corners[after(edge, @edges.size)])
  (length, wanted) = (@edges[edge].length, first.asked_reach() + second.asked_reach())
  noise = F64(hair(@edges.size)) / units_per_pixel
  wanted > length + noise
    and first.reach() + second.reach() >= length - noise
    and corner.reach() >= corner.asked_reach() * length / wanted - noise
}
