// Turns edges and requests into the whole units that they're shared in.
//
// Edges are rounded down and requests up, so that arcs can't overlap. That alone would squeeze a
// radius that fits exactly, so three things make up for it:
//
// 1. Each edge's `room` has a small allowance, which covers the rounding at that edge.
// 2. A squeezed corner takes its edge's allowance too, and so needs that much more of its other
//    edge. If that leaves a rival short by a hair, `share_out` takes the allowance back.
// 3. At the tip of a needle, the angle itself can be out by more than the allowance covers, so
//    `needle_tangent` finds a better one.
//
// The last two only step in where a fit is at stake. Anywhere else they'd just move an arc by a
// hair, which can change the last digit of an export.
import ./corner { Corner }
import ./design { Design }
import ./piece { Line }
import ./point { Point }
import ./ring { after, before }
import ./sharing { Amount, Share, share_edges }

part units_proof

const units_per_pixel = 1e10

// How many units can be lost at one edge: one each for its length and its two requests, and one for
// their floats' last bits.
const lost_at_an_edge = 4

// This is more than can be lost, and still keeps an overlap under a billionth of a pixel.
const allowance_units = 6
const allowance = F64(allowance_units) / units_per_pixel

// Under this turn, in radians, its last bit is worth less than a unit of even the longest edge.
const needle_turn = 3.0

// The room that each edge was given, and each corner's share of that.
pub data Sharing { rooms: List<Amount>, shares: List<Share> }

pub fn share_out(edges: [Line], wants: [Amount]) -> Sharing {
  require edges.size == wants.size >= 3

  claim result.rooms.size == edges.size
  claim identical(result.shares, share_edges(result.rooms, wants))

  // Only an edge that's too short even with its allowance goes without.
  claim every i, edge in edges {
    result.rooms[i] == room(edge)
      or (result.rooms[i] == bare_room(edge)
        and wants[i] + wants[after(i, edges.size)] > room(edge))
  }

  (count, rooms) = (edges.size, edges.map(room))
  shares = share_edges(rooms, wants)
  shortfalls = List.filled_by(count, i => wants[i] - shares[i].length)
  if not shortfalls.any(shortfall => 0 < shortfall <= hair(count)) {
    return Sharing { rooms, shares }
  }

  // The edges that are plainly short go without their allowance, and all are shared again.
  tighter = List.filled_by(count, edge => {
    ends = [edge, after(edge, count)]
    is_plainly_short = ends.any(i => shares[i].forced_by == edge and shortfalls[i] > hair(count))
    if is_plainly_short { bare_room(edges[edge]) } else { rooms[edge] }
  })

  tighter_shares = share_edges(tighter, wants)
  Sharing { rooms: tighter, shares: tighter_shares }
}

// How many units a share may be out by. Besides what's lost at its own edge, each squeezed corner
// in a row can pass one on to the next.
pub fn hair(corner_count: Int) -> Int { lost_at_an_edge + corner_count }

pub fn room(edge: Line) -> Amount {
  claim is_rounded_down(edge, result)

  amount(((edge.length + allowance) * units_per_pixel).floor())
}

// The room without its allowance, to the nearest unit. That's exact for a length in whole
// hundredths, so a row of those passes nothing on.
fn bare_room(edge: Line) -> Amount {
  claim room(edge) - 6 <= result <= room(edge) - 5

  units = (edge.length + allowance) * units_per_pixel
  nearest = room(edge) + if units - units.floor() < 0.5 { 0 } else { 1 }
  Amount(nearest - allowance_units)
}

pub fn want(corner: Corner) -> Amount {
  claim is_rounded_up(corner, result)

  prove 0.0 <= F64(corner.asked) <= 10_001.0
  amount((corner.asked_reach() * units_per_pixel).ceil())
}

fn amount(units: F64) -> Amount { Amount(units.to_int() else panic("a length isn't finite")) }

pub fn pixels(units: Int) -> F64 { F64(units) / units_per_pixel }

// A corner's reach per radius, if its `turn` would give that too coarsely. Whole hundredths
// multiply exactly, so they give the small angle between a needle's arms to its last bit.
pub fn needle_tangent(design: Design, index: Int, turn: F64) -> F64? {
  if turn.abs() < needle_turn { return none }
  (tip, count) = (design.vertices[index], design.vertices.size)
  arms = [before(index, count), after(index, count)].map(other => {
    end = design.vertices[other].spot
    Point(F64(end.x.units - tip.spot.x.units), F64(end.y.units - tip.spot.y.units))
  })

  // Half of the turn and half of that angle make a right angle, so their tangents are reciprocals.
  tangent = 1.0 / (arms[0].turn_to(arms[1]).abs() / 2.0).tan()

  // A request that's a hundredth too long for an arm is squeezed whichever tangent is used.
  reach_hundredths = F64(tip.radius.units) * tangent
  could_fit = arms.all(arm => reach_hundredths < arm.length() + 1.0)

  // The allowance covers an error of one unit.
  error_units = F64(tip.radius) * (tangent - (turn.abs() / 2.0).tan()).abs() * units_per_pixel
  if could_fit and error_units > 1.0 { tangent } else { none }
}
