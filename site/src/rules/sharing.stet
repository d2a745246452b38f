// Shares a polygon's edges among the corners at their ends.
//
// An arc uses the same length of both edges beside its corner. Picture all the arcs growing
// together, from nothing toward the size that was asked for. When an edge fills up, the arcs at its
// ends stop, and the others go on growing. So rivals shrink in proportion, and room that one of
// them can't use goes to the other.
//
// Lengths here are whole numbers of a tiny unit, so the claims are exact.
import ./ring { after, before }

part sharing_proof

// Two of these still add up to an Int.
pub const max_amount = 4_000_000_000_000_000_000

pub type Amount = Int where 0 <= it <= max_amount

// How much of each of its edges a corner gets, and the edge that cut it short, if one did.
pub data Share { length: Amount, forced_by: Int? = none }

// What's left of an edge, and what the corners that are still growing want of it.
data Contest { edge: Int, room: Int, demand: Int }

pub fn share_edges(edges: [Amount], wants: [Amount]) -> List<Share> {
  require edges.size == wants.size >= 3

  claim never panics
  claim terminates
  claim result.size == wants.size

  // Two arcs never overlap on a shared edge.
  claim every edge in 0..edges.size { used(result, edge) <= edges[edge] }

  // A corner gets all that it wants, unless it can name an edge that's to blame.
  claim every corner in 0..wants.size { is_justified(edges, wants, result, corner) }

  var shares = wants.map(want => Share { length: want })
  loop {
    invariant is_fair_so_far(edges, wants, shares)
    decreases shares.sum(share => Int(share.length))

    tightest = tightest_contest(edges, shares) else return shares
    spec earlier = shares
    (first, second) = (tightest.edge, after(tightest.edge, edges.size))
    shares[first] = shares[first].settled(tightest)
    shares[second] = shares[second].settled(tightest)
    proof settling_is_fair(edges, wants, earlier, shares, tightest)
  }
}

spec fn used(shares: [Share], edge: Int) -> Int {
  shares[edge].length + shares[after(edge, shares.size)].length
}

// An edge is only to blame if it's beside the corner, is too short for both of its requests, is now
// full, and has given the corner at least its proportional part. Each division may lose a unit.
spec fn is_justified(edges: [Amount], wants: [Amount], shares: [Share], corner: Int) -> Bool {
  length = shares[corner].length
  edge = shares[corner].forced_by else return length == wants[corner]
  wanted = wants[edge] + wants[after(edge, wants.size)]
  (edge == corner or edge == before(corner, edges.size))
    and length < wants[corner]
    and wanted > edges[edge]
    and edges[edge] - 1 <= used(shares, edge) <= edges[edge]
    and (length + 1) * wanted > wants[corner] * edges[edge]
}

// Returns the contest for the edge that fills up next, or none if they all have room.
fn tightest_contest(edges: [Amount], shares: [Share]) -> Contest? {
  require edges.size == shares.size
  proved require every edge in 0..edges.size { contest_for(edges, shares, edge).room >= 0 }

  claim if result is some(contest) { is_tightest(edges, shares, contest, edges.size) }
  claim if result is none {
    every edge in 0..edges.size { used(shares, edge) <= edges[edge] }
  }

  var tightest: Contest? = none
  for edge in 0..edges.size {
    invariant if tightest is some(best) { is_tightest(edges, shares, best, edge) }
    invariant if tightest is none {
      every seen in 0..edge { used(shares, seen) <= edges[seen] }
    }

    contest = contest_for(edges, shares, edge)
    if contest.demand <= contest.room { continue }
    if tightest is some(best) and not contest.is_tighter_than(best) { continue }
    tightest = contest
  }

  tightest
}

// Whether the contest is for a crowded edge, and none of the first `count` edges is more so.
spec fn is_tightest(edges: [Amount], shares: [Share], contest: Contest, count: Int) -> Bool {
  0 <= contest.edge < count
    and contest == contest_for(edges, shares, contest.edge)
    and 0 <= contest.room < contest.demand
    and every edge in 0..count {
      not contest_for(edges, shares, edge).is_tighter_than(contest)
    }
}

fn contest_for(edges: [Amount], shares: [Share], edge: Int) -> Contest {
  Contest(edge, edges[edge], shares[edge], shares[after(edge, edges.size)])
}

fn Contest.new(edge: Int, length: Amount, first: Share, second: Share) -> Contest {
  demand = first.growing() + second.growing()
  Contest { edge, room: length - (first.length + second.length - demand), demand }
}

fn Contest.is_tighter_than(self, other: Contest) -> Bool {
  i128(@room) * other.demand < i128(other.room) * @demand
}

// What a corner still wants, which is nothing once it has been stopped.
fn Share.growing(self) -> Int {
  if @forced_by is none { @length } else { 0 }
}

fn Share.settled(self, contest: Contest) -> Share {
  if @growing() == 0 { return self }
  Share { length: Int(i128(@length) * contest.room / contest.demand), forced_by: contest.edge }
}
