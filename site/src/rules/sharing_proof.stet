// Why each turn of share_edges keeps things fair. Nothing here runs.
part of sharing

// An edge, as it looks from the corner at one of its ends.
spec data End { edge: Int, length: Amount, mine: Share, want: Int, rival: Share, rival_want: Int }

spec fn end_at(edges: [Amount], wants: [Amount], shares: [Share], edge: Int) -> End {
  far = after(edge, edges.size)
  End {
    edge,
    length: edges[edge],
    mine: shares[edge],
    want: wants[edge],
    rival: shares[far],
    rival_want: wants[far],
  }
}

spec fn other_end(end: End) -> End {
  End { ..end, mine: end.rival, want: end.rival_want, rival: end.mine, rival_want: end.want }
}

// A corner that has stopped holds no more than its proportional part while its rival still grows.
// If it was this edge that stopped it, it holds no less.
spec fn is_fair(end: End) -> Bool {
  (got, wanted) = (end.mine.length, end.want + end.rival_want)
  used = got + end.rival.length
  if end.mine.forced_by is none { return got == end.want }
  got < end.want
    and got <= end.length
    and (if end.rival.forced_by is none {
      got * wanted <= end.want * end.length
    } else {
      used <= end.length
    })
    and if end.mine.forced_by == end.edge {
      end.rival.growing() == 0
        and wanted > end.length
        and end.length - 1 <= used <= end.length
        and (got + 1) * wanted > end.want * end.length
    }
}

spec fn is_fair_to_both(end: End) -> Bool { is_fair(end) and is_fair(other_end(end)) }

spec fn is_fair_so_far(edges: [Amount], wants: [Amount], shares: [Share]) -> Bool {
  edges.size == wants.size == shares.size
    and edges.size >= 3
    and (every edge in 0..edges.size { is_fair_to_both(end_at(edges, wants, shares, edge)) })
    and every corner in 0..shares.size {
      if shares[corner].forced_by is some(edge) {
        edge == corner or edge == before(corner, edges.size)
      }
    }
}

// If a/b <= c/d and c/d <= e/f, then a/b <= e/f, and strictly so if the second step is strict.
proof fn ratios_chain(a: Int, b: Int, c: Int, d: Int, e: Int, f: Int) {
  require b > 0, d > 0, f > 0, a * d <= c * b, c * f <= e * d

  claim a * f <= e * b
  claim if c * f < e * d { a * f < e * b }
}

proof fn the_tightest_edge_stays_fair(end: End, contest: Contest) {
  require is_fair_to_both(end), 0 <= contest.room < contest.demand, contest.edge == end.edge
  require contest == Contest(contest.edge, end.length, end.mine, end.rival)

  claim is_fair(End { ..end, mine: end.mine.settled(contest), rival: end.rival.settled(contest) })

  if end.mine.growing() > 0 {
    (got, wanted) = (end.mine.settled(contest).length, end.want + end.rival_want)
    ratios_chain(end.length, wanted, contest.room, contest.demand, got + 1, end.want)
  }
}

// The corner shrinks by at least as much as this edge would have made it.
proof fn a_neighboring_edge_stays_fair(end: End, contest: Contest) {
  require is_fair_to_both(end), 0 <= contest.room < contest.demand, contest.edge != end.edge
  require not Contest(0, end.length, end.mine, end.rival).is_tighter_than(contest)

  claim is_fair_to_both(End { ..end, mine: end.mine.settled(contest) })

  if end.mine.growing() > 0 {
    (got, here) = (end.mine.settled(contest).length, Contest(0, end.length, end.mine, end.rival))
    ratios_chain(got, end.want, contest.room, contest.demand, here.room, here.demand)
  }
}

proof fn settling_is_fair(
  edges: [Amount],
  wants: [Amount],
  earlier: [Share],
  shares: [Share],
  contest: Contest,
) {
  spec far = after(contest.edge, edges.size)

  require is_fair_so_far(edges, wants, earlier), is_tightest(edges, earlier, contest, edges.size)
  require shares.size == earlier.size
  require every corner in 0..shares.size {
    shares[corner]
      == if corner == contest.edge or corner == far {
        earlier[corner].settled(contest)
      } else {
        earlier[corner]
      }
  }

  claim is_fair_so_far(edges, wants, shares)

  tightest = end_at(edges, wants, earlier, contest.edge)
  near = before(contest.edge, edges.size)
  the_tightest_edge_stays_fair(tightest, contest)
  the_tightest_edge_stays_fair(other_end(tightest), contest)
  a_neighboring_edge_stays_fair(end_at(edges, wants, earlier, far), contest)
  a_neighboring_edge_stays_fair(other_end(end_at(edges, wants, earlier, near)), contest)
}
