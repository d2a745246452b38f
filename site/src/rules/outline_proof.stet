// Why shares that fit in whole units still fit once they're floats, and requests that don't still
// don't. Nothing here runs.
part of outline

proof fn edges_are_bounded(from: design.Spot, to: design.Spot) {
  claim 0.0 <= Line.between(from.point(), to.point()).length <= longest_edge

  // Both ends are still in range once they're floats.
  prove from.point().x.abs() <= 10_001.0
    and from.point().y.abs() <= 10_001.0
    and to.point().x.abs() <= 10_001.0
    and to.point().y.abs() <= 10_001.0
}

spec fn is_drawn_from(corner: Corner, share: Share) -> Bool {
  opaque

  has_share(corner, share) and (share.forced_by is not none or is_rounded_up(corner, share.length))
}

proof fn an_arc_keeps_to_its_share(corner: Corner, share: Share) {
  require has_sane_tangent(corner), is_drawn_from(corner, share), share.length <= most_room

  claim 0.0 <= corner.reach() <= F64(share.length) / 1e10 + 1e-10
}

proof fn errors_add_up(
  a: F64,
  a_units: Amount,
  b: F64,
  b_units: Amount,
  whole: F64,
  units: Amount,
) {
  require a_units + b_units <= units <= most_room
  require 0.0 <= a <= F64(a_units) / 1e10 + 1e-10, 0.0 <= b <= F64(b_units) / 1e10 + 1e-10
  require 0.0 <= whole <= longest_edge, F64(units) / 1e10 <= whole + 7e-10

  claim a + b <= whole + 1e-9
}

proof fn arcs_never_overlap(corners: [Corner], edges: [Line], rooms: [Amount], shares: [Share]) {
  spec count = edges.size

  require corners.size == rooms.size == shares.size == count
  require every i in 0..count { 0.0 <= edges[i].length <= longest_edge }
  require every i in 0..count { is_rounded_down(edges[i], rooms[i]) }
  require every i in 0..count {
    shares[i].length + shares[after(i, count)].length <= rooms[i]
  }

  require every i in 0..count { is_drawn_from(corners[i], shares[i]) }

  claim every i in 0..count { leave_room(corners[i], corners[after(i, count)], edges[i]) } by {
    (first, second) = (corners[i], corners[after(i, count)])
    (mine, theirs) = (shares[i], shares[after(i, count)])
    if has_sane_tangent(first) and has_sane_tangent(second) {
      an_arc_keeps_to_its_share(first, mine)
      an_arc_keeps_to_its_share(second, theirs)
      errors_add_up(
        first.reach(),
        mine.length,
        second.reach(),
        theirs.length,
        edges[i].length,
        rooms[i],
      )
    }
  }
}

proof fn an_excess_survives(
  a: F64,
  a_units: Amount,
  b: F64,
  b_units: Amount,
  whole: F64,
  units: Amount,
) {
  require a_units + b_units > units, units <= most_room
  require is_just_under(a, a_units), is_just_under(b, b_units)
  require 0.0 <= whole <= longest_edge, whole + 4.8e-10 <= F64(units) / 1e10

  claim a + b > whole + 2e-10
}

proof fn squeezes_are_needed(
  corners: [Corner],
  edges: [Line],
  rooms: [Amount],
  wants: [Amount],
  shares: [Share],
) {
  spec count = edges.size

  require corners.size == rooms.size == wants.size == shares.size == count
  require every i in 0..count { 0.0 <= edges[i].length <= longest_edge }
  require every i in 0..count { is_rounded_down(edges[i], rooms[i]) }
  require every i in 0..count { is_rounded_up(corners[i], wants[i]) }
  require every i in 0..count { has_share(corners[i], shares[i]) }
  require every i in 0..count {
    if shares[i].forced_by is some(edge) {
      0 <= edge < count and wants[edge] + wants[after(edge, count)] > rooms[edge]
    }
  }

  claim every i in 0..count { is_rightly_squeezed(corners[i], corners, edges) } by {
    if shares[i].forced_by is some(edge) {
      far = after(edge, count)
      if has_sane_tangent(corners[edge]) and has_sane_tangent(corners[far]) {
        an_excess_survives(
          corners[edge].asked_reach(),
          wants[edge],
          corners[far].asked_reach(),
          wants[far],
          edges[edge].length,
          rooms[edge],
        )
      }
    }
  }
}
