// Why shares that fit in whole units still fit once they're floats. Nothing here runs.
part of outline

// The far corners of the plane are 28,284 px apart.
const longest_edge = 30_000.0
const most_room = 31_000_000_000

proof fn edges_are_bounded(from: design.Spot, to: design.Spot) {
  claim 0.0 <= Line.between(from.point(), to.point()).length <= longest_edge

  // Both ends are still in range once they're floats.
  prove from.point().x.abs() <= 10_001.0
    and from.point().y.abs() <= 10_001.0
    and to.point().x.abs() <= 10_001.0
    and to.point().y.abs() <= 10_001.0
}

spec fn is_rounded_down(edge: Line, units: Amount) -> Bool {
  opaque

  if 0.0 <= edge.length <= longest_edge {
    units <= most_room and F64(units) / 1e6 <= edge.length + 2e-10
  }
}

spec fn is_rounded_up(corner: Corner, units: Amount) -> Bool {
  opaque

  if has_sane_tangent(corner) and units <= most_room {
    0.0 <= corner.asked_reach() <= F64(units) / 1e6 + 2e-10
  }
}

spec fn is_drawn_from(corner: Corner, share: Share) -> Bool {
  opaque

  has_share(corner, share) and (share.forced_by is not none or is_rounded_up(corner, share.length))
}

proof fn an_arc_keeps_to_its_share(corner: Corner, share: Share) {
  require has_sane_tangent(corner), is_drawn_from(corner, share), share.length <= most_room

  claim 0.0 <= corner.reach() <= F64(share.length) / 1e6 + 2e-10
}

proof fn errors_add_up(
  a: F64,
  a_units: Amount,
  b: F64,
  b_units: Amount,
  whole: F64,
  units: Amount,
) {
  require a_units + b_units <= units <= most_room
  require 0.0 <= a <= F64(a_units) / 1e6 + 2e-10, 0.0 <= b <= F64(b_units) / 1e6 + 2e-10
  require 0.0 <= whole <= longest_edge, F64(units) / 1e6 <= whole + 2e-10

  claim a + b <= whole + 1e-9
}

proof fn arcs_never_overlap(corners: [Corner], edges: [Line], rooms: [Amount], shares: [Share]) {
  spec count = edges.size

  require corners.size == rooms.size == shares.size == count
  require every i in 0..count { 0.0 <= edges[i].length <= longest_edge }
  require every i in 0..count { is_rounded_down(edges[i], rooms[i]) }
  require every i in 0..count {
    shares[i].length + shares[after(i, count)].length <= rooms[i]
  }

  require every i in 0..count { is_drawn_from(corners[i], shares[i]) }

  claim every i in 0..count { leave_room(corners[i], corners[after(i, count)], edges[i]) } by {
    (first, second) = (corners[i], corners[after(i, count)])
    (mine, theirs) = (shares[i], shares[after(i, count)])
    if has_sane_tangent(first) and has_sane_tangent(second) {
      an_arc_keeps_to_its_share(first, mine)
      an_arc_keeps_to_its_share(second, theirs)
      errors_add_up(
        first.reach(),
        mine.length,
        second.reach(),
        theirs.length,
        edges[i].length,
        rooms[i],
      )
    }
  }
}
