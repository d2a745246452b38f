// How near a length in whole units is to its float. Nothing here runs.
part of units

// The far corners of the plane are 28,284 px apart.
pub const longest_edge = 30_000.0
pub const most_room = 310_000_000_000_000

// The prover knows nothing of `tan`, so it's left to the tests that every corner has this.
pub fn has_sane_tangent(corner: Corner) -> Bool {
  not corner.can_be_rounded() or 1e-10 <= corner.reach_per_radius() <= 1e5
}

pub spec fn is_rounded_down(edge: Line, units: Amount) -> Bool {
  opaque

  if 0.0 <= edge.length <= longest_edge {
    units <= most_room and edge.length + 4.8e-10 <= F64(units) / 1e10 <= edge.length + 7e-10
  }
}

pub spec fn is_rounded_up(corner: Corner, units: Amount) -> Bool {
  opaque

  if has_sane_tangent(corner) { is_just_under(corner.asked_reach(), units) }
}

pub spec fn is_just_under(reach: F64, units: Amount) -> Bool {
  if units > most_room { return longest_edge + 1.0 <= reach <= 2e9 }
  reach >= 0.0 and F64(units) / 1e10 - 1.2e-10 <= reach <= F64(units) / 1e10 + 1e-10
}
