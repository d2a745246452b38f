// That resizing never drifts. The page doesn't call any of this.
part of design

proof fn keeps_top_left(design: Design) {
  claim is_stretched(design.starting_box(), design.box(), design.box().size())
}

// No drift. Whatever has been done to `later` short of reshaping it, it can go back to the size
// that `sooner` had, and then has just the same corners.
pub fn goes_back(sooner: Design, take later: Design) -> Bool {
  require later.starting_spots() == sooner.starting_spots() and later.pins() == sooner.pins()

  claim succeeds and result

  later.resize(sooner.box().size())
  later.spots() == sooner.spots()
}

// So a starter that's resized and put back is unchanged.
pub fn is_restored(design: Design, size: Extent) -> Bool {
  claim result

  var other = copy design
  other.resize(size) catch _ {}
  prove other.pins() == design.pins()
  other.resize(design.box().size()) catch _ { return false }
  prove other.spots() == design.spots()
  prove every i, vertex in design.vertices {
    other.vertices[i].spot == other.spots()[i] == vertex.spot
  }

  prove other.vertices == design.vertices
  prove other.resized_from == design.resized_from
  other == design
}

pub proof fn outlasts_a_reload(design: Design) {
  claim json.try_decode<Design>(json.encode(design)) == design
}
