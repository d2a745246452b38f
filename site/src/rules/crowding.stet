// Finds the edges that hold a corner back, and explains how each has been shared.
import ./outline { Outline }
import ./ring { after }
import ./units { hair, pixels }
import ./words { corner_name, edge_name, short, short_beside }

pub data Crowding { key edge: Int, name: Text, length: F64, rivals: [Rival; 2] }

// `wanted` and `given` are lengths of the edge, which only equal the radii at a right angle.
pub data Rival { key corner: Int, wanted: F64, given: F64, outcome: Text }

// The edges that hold a corner back, in order.
pub fn crowded_edges(outline: Outline) -> List<Int> {
  count = outline.edges.size
  List
    .filled_by(count, edge => Int(edge))
    .filter(
      edge => holds_back(outline, edge, edge) or holds_back(outline, edge, after(edge, count))
    )
}

// Whether an edge is too short for both requests, is full, and has given the squeezed corner at one
// of its ends at least its proportional part. A squeeze only names one such edge, even in a tie.
fn holds_back(outline: Outline, edge: Int, index: Int) -> Bool {
  (corner, count) = (outline.corners[index], outline.edges.size)
  squeeze = corner.squeeze else return false
  if squeeze.edge == edge { return true }

  (first, second) = (outline.corners[edge], outline.corners[after(edge, count)])
  (length, wanted) = (outline.edges[edge].length, first.asked_reach() + second.asked_reach())
  noise = pixels(hair(count))
  wanted > length + noise
    and first.reach() + second.reach() >= length - noise
    and corner.reach() >= corner.asked_reach() * length / wanted - noise
}

pub fn explain(outline: Outline) -> List<Crowding> {
  count = outline.corners.size
  crowded_edges(outline).map(edge => Crowding {
    edge,
    name: edge_name(edge, count),
    length: outline.edges[edge].length,
    rivals: [rival(outline, edge, edge), rival(outline, edge, after(edge, count))],
  })
}

pub fn Crowding.wanted(self) -> F64 { @rivals[0].wanted + @rivals[1].wanted }

pub fn Crowding.summary(self) -> Text {
  (length, wanted) = (short_beside(@length, @wanted()), short_beside(@wanted(), @length))
  "Edge {@name} is {length} px long, but its corners need {wanted}."
}

fn rival(outline: Outline, edge: Int, index: Int) -> Rival {
  corner = outline.corners[index]
  Rival {
    corner: index,
    wanted: corner.asked_reach(),
    given: corner.reach(),
    outcome: outcome(outline, edge, index),
  }
}

fn outcome(outline: Outline, edge: Int, index: Int) -> Text {
  corner = outline.corners[index]
  squeeze = corner.squeeze else {
    return if corner.radius() == 0.0 {
      "has no arc, and takes none of it."
    } else {
      "keeps its radius of {short(corner.radius())}."
    }
  }

  if not holds_back(outline, edge, index) {
    return "is held to {corner.radius_text()} by edge {edge_name(squeeze.edge, outline.corners.size)}."
  }

  percent = short_beside(100.0 * squeeze.radius / F64(corner.asked), 100.0, places: 1)
  "shrinks to {corner.radius_text()}, or {percent}% of {short(F64(corner.asked))}."
}
