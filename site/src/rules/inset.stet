// The border's inner outline, which keeps an even distance from the outer one.
//
// Each piece is moved inward, and cut wherever it meets another. The slices that have come too near
// the outline are then dropped. At a corner that's tighter than the border, that leaves a clean
// point. Where facing sides have passed through each other, the inset is flagged.
import math { pi }
import ./crossings { SimplePath, meetings, self_crossings }
import ./design { Distance, Pixels }
import ./outline { Outline }
import ./piece { Piece }
import ./point { Point }

// What rounding can take off a distance.
const noise = 1e-9

// Slivers that are too short to export are dropped too, and may leave a gap this wide.
const widest_gap = 0.01

pub type Inset = off | sound(SimplePath) | flagged(Flaw)

pub table Cause   | message: Str {
  crosses_itself  | "The border would cross itself."
  no_room         | "The border is too wide for this shape."
  tangled_outline | "The outline crosses itself."
}

// `intact` and `broken` are the parts of the inset that do and don't fit.
pub data Flaw {
  cause: Cause,
  marks: List<Point> = [],
  intact: List<Piece> = [],
  broken: List<Piece> = [],
}

data Slice { piece: Piece, fits: Bool }

// The slices that were dropped between two that fit.
data Detour { from: Point, to: Point, pieces: List<Piece> }

pub fn inset_of(outline: Outline, width: Distance) -> Inset {
  if width == 0 { return :off }
  if not outline.tangles().is_empty() { return :flagged(Flaw { cause: :tangled_outline }) }

  slices = slices_of(outline, F64(width))
  intact = slices.filter(slice => slice.fits).map(slice => slice.piece)
  if intact.is_empty() { return :flagged(Flaw { cause: :no_room }) }

  pinches = detours(slices).filter(detour => not detour.is_a_corner())
  if pinches.is_empty() and SimplePath.of(intact) is some(path) { return :sound(path) }

  marks = if pinches.is_empty() { self_crossings(intact) } else { pinches.map(it => it.from) }
  broken = pinches.flat_map(pinch => pinch.pieces)
  :flagged(Flaw { cause: :crosses_itself, marks, intact, broken })
}

// Returns a narrower width that isn't flagged, though a hundredth more would be. It's 0 if there's
// no room for any.
pub fn narrow_to_fit(outline: Outline, flagged_width: Distance) -> Distance {
  var fitting = 0, too_wide = flagged_width.units
  while too_wide - fitting > 1 {
    middle = (fitting + too_wide) / 2
    if inset_of(outline, Pixels.units(middle)) is :flagged(_) {
      too_wide = middle
    } else {
      fitting = middle
    }
  }

  Pixels.units(fitting)
}

// A moved piece can only come too near the outline by crossing another, so a slice's middle speaks
// for all of it.
fn slices_of(outline: Outline, width: F64) -> List<Slice> {
  outer = outline.pieces()
  moved = outer.map(piece => piece.moved_right(width * outline.inward))
  cut_at_meetings(moved).map(piece => {
    middle = piece.at(0.5)
    fits = piece.is_visible() and outer.all(other => other.distance_to(middle) >= width - noise)
    Slice { piece, fits }
  })
}

fn cut_at_meetings(pieces: [Piece]) -> List<Piece> {
  var cuts: List<List<F64>> = List.filled(pieces.size, [0.0, 1.0])
  for meeting in meetings(pieces) {
    for place in [meeting.earlier, meeting.later] { cuts[place.index].push(place.fraction) }
  }

  var parts = List<Piece>()
  for index, piece in pieces {
    ends = cuts[index].sorted_by(fraction => fraction.ordered_bits())
    for end in 1..ends.size { parts.push(piece.between(ends[end - 1], ends[end])) }
  }

  parts
}

fn detours(slices: [Slice]) -> List<Detour> {
  first = slices.find_where(slice => slice.fits) else return []
  var found = List<Detour>(), dropped = List<Piece>(), from = slices[first].piece.end()
  for step in 1..=slices.size {
    slice = slices[(first + step) % slices.size]
    if slice.fits {
      found.push(Detour { from, to: slice.piece.start(), pieces: replace(edit dropped, []) })
      from = slice.piece.end()
    } else {
      dropped.push(slice.piece)
    }
  }

  found
}

// At a corner, the inset picks up where it left off. At a neck that has pinched shut it doesn't,
// and in an arm that's too thin, the dropped part makes a U-turn.
fn Detour.is_a_corner(self) -> Bool {
  var heading = 0.0, leftmost = 0.0, rightmost = 0.0
  for piece in @pieces {
    heading += piece.turn()
    (leftmost, rightmost) = (min(leftmost, heading), max(rightmost, heading))
  }

  @from.distance_to(@to) <= widest_gap and rightmost - leftmost < pi - noise
}
