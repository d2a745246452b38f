// The border's inner outline, which keeps an even distance from the outer one.
//
// Each piece is moved inward, and cut wherever it meets another. The slices that have come too near
// the outline are then dropped. At a corner that's tighter than the border, that leaves a clean
// point. Where facing sides have passed through each other, the inset is flagged.
import math { pi }
import ./crossings { SimplePath, meetings, self_crossings }
import ./design { Distance, Pixels }
import ./grid { Grid, Notation }
import ./outline { Outline }
import ./piece { Piece, bounds_of, widest_gap }
import ./point { Bounds, Point }
import ./redrawing { redrawn }
import ./segments { fine_segments }

// What rounding can take off a distance.
const noise = 1e-9

// An outline that turns further than this has sides that are less than 30° from parallel.
const sharpest_chamfer = pi * 150.0 / 180.0

pub type Inset = off | sound(SimplePath) | flagged(Flaw)

pub table Cause   | message: Str {
  crosses_itself  | "The border would cross itself."
  no_room         | "The border is too wide for this shape."
  tangled_outline | "The outline crosses itself."
}

// `intact` and `broken` are the parts of the inset that do and don't fit.
pub data Flaw {
  cause: Cause,
  marks: List<Point> = [],
  intact: List<Piece> = [],
  broken: List<Piece> = [],
}

// `source` is the position of the outline's piece that it was moved from.
data Slice { piece: Piece, source: Int, fits: Bool }

// The slices that were dropped between two that fit. `lost_corners` counts the outward corners that
// it takes in whole.
data Detour { from: Point, to: Point, pieces: List<Piece>, lost_corners: Int }

pub fn inset_of(outline: Outline, width: Distance) -> Inset {
  // A border never goes missing without a flag.
  claim (result is :off) == (width == 0)
  claim if result is :sound(path) { not path.pieces.is_empty() and outline.tangles().is_empty() }

  // A sound inset is still uncrossed once an export has rounded it.
  claim if result is :sound(path) {
    crossings_once_rounded(path.pieces, bounds_of(outline.pieces())).is_empty()
  }

  if width == 0 { return :off }
  if not outline.tangles().is_empty() { return :flagged(Flaw { cause: :tangled_outline }) }

  slices = slices_of(outline, F64(width))
  intact = slices.filter(slice => slice.fits).map(slice => slice.piece)
  if intact.is_empty() { return :flagged(Flaw { cause: :no_room }) }

  pinches = detours(outline, slices).filter(detour => not detour.is_a_corner())
  if pinches.is_empty() and SimplePath.of(intact) is some(path) {
    grazes = crossings_once_rounded(path.pieces, bounds_of(outline.pieces()))
    if grazes.is_empty() { return :sound(path) }
    return :flagged(Flaw { cause: :crosses_itself, marks: grazes, intact })
  }

  marks = if pinches.is_empty() { self_crossings(intact) } else { pinches.map(it => it.from) }
  broken = pinches.flat_map(pinch => pinch.pieces)
  :flagged(Flaw { cause: :crosses_itself, marks, intact, broken })
}

// Returns a narrower width that isn't flagged, though a hundredth more would be. It's 0 if there's
// no room for any.
pub fn narrow_to_fit(outline: Outline, flagged_width: Distance) -> Distance {
  claim result < flagged_width or flagged_width == 0
  claim result == 0 or inset_of(outline, result) is :sound(_)
  claim result + 0.01 >= flagged_width or inset_of(outline, result + 0.01) is :flagged(_)

  var fitting = 0, too_wide = flagged_width.units
  while too_wide - fitting > 1 {
    invariant too_wide == flagged_width.units
      or inset_of(outline, Pixels.units(too_wide)) is :flagged(_)

    middle = (fitting + too_wide) / 2
    if inset_of(outline, Pixels.units(middle)) is :flagged(_) {
      too_wide = middle
    } else {
      fitting = middle
    }
  }

  Pixels.units(fitting)
}

// Where a closed path would cross itself in some format, with the most decimals.
fn crossings_once_rounded(path: [Piece], bounds: Bounds) -> List<Point> {
  for notation in Notation.all {
    grid = Grid(notation, bounds, :fine)
    found = self_crossings(redrawn(fine_segments(path, notation), grid), shortest_loop: widest_gap)
    if not found.is_empty() { return found }
  }

  []
}

// A moved piece can only come too near the outline by crossing another, so a slice's middle speaks
// for all of it.
fn slices_of(outline: Outline, width: F64) -> List<Slice> {
  outer = outline.pieces()
  moved = outer.map(piece => piece.moved_right(width * outline.inward))
  cut_at_meetings(moved).map(((source, piece)) => {
    middle = piece.at(0.5)
    fits = piece.is_visible() and outer.all(other => other.distance_to(middle) >= width - noise)
    Slice { piece, source, fits }
  })
}

// Each part comes with the position of the piece that it was cut from.
fn cut_at_meetings(pieces: [Piece]) -> List<(Int, Piece)> {
  var cuts: List<List<F64>> = List.filled(pieces.size, [0.0, 1.0])
  for meeting in meetings(pieces) {
    for place in [meeting.earlier, meeting.later] { cuts[place.index].push(place.fraction) }
  }

  var parts = List<(Int, Piece)>()
  for index, piece in pieces {
    ends = cuts[index].sorted_by(fraction => fraction.ordered_bits())
    for end in 1..ends.size { parts.push((index, piece.between(ends[end - 1], ends[end]))) }
  }

  parts
}

fn detours(outline: Outline, slices: [Slice]) -> List<Detour> {
  first = slices.find_where(slice => slice.fits) else return []
  kept = Set.of(slices.filter(slice => slice.fits).map(slice => slice.source))
  var found = List<Detour>(), dropped = List<Slice>(), from = slices[first].piece.end()
  for step in 1..=slices.size {
    slice = slices[(first + step) % slices.size]
    if slice.fits {
      lost = dropped
        .map(it => it.source)
        .filter(it => outline.is_outward_corner(it) and not kept.has(it))
      found.push(Detour {
        from,
        to: slice.piece.start(),
        pieces: dropped.map(it => it.piece),
        lost_corners: Set.of(lost).size,
      })

      dropped.clear()
      from = slice.piece.end()
    } else {
      dropped.push(slice)
    }
  }

  found
}

// At a corner, the inset picks up where it left off. At a neck that has pinched shut it doesn't.
fn Detour.is_a_corner(self) -> Bool { @from.distance_to(@to) <= widest_gap and not @is_an_arm() }

// In an arm that's too thin, the dropped part makes a U-turn, or nearly does if the arm tapers. A
// single sharp corner nearly does too, so a taper has to have lost two.
fn Detour.is_an_arm(self) -> Bool {
  var heading = 0.0, leftmost = 0.0, rightmost = 0.0
  for piece in @pieces {
    heading += piece.turn()
    (leftmost, rightmost) = (min(leftmost, heading), max(rightmost, heading))
  }

  turn = rightmost - leftmost
  turn >= pi - noise or (@lost_corners >= 2 and turn > sharpest_chamfer + noise)
}
