// Finds whether a path sticks out of a closed outline.
//
// The path is cut wherever it's just too far from one of the outline's pieces or joints. Each part
// is then all too far outside or not at all, so its middle speaks for it.
import math { pi, tau }
import ./crossings { suggested_points }
import ./piece { Arc, Piece, bounds_of }
import ./point { Point }

// The little extra lets a path be exactly a hundredth outside, as two decimals often put it.
const widest_overhang = 0.01 + 1e-8

pub fn sticks_out(path: [Piece], outline: [Piece]) -> Bool {
  boxes = outline.map(side => (side, bounds_of([side])))
  path.any(piece => {
    box = bounds_of([piece])
    near = boxes.filter(it => it.1.is_within(widest_overhang, box)).map(it => it.0)
    middles_of_parts(piece, near.flat_map(rim_of)).any(point => {
      near.all(side => side.distance_to(point) > widest_overhang) and not surrounds(outline, point)
    })
  })
}

// With the rim of the piece after it, this has every point that's just too far from the piece.
fn rim_of(side: Piece) -> List<Piece> {
  [
    side.moved_right(widest_overhang),
    side.moved_right(-widest_overhang),
    :arc(Arc { center: side.start(), radius: widest_overhang, start_angle: 0, sweep: tau }),
  ]
}

// A needless cut does no harm, so the points aren't checked.
fn middles_of_parts(piece: Piece, cutters: [Piece]) -> List<Point> {
  cuts = cutters
    .flat_map(cutter => suggested_points(piece, cutter))
    .map(point => piece.fraction_nearest(point))
    .filter(fraction => 0.0 < fraction < 1.0)
  ends = [0.0] + cuts.sorted_by(fraction => fraction.ordered_bits()) + [1.0]
  List.filled_by(ends.size - 1, i => piece.at((ends[i] + ends[i + 1]) / 2.0))
}

// Whether the outline winds round the point, which is how SVG and CSS fill a path.
fn surrounds(outline: [Piece], point: Point) -> Bool {
  outline.sum(side => angle_seen(side, point)).abs() > pi
}

// How far clockwise the piece goes round the point.
fn angle_seen(side: Piece, point: Point) -> F64 {
  by_chord = (side.start() - point).turn_to(side.end() - point)
  :arc(arc) = side else return by_chord

  // From between an arc and its chord, the chord goes round the other way, by a right angle or
  // more.
  is_between = arc.center.distance_to(point) < arc.radius and by_chord * arc.sweep.sign() < -1.0
  if is_between { by_chord + tau * arc.sweep.sign() } else { by_chord }
}
