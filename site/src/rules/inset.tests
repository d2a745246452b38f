import ./design { Coordinate, Design, Spot, Vertex, distance_near }
import ./drawing { Drawing }
import ./measure { chords, depth, straddles }
import ./outline { fit }
import ./path_data { closed_path }
import ./samples { Scribble, card, island, scribble, shape, star }

fn inset(design: Design) -> Inset { inset_of(fit(design), design.border) }

fn pieces(design: Design) -> List<Piece> {
  :sound(path) = inset(design) else panic("the inset isn't sound")
  path.pieces
}

fn rounded(point: Point) -> (F64, F64) { (point.x.round_to(3), point.y.round_to(3)) }

fn joints(design: Design) -> List<(F64, F64)> {
  pieces(design).map(piece => rounded(piece.start()))
}

fn radii(design: Design) -> List<F64> {
  pieces(design).filter_map(piece => if piece is :arc(arc) { arc.radius.round_to(3) } else { none })
}

fn cause(design: Design) -> Cause? {
  if inset(design) is :flagged(flaw) { flaw.cause } else { none }
}

fn exported(design: Design) -> Text {
  closed_path(pieces(design), Drawing(fit(design), inset(design)).bounds.low)
}

// Two lobes with a neck between them that's 40 across.
fn hourglass(border: Distance) -> Design {
  shape([(0, 0, 0), (200, 0, 0), (120, 150, 0), (200, 300, 0), (0, 300, 0), (80, 150, 0)], border)
}

// A square with an arm on top that's 20 across.
fn chimney(border: Distance) -> Design {
  shape([(0, -50, 0), (20, -50, 0), (20, 0, 0), (200, 0, 0), (200, 200, 0), (0, 200, 0)], border)
}

// The same, but the arm narrows to 18 at its end.
fn tapered_chimney(border: Distance, radius: Distance = 0) -> Design {
  var design =
    shape([(0, -50, 0), (18, -50, 0), (20, 0, 0), (200, 0, 0), (200, 200, 0), (0, 200, 0)], border)
  design.set_every_radius(radius)
  design
}

// A sharp triangle with one more corner in a side, which is straight if y is -x / 10.
fn spike(corner: (Coordinate, Coordinate, Distance), border: Distance) -> Design {
  shape([(0, 0, 0), corner, (400, -40, 0), (400, 40, 0)], border)
}

test "an outward arc loses the border's width, and one that's too tight becomes a point" {
  design = card([30, 10, 4, 0], border: 10)
  expect radii(design) == [20.0]
  expect joints(design) == [(10, 30), (30, 10), (190, 10), (190, 90), (10, 90)]
}

test "an inward corner gains the border's width, even if it's sharp" {
  expect radii(chimney(6)) == [6.0]
}

test "the inset is inside a polygon that runs counterclockwise" {
  design = shape([(0, 0, 0), (0, 300, 0), (400, 0, 0)], border: 10)
  expect joints(design) == [(10, 10), (10, 280), (370, 10)]
}

test "a small chamfer is swallowed by the point" {
  design = shape([(5, 0, 0), (200, 0, 0), (200, 100, 0), (0, 100, 0), (0, 5, 0)], border: 20)
  expect joints(design) == [(20, 20), (180, 20), (180, 80), (20, 80)]
}

test "a point can be made with an arc that has taken the whole edge" {
  // The arc has its center at (100, 100) and a radius of 90, and meets the line y = 90.
  expect joints(card([0, 100, 0, 0], border: 10)).has((189.443, 90))
}

test "a neck is flagged from the moment that its sides touch" {
  expect cause(hourglass(19.99)) is none
  expect cause(hourglass(20)) == :crosses_itself
  :flagged(flaw) = inset(hourglass(25)) else panic("it isn't flagged")
  expect flaw.broken.count(piece => piece is :arc(_) and piece.is_visible()) == 2

  // The sides slope by 8 in 15, so they cross (25 * 17 - 20 * 15) / 8 above and below the neck.
  marks = flaw.marks.map(rounded)
  expect marks.size == 2 and marks.has((100, 134.375)) and marks.has((100, 165.625))
}

test "an arm that's too thin for both of its borders is flagged" {
  expect cause(chimney(9.99)) is none
  expect cause(chimney(each(10, 10.01, 30))) == :crosses_itself
}

test "an arm that tapers is flagged from the moment that its end is lost" {
  expect cause(tapered_chimney(9.17)) is none
  expect cause(tapered_chimney(8, radius: 20)) is none
  expect cause(tapered_chimney(15, radius: 20)) == :crosses_itself
  expect narrow_to_fit(fit(tapered_chimney(15)), 15) == 9.17
  expect cause(tapered_chimney(each(9.18, 9.2, 15))) == :crosses_itself
}

test "a thin arm that tapers by a hair is flagged" {
  design =
    shape([(0, -500, 0), (19.99, -500, 0), (20, 0, 0), (200, 0, 0), (200, 200, 0), (0, 200, 0)], 15)
  expect cause(design) == :crosses_itself
}

test "sides that are 28.1° from parallel make an arm, and at 30.8° they make a chamfer" {
  expect cause(shape([(0, -5, 0), (200, -55, 0), (200, 55, 0), (0, 5, 0)], 15)) == :crosses_itself
  expect exported(shape([(0, -5, 0), (200, -60, 0), (200, 60, 0), (0, 5, 0)], 15))
    == "M38.389 60 L185 19.682 L185 100.318 L38.389 60 Z"
}

test "a single corner gives a point, however sharp it is" {
  expect exported(shape([(0, 0, 0), (400, -40, 0), (400, 40, 0)], 10))
    == "M100.499 40 L390 11.05 L390 68.95 L100.499 40 Z"
}

test "a second corner only makes an arm if it's outward" {
  expect cause(spike((40, -6, 0), 10)) == :crosses_itself
  expect cause(spike((40, each(-4, -2), 0), 10)) is none
}

test "a second outward corner only makes an arm once nothing is left of it" {
  expect radii(spike((80, -12, 1000), 10)) == [990.0]
  expect cause(spike((80, -12, 1000), 15)) == :crosses_itself
}

test "a full U-turn is an arm even if it takes in just one corner whole" {
  design = shape([(-200, 0, 0), (0, 0, 0), (0, -50, 0), (20, 60, 100), (-200, 200, 0)], 20)
  expect cause(design) == :crosses_itself
}

test "an inset that has turned inside out is flagged" {
  expect cause(card([0, 0, 0, 0], border: each(50.01, 150, 10_000))) == :no_room
  expect cause(card([0, 0, 0, 0], border: 50)) == :crosses_itself
}

test "a tangled outline has no inside, and no border needs no flag" {
  expect cause(shape([(0, 0, 0), (99, 99, 0), (99, 0, 0), (0, 99, 0)], 1)) == :tangled_outline
  expect inset(card([9, 9, 9, 9])) is :off
}

test "narrowing finds the limit" { expect narrow_to_fit(fit(hourglass(0)), 60) == 19.99 }

test "a triangle has an inset until the border reaches its incircle" (
  corners: [Scribble; 3],
  border: u8,
) {
  design = scribble(corners, border) else return
  edges = fit(design).edges
  twice_area = (edges[1].from - edges[0].from).cross(edges[2].from - edges[0].from).abs()
  inradius = twice_area / edges.sum(edge => edge.length)

  // An arc that's larger than the incircle cuts into it.
  is_whole = fit(design).corners.all(corner => corner.radius() <= inradius)
  if is_whole and F64(border) < inradius - 0.1 { expect cause(design) is none }
  if F64(border) > inradius + 0.1 { expect cause(design) is not none }
}

// Neither where a polygon starts, which way it runs nor how it's turned should matter to a flag.
data Pose { first: u8, is_reversed: Bool, degrees: u8 }

fn posed(points: [Point], pose: Pose, radius: u8, border: u8) -> Design {
  across = Point.at_angle(F64(pose.degrees).to_radians())
  var vertices = List.filled_by(points.size, i => {
    point = points[(i + Int(pose.first)) % points.size]
    Vertex {
      spot: Spot.near(across * point.x + across.turned_right() * point.y),
      radius: Pixels(radius),
    }
  })

  if pose.is_reversed { vertices.reverse() }
  Design(vertices, Pixels(border)) catch refusal { panic("{refusal.message}") }
}

test "an arm that's drawn by hand is flagged when it's too thin, and not when it has room" (
  slips: [(i8, i8); 6],
  pose: Pose,
  radius: u8,
) {
  exact = chimney(0).points()
  points = List.filled_by(6, i => exact[i] + Point(F64(slips[i].0), F64(slips[i].1)) / 64.0)
  expect cause(posed(points, pose, radius, 7)) is none
  expect cause(posed(points, pose, radius, 15)) == :crosses_itself
}

test "a wedge is flagged just when its end is lost and its sides are under 30° from parallel" (
  spread: u8,
  end: u8,
  pose: Pose,
  radius: u8,
) {
  (degrees, half_end) = (F64(spread % 60) + 0.5, F64(end % 20) + 1.0)
  slant = degrees.to_radians() / 2.0
  half_base = half_end + 5000.0 * slant.tan()
  points = [
    Point(0, -half_end),
    Point(5000, -half_base),
    Point(5000, half_base),
    Point(0, half_end),
  ]

  // A border of 15 along a side covers this much of the end's own border.
  covered = 15.0 * (1.0 - slant.sin()) / slant.cos()
  found = cause(posed(points, pose, radius % 30, 15))

  // The margin is for the corners, which are rounded to two decimals.
  if degrees < 30.0 and half_end < covered - 0.02 { expect found == :crosses_itself }
  if degrees > 30.0 or half_end > covered + 0.02 { expect found is none }
}

// The limit is half of the neck's width, and the margin is for corners rounded to two decimals.
fn check_neck(design: Design, across: F64, further: u8) {
  (outline, limit) = (fit(design), across / 2.0)
  for margin in [0.03, 0.03 + F64(further) / 8.0] {
    expect inset_of(outline, distance_near(max(limit - margin, 0.01))) is :sound(_)
    :flagged(flaw) = inset_of(outline, distance_near(limit + margin)) else panic("it isn't flagged")
    expect flaw.cause == :crosses_itself and not flaw.marks.is_empty()
  }

  expect F64(narrow_to_fit(outline, distance_near(limit + 30.0))).is_near(limit, 0.03)
}

test "a neck between two inward corners is flagged just when the borders meet" (
  gap: u8,
  shift: i8,
  pose: Pose,
  radius: u8,
  further: u8,
) {
  (left, right) = (Point(0, 0), Point(F64(gap) + 1.0, F64(shift) / 256.0 * (F64(gap) + 1.0)))
  points = [
    left + Point(-900, -1200), right + Point(900, -1200), right,
    right + Point(900, 1200), left + Point(-900, 1200), left,
  ]

  // The sides slope by 3 in 4, so each arc's center is 5/4 of its radius behind its corner.
  behind = Point(F64(radius) * 1.25, 0)
  across = (left - behind).distance_to(right + behind) - 2.0 * F64(radius)
  check_neck(posed(points, pose, radius, 0), across, further)
}

test "a neck between an inward corner and a side is flagged just when the borders meet" (
  gap: u8,
  pose: Pose,
  radius: u8,
  further: u8,
) {
  tip = Point(F64(gap) + 1.0, 0)
  points = [Point(0, -1200), tip + Point(900, -1200), tip, tip + Point(900, 1200), Point(0, 1200)]
  check_neck(posed(points, pose, radius, 0), tip.x + F64(radius) / 4.0, further)
}

test "a neck that's a corridor is flagged just when the borders meet" (
  gap: u8,
  length: u8,
  pose: Pose,
  radius: u8,
  further: u8,
) {
  (x, y) = (F64(length) + 1.0, (F64(gap) + 1.0) / 2.0)
  lobe: List<Point> = [
    Point(x, -y),
    Point(x, -500),
    Point(900, -500),
    Point(900, 500),
    Point(x, 500),
    Point(x, y),
  ]
  check_neck(posed(lobe + lobe.map(point => -point), pose, radius, 0), 2.0 * y, further)
}

// Finds the piece of the outline that each piece of the inset runs along, and looks at the corners
// between one and the next. A corner that's only partly skipped is left out.
fn skips_an_arm(outline: Outline, inner: [Piece]) -> Bool {
  outer = outline.pieces()
  followed = inner.map(piece => {
    distances = outer.map(it => it.distance_to(piece.at(0.5)))
    distances.find_where(it => distances.all(other => it <= other)) else panic("none is nearest")
  })

  for index, from in followed {
    var headings: List<F64> = [0.0], outward = 0
    for step in 1..(followed[(index + 1) % followed.size] - from).floor_mod(outer.size) {
      turn = outer[(from + step) % outer.size].turn().to_degrees() * outline.inward
      headings.push(headings[step - 1] + turn)
      if turn > 1e-6 { outward += 1 }
    }

    if outward >= 2 and headings.any(a => headings.any(b => a - b > 150.0)) { return true }
  }

  false
}

fn check_if_sound(design: Design) {
  :sound(path) = inset(design) else return
  (outer, inner) = (chords(fit(design).pieces(), 64), chords(path.pieces, 16))
  for index, piece in path.pieces {
    expect piece.end().distance_to(path.pieces[(index + 1) % path.pieces.size].start()) <= 0.01
    for fraction in [0.0, 0.3, 0.8] {
      expect depth(piece.at(fraction), outer).is_near(F64(design.border), 0.1)
    }
  }

  expect not inner.any(a => inner.any(b => straddles(a, b) and straddles(b, a)))
  expect not skips_an_arm(fit(design), path.pieces)
}

test "a sound inset is closed, even and uncrossed, and skips no arm" (
  corners: [Scribble; 7],
  border: u8,
) {
  set_time_limit(120s)
  check_if_sound(star(corners, border % 64) else return)
}

test "a sound inset of any polygon at all is closed, even and uncrossed, and skips no arm" (
  corners: [Scribble; 5],
  border: u8,
) {
  set_time_limit(120s)
  check_if_sound(scribble(corners, border % 64) else return)
}

test "an island's sound inset is closed, even and uncrossed, and skips no arm" (seed: u32) {
  set_time_limit(120s)
  check_if_sound(island(seed) else return)
}

test "a thin border is never flagged in a roomy shape" (corners: [Scribble; 8], border: u8) {
  gentle = corners.map(corner => Scribble { ..corner, radius: corner.radius % 20 })
  expect cause(star(gentle, border % 20) else return) is none
}

test "a corner that's very nearly straight doesn't flag the inset" (
  rise: i8,
  radius: u8,
  border: u8,
) {
  bump = Pixels.units(Int(rise))
  design = shape(
    [(0, 0, 9999), (3000, bump, Pixels(radius)), (9000, 0, 5), (4000, 9000, 0)],
    Pixels(border),
  )
  expect cause(design) is none
}

test "an overshoot that's too small to see is still trimmed" {
  expect cause(shape([(0, 0, 9999), (3000, -1.01, 0), (9000, 0, 5), (4000, 9000, 0)], 2)) is none
}

// Once it's turned and rounded to two decimals, each added corner is a hair inward or outward.
test "corners that are added along a square's sides never flag it" (
  added: u8,
  size: u8,
  pose: Pose,
  radius: u8,
  border: u8,
) {
  set_time_limit(120s)
  (per_side, half) = (Int(added) % 25 + 1, 2.0 * F64(border) + 20.0 * F64(size) + 1.0)
  points = List.filled_by(4 * per_side, i => {
    along = Point.at_angle(F64(i / per_side) * pi / 2.0)
    (along * (2.0 * F64(i % per_side) / F64(per_side) - 1.0) - along.turned_right()) * half
  })

  expect cause(posed(points, pose, radius, border)) is none
}

test "a regular polygon of up to 100 corners has an inset until the border reaches its middle" (
  added: u8,
  size: u8,
  pose: Pose,
  radius: u8,
  border: u8,
) {
  set_time_limit(120s)
  (count, inradius) = (3 + Int(added) % 98, F64(size) + 1.5)
  step = 2.0 * pi / F64(count)
  points =
    List.filled_by(count, i => Point.at_angle(step * F64(i)) * (inradius / (step / 2.0).cos()))
  found = cause(posed(points, pose, radius, border))
  if F64(border) < inradius { expect found is none } else { expect found == :no_room }
}
