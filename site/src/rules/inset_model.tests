// A plain model of when an inset has to be flagged, and when it has to be sound. It only samples
// the shape, so it gives no verdict near a limit, or where there may be a thin arm.
import ./design { Design, Distance, distance_near }
import ./inset { Cause, inset_of }
import ./measure { chords, depth, straddles }
import ./outline { Outline, fit }
import ./point { Point }
import ./samples { island }

// No point of the shape or of its outline is further than `slack` from a sample.
const spacing = 4.0
const slack = 3.0

// The grid covers any island.
const columns = 51

type Verdict = tangled | too_wide | split | roomy | unsure

// A place on the outline. `heading` is in degrees, and goes on adding up from the start.
data Sample { point: Point, inward: Point, heading: F64, piece: Int }

fn cell_point(cell: Int) -> Point { Point(F64(cell % columns), F64(cell / columns)) * spacing }

// Whether there are two places inside the border with no way between them.
fn is_split(depths: [F64], width: F64) -> Bool {
  start = depths.find_where(it => it > width + 0.5) else return false
  var is_reached = List.filled(depths.size, false)
  var waiting: List<Int> = [start]
  while waiting.pop() is some(cell) {
    if not (0 <= cell < depths.size) or is_reached[cell] or depths[cell] < width - slack {
      continue
    }

    is_reached[cell] = true
    waiting += [cell - 1, cell + 1, cell - columns, cell + columns]
  }

  for cell, it in depths {
    if it > width + 0.5 and not is_reached[cell] { return true }
  }

  false
}

// They're at most 3° apart on an arc, even one that has no length.
fn samples_along(outline: Outline) -> List<Sample> {
  var found = List<Sample>(), heading = outline.corners[0].heading.angle().to_degrees()
  for index, piece in outline.pieces() {
    turn = piece.turn().to_degrees()
    count = max(piece.length() / spacing, turn.abs() / 3.0).ceil().to_int_clamped(1, 1000)
    for step in 0..count {
      fraction = F64(step) / F64(count)
      here = heading + turn * fraction
      inward = Point.at_angle(here.to_radians()).turned_right() * outline.inward
      found.push(Sample { point: piece.at(fraction), inward, heading: here, piece: index })
    }

    heading += turn
  }

  found
}

// At a neck's narrowest, its sides face each other squarely.
fn may_have_a_neck(along: [Sample], width: F64) -> Bool {
  along.any(a => along.any(b => {
    a.inward.dot(b.inward) < -0.996
      and a.inward.dot(b.point - a.point) > -slack
      and a.point.distance_to(b.point) < 2.0 * (width + slack)
  }))
}

// Rolls a disc that's a little too large around the inside, and looks at each stretch that it
// skips.
fn may_have_an_arm(outline: Outline, along: [Sample], width: F64) -> Bool {
  pieces = outline.pieces()
  (outer, radius) = (chords(pieces, 16), width + slack)
  is_skipped = along.map(it => depth(it.point + it.inward * radius, outer) < radius - 0.2)
  var low = 0.0, high = 0.0, corners = Set<Int>()

  // The second lap is for a stretch that goes past the start.
  for step in 0..2 * along.size {
    sample = along[step % along.size]
    heading = sample.heading + F64(step / along.size) * 360.0 * outline.inward
    if step == 0 or not is_skipped[step % along.size] {
      (low, high, corners) = (heading, heading, Set<Int>())
    }

    (low, high) = (min(low, heading), max(high, heading))
    if pieces[sample.piece].turn() * outline.inward > 0.0 { _ = corners.add(sample.piece) }
    if high - low > 175.0 or (corners.size >= 2 and high - low > 145.0) { return true }
  }

  false
}

// Whether the outline comes back to within a hair of itself, which chords can't tell from touching.
fn may_touch(outer: [(Point, Point)]) -> Bool {
  whole = outer.sum(((a, b)) => a.distance_to(b))
  for index, (point, _) in outer {
    var gone = 0.0
    for step in 0..outer.size {
      (a, b) = outer[(index + step) % outer.size]
      is_elsewhere = gone > 2.0 and whole - gone - a.distance_to(b) > 2.0
      if is_elsewhere and depth(point, [(a, b)]).abs() < 0.2 { return true }
      gone += a.distance_to(b)
    }
  }

  false
}

fn verdict(outline: Outline, depths: [F64], width: F64) -> Verdict {
  (outer, along) = (chords(outline.pieces(), 16), samples_along(outline))
  if outer.any(a => outer.any(b => straddles(a, b) and straddles(b, a))) { return :tangled }
  if may_touch(outer) { return :unsure }
  if depths.all(it => it < width - slack) { return :too_wide }
  if is_split(depths, width) { return :split }
  if depths.all(it => it < width + 0.5) { return :unsure }
  if may_have_a_neck(along, width) or may_have_an_arm(outline, along, width) {
    :unsure
  } else {
    :roomy
  }
}

// Tries the design's own border, and others up to one that's wider than the shape.
fn check(design: Design) -> List<Verdict> {
  outline = fit(design)
  outer = chords(outline.pieces(), 16)
  depths = List.filled_by(columns * columns, cell => depth(cell_point(cell), outer))
  var deepest = 0.0
  for it in depths { deepest = max(deepest, it) }
  var borders: List<Distance> = [design.border, distance_near(deepest + spacing)]
  for part in [0.2, 0.5, 0.7] { borders.push(distance_near(1.0 + deepest * part)) }
  borders.map(border => check_border(outline, depths, border))
}

fn check_border(outline: Outline, depths: [F64], border: Distance) -> Verdict {
  (found, width) = (inset_of(outline, border), F64(border))
  cause: Cause? = if found is :flagged(flaw) { flaw.cause } else { none }
  expected = verdict(outline, depths, width)
  match expected {
    :tangled => expect cause == :tangled_outline
    :too_wide => expect cause == :no_room
    :split => expect cause == :crosses_itself
    :roomy => expect found is :sound(_)
    :unsure => {}
  }

  // A sound inset surrounds all that's deeper than the border, and nothing else.
  if found is :sound(path) {
    inner = chords(path.pieces, 24)
    for cell, it in depths {
      if it > 0.0 and (it - width).abs() > 0.5 {
        expect (depth(cell_point(cell), inner) > 0.0) == (it > width)
      }
    }
  }

  expected
}

test "an inset is flagged or sound as the model says" (seed: u32) {
  set_time_limit(120s)
  _ = check(island(seed) else return)
}

test "the islands reach every verdict often, so the model isn't idle" {
  set_time_limit(120s)
  verdicts = List.filled_by(60, seed => u32(seed)).filter_map(island).flat_map(check)
  for kind in Verdict.all { expect verdicts.count(it => it == kind) >= 10 }
  expect verdicts.count(it => it == :unsure) * 2 < verdicts.size
}
