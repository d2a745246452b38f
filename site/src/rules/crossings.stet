// Finds where lines and arcs cross or touch.
import ./piece { Arc, Line, Piece }
import ./point { Bounds, Point }

// Pieces that come this close are touching.
const touching = 1e-8

// Crossings that are closer together than this are reported as one.
const same_crossing = 0.5

// A point of a path, given as one of its pieces and a fraction of the way along that.
pub data Place { index: Int, fraction: F64 }
pub data Meeting { point: Point, earlier: Place, later: Place }

// Every point that two of the pieces have in common, including the joints between them.
pub fn meetings(pieces: [Piece]) -> List<Meeting> {
  boxes = pieces.map(piece => Bounds.around(piece.extremes()))
  var found = List<Meeting>()
  for later in 0..pieces.size {
    for earlier in 0..later {
      if not boxes[earlier].is_within(touching, boxes[later]) { continue }
      for point in common_points(pieces[earlier], pieces[later]) {
        found.push(Meeting {
          point,
          earlier: place_of(point, pieces, earlier),
          later: place_of(point, pieces, later),
        })
      }
    }
  }

  found
}

// The points where a closed path crosses or touches itself. It isn't doing so where it has gone
// less than `shortest_loop` in between, as at a joint.
pub fn self_crossings(path: [Piece], shortest_loop: F64 = 1e-4) -> List<Point> {
  var starts: List<F64> = [0.0]
  for index, piece in path { starts.push(starts[index] + piece.length()) }

  var found = List<Point>()
  for meeting in meetings(path) {
    apart = distance_along(meeting.later, starts) - distance_along(meeting.earlier, starts)
    if min(apart, starts[path.size] - apart) < shortest_loop { continue }
    if found.all(point => point.distance_to(meeting.point) > same_crossing) {
      found.push(meeting.point)
    }
  }

  found
}

fn place_of(point: Point, pieces: [Piece], index: Int) -> Place {
  Place { index, fraction: pieces[index].fraction_nearest(point) }
}

fn distance_along(place: Place, starts: [F64]) -> F64 {
  starts[place.index] + (starts[place.index + 1] - starts[place.index]) * place.fraction
}

// The formulas below only suggest points, and measuring decides. That way a near miss, a tangent
// and two pieces that lie along each other need no cases of their own.
fn common_points(a: Piece, b: Piece) -> List<Point> {
  var suggested = suggested_points(a, b)
  suggested.extend([a.start(), a.end(), b.start(), b.end()])
  suggested.filter(point => a.distance_to(point) <= touching and b.distance_to(point) <= touching)
}

// Where the two would cross if each were a whole line or circle, and perhaps some other points.
pub fn suggested_points(a: Piece, b: Piece) -> List<Point> {
  match (a, b) {
    (:line(first), :line(second)) => where_lines_meet(first, second)
    (:line(line), :arc(arc)) | (:arc(arc), :line(line)) => where_line_meets_circle(line, arc)
    (:arc(first), :arc(second)) => where_circles_meet(first, second)
  }
}

fn where_lines_meet(a: Line, b: Line) -> List<Point> {
  slant = a.heading.cross(b.heading)
  if slant.abs() < 1e-12 { return [] }
  [a.along((b.from - a.from).cross(b.heading) / slant)]
}

fn where_line_meets_circle(line: Line, arc: Arc) -> List<Point> {
  nearest = line.along((arc.center - line.from).dot(line.heading))
  chord_ends(arc, nearest, line.heading)
}

fn where_circles_meet(a: Arc, b: Arc) -> List<Point> {
  apart = a.center.distance_to(b.center)
  if apart < 1e-9 { return [] }
  toward = a.center.direction_to(b.center)
  to_chord = (apart * apart + a.radius * a.radius - b.radius * b.radius) / (2.0 * apart)
  chord_ends(a, a.center + toward * to_chord, toward.turned_right())
}

fn chord_ends(arc: Arc, middle: Point, heading: Point) -> List<Point> {
  from_center = middle - arc.center
  half = max(arc.radius * arc.radius - from_center.dot(from_center), 0.0).sqrt()
  [middle - heading * half, middle + heading * half]
}

// A closed path that has been searched for crossings, and has none.
pub type SimplePath { pub readonly pieces: List<Piece> }
  claim self_crossings(@pieces).is_empty()

pub fn SimplePath.of(take pieces: List<Piece>) -> SimplePath? {
  claim (result is not none) == self_crossings(pieces).is_empty()
  claim if result is some(path) { identical(path.pieces, pieces) }

  if self_crossings(pieces).is_empty() { SimplePath { pieces } } else { none }
}
