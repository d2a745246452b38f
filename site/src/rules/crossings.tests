import math { pi }
import ./samples { polygon }

fn line(from: Point, to: Point) -> Piece { :line(Line.between(from, to)) }

// The lower half of a circle whose radius is 5.
fn bowl(x: F64) -> Piece {
  :arc(Arc { center: Point(x, 0), radius: 5, start_angle: 0, sweep: pi })
}

test "a line meets an arc, and not the rest of its circle" {
  expect common_points(line(Point(-9, 3), Point(9, 3)), bowl(0)) == [Point(-4, 3), Point(4, 3)]
  expect common_points(bowl(0), line(Point(0, 3), Point(9, 3))) == [Point(4, 3)]
  expect common_points(line(Point(-9, -3), Point(9, -3)), bowl(0)).is_empty()
}

test "a tangent touches, and a near miss doesn't" {
  expect common_points(line(Point(-9, 5), Point(9, 5)), bowl(0)).has(Point(0, 5))
  expect common_points(line(Point(-9, 5.001), Point(9, 5.001)), bowl(0)).is_empty()
}

test "two arcs meet where both are drawn" {
  expect common_points(bowl(0), bowl(8)) == [Point(4, 3)]
  expect common_points(bowl(0), bowl(11)).is_empty()
  expect not common_points(bowl(0), bowl(0)).is_empty()
}

test "joints aren't crossings" {
  expect self_crossings(polygon([(0, 0), (10, 0), (10, 10), (0, 10)])).is_empty()
}

test "a bow tie crosses itself once" {
  found = self_crossings(polygon([(0, 0), (10, 10), (10, 0), (0, 10)]))
  expect found.size == 1 and found[0].distance_to(Point(5, 5)) < 1e-9
}

test "touching counts, and so does doubling back" {
  expect self_crossings(polygon([(0, 0), (10, 0), (10, 10), (5, 0), (0, 10)])).size == 1
  expect self_crossings(polygon([(0, 0), (20, 0), (10, 0), (10, 10)])) == [Point(10, 0)]
}
