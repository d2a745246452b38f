// Two corners that face each other across a waist.
fn waist(width: F64) -> List<Name> {
  [
    Name { text: "C", corner: Point(width, 0), away: Point(-1, 0) },
    Name { text: "F", corner: Point(0, 0), away: Point(1, 0) },
  ]
}

fn placed(names: [Name]) -> List<Bounds> { place_names(names, names.map(name => name.corner)) }

test "names that have room stay in their usual places" {
  expect placed(waist(60)).map(box => box.middle()) == [Point(41, 0), Point(19, 0)]
}

test "across any waist, each name is clear, and nearest to its own corner" {
  names = waist(F64(each(12..60)))
  boxes = placed(names)
  expect not boxes[0].overlaps(boxes[1])
  for own in 0..2 {
    (middle, other) = (boxes[own].middle(), names[1 - own].corner)
    expect not boxes[own].overlaps(mark_at(other))
    expect middle.distance_to(names[own].corner) < middle.distance_to(other)
  }
}

test "a name with nowhere to go stays in its usual place" {
  name = waist(60)[1]
  marks = List.filled_by(8, i => Point.at_angle(F64(i * 45).to_radians()) * 19.0)
  expect place_names([name], marks) == [name.usual_box()]
}
