import ./samples { polygon }

fn circle(x: F64, radius: F64, turning: F64) -> List<Piece> {
  [0.3, 0.3 + pi * turning].map(start_angle => Piece.arc(Arc {
    center: Point(x, 0),
    radius,
    start_angle,
    sweep: pi * turning,
  }))
}

const square = polygon([(0, 0), (100, 0), (100, 100), (0, 100)])

test "a path may touch the outline, or be a hundredth outside it" {
  expect not sticks_out(square, square)
  expect not sticks_out(polygon([(5, -0.01), (100.01, 5), (5, 100.01), (-0.01, 50)]), square)
  expect not sticks_out(polygon([(5, -0.01), (95, -0.01), (50, 50)]), square)
  expect sticks_out(polygon([(5, -0.0101), (95, 5), (50, 50)]), square)
}

test "beyond a corner of the outline, the hundredth is measured from that corner" {
  expect not sticks_out(polygon([(-0.007, -0.007), (50, 5), (5, 50)]), square)
  expect sticks_out(polygon([(-0.008, -0.008), (50, 5), (5, 50)]), square)
}

test "an arc can stick out between ends that don't" {
  outline = circle(0, 50, each(1.0, -1.0))
  expect not sticks_out(circle(10.0099, 40, 1), outline)
  expect sticks_out(circle(10.0101, 40, 1), outline)
}

test "a line can cross a slot in the outline, if that's narrow enough" {
  gap = each(0.0, 0.019, 0.021)
  slotted = polygon([
    (0, 0),
    (30, 0),
    (30, 60),
    (30.0 + gap, 60.001),
    (30.0 + gap, 0),
    (100, 0),
    (100, 100),
    (0, 100),
  ])
  expect sticks_out(polygon([(5, 5), (95, 5), (50, 95)]), slotted) == (gap > 0.02)
}

test "a path that never meets the outline is all on one side of it" {
  expect not sticks_out(circle(30, 5, 1), circle(0, 50, 1))
  expect sticks_out(circle(70, 5, 1), circle(0, 50, 1))
  expect sticks_out(square, [])
}
