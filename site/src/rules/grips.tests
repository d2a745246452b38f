import ./design { Pixels }
import ./outline { fit }
import ./samples { card }

test "a press finds the nearest handle, or else an edge" {
  design = card([30, 0, 0, 0])
  (outline, box) = (fit(design), design.box())
  expect grip_at(Point(2, 2), outline, box, 2, 12, 0) == Grip.vertex(0)
  expect grip_at(Point(31, 33), outline, box, 2, 12, 0) == Grip.radius(0)
  expect grip_at(Point(193, 7), outline, box, 2, 12, 0) == Grip.radius(1)
  expect grip_at(Point(100, 99), outline, box, 2, 12, 0) == Grip.midpoint(2)
  expect grip_at(Point(60, 99), outline, box, 2, 12, 0) == Grip.edge(2)
  expect grip_at(Point(60, 90), outline, box, 2, 12, 0) is none
}

test "of two handles on one spot, the selected corner's is grabbed" {
  (design, selected) = (card([50, 50, 50, 50]), each(0, 3))
  expect grip_at(Point(50, 50), fit(design), design.box(), 1, 12, selected) == Grip.radius(selected)
}

test "a handle's place stands for its radius" (radius: u8) {
  corner = fit(card([Pixels(radius), 0, 0, 0])).corners[0]
  expect radius_at(place_for(F64(radius), corner, 1.5), corner, 1.5).is_near(F64(radius), 1e-9)
}

test "the handle of a huge request stays within reach" {
  corner = fit(card([9999, 0, 0, 0])).corners[0]
  expect radius_handle(corner, 1).distance_to(Point(100, 100)).is_near(70.0, 1e-4)
}
