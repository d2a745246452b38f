import ./design { Design }
import ./outline { fit }
import ./samples { shape }

fn told(design: Design) -> List<Text> {
  explain(fit(design)).flat_map(it => [it.summary()] + it.rivals.map(side => side.outcome))
}

test "a corner that's held by another edge says so" {
  step = shape([(0, 0, 190), (200, 0, 100), (200, 100, 300), (600, 100, 0), (0, 500, 0)])
  expect told(step) == [
    "Edge A–B is 200 px long, but its corners need 290.",
    "shrinks to 175, or 92.1% of 190.",
    "is held to 25 by edge B–C.",
    "Edge B–C is 100 px long, but its corners need 400.",
    "shrinks to 25, or 25% of 100.",
    "shrinks to 75, or 25% of 300.",
  ]
}

test "a sharp angle needs more of its edge than its radius" {
  expect told(shape([(0, 0, 0), (400, 0, 0), (0, 300, 200)])) == [
    "Edge C–A is 300 px long, but its corners need 400.",
    "shrinks to 150, or 75% of 200.",
    "has no arc, and takes none of it.",
  ]
}
