import ./design { Design }
import ./outline { fit }
import ./samples { shape }

fn told(design: Design) -> List<Text> {
  explain(fit(design)).flat_map(it => [it.summary()] + it.rivals.map(side => side.outcome))
}

test "a corner that's held by another edge says so" {
  step = shape([(0, 0, 190), (200, 0, 100), (200, 100, 300), (600, 100, 0), (0, 500, 0)])
  expect told(step) == [
    "Edge A–B is 200 px long, but its corners need 290.",
    "shrinks from 190 to 175, keeping 92.1%.",
    "is held to 25 by edge B–C.",
    "Edge B–C is 100 px long, but its corners need 400.",
    "shrinks from 100 to 25, keeping 25%.",
    "shrinks from 300 to 75, keeping 25%.",
  ]
}

test "a sharp angle needs more of its edge than its radius" {
  expect told(shape([(0, 0, 0), (400, 0, 0), (0, 300, 200)])) == [
    "Edge C–A is 300 px long, but its corners need 400.",
    "shrinks from 200 to 150, keeping 75%.",
    "has no arc, and takes none of it.",
  ]
}
