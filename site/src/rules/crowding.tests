import ./design { Design, distance_near }
import ./outline { fit }
import ./samples { Scribble, scribble, shape }

fn told(design: Design) -> List<Text> {
  explain(fit(design)).flat_map(it => [it.summary()] + it.rivals.map(side => side.outcome))
}

test "a corner that's held by another edge says so" {
  step = shape([(0, 0, 190), (200, 0, 100), (200, 100, 300), (600, 100, 0), (0, 500, 0)])
  expect told(step) == [
    "Edge A–B is 200 px long, but its corners need 290.",
    "shrinks to 175, or 92.1% of 190.",
    "is held to 25 by edge B–C.",
    "Edge B–C is 100 px long, but its corners need 400.",
    "shrinks to 25, or 25% of 100.",
    "shrinks to 75, or 25% of 300.",
  ]
}

test "a sharp angle needs more of its edge than its radius" {
  expect told(shape([(0, 0, 0), (400, 0, 0), (0, 300, 200)])) == [
    "Edge C–A is 300 px long, but its corners need 400.",
    "shrinks to 150, or 75% of 200.",
    "has no arc, and takes none of it.",
  ]
}

fn numbers_in(sentence: Str) -> List<F64> {
  words = sentence[..sentence.size - 1].replace(",", "").replace("%", "")
  words.words().list().filter_map(word => word.to_float())
}

fn check_shortages(outline: Outline) {
  for crowding in explain(outline) {
    [length, needed] = numbers_in(crowding.summary()) else panic("there should be two lengths")
    expect length < needed
    expect length.is_near(crowding.length, 0.0051) and needed.is_near(crowding.wanted(), 0.0051)
    for side in crowding.rivals {
      (corner, shown) = (outline.corners[side.corner], numbers_in(side.outcome))
      if corner.squeeze is none { continue }
      expect shown[0] < F64(corner.asked) and shown[0].is_near(corner.radius(), 0.0051)
      if shown is [_, percent, asked] { expect percent < 100.0 and asked == F64(corner.asked) }
    }
  }
}

test "each shortage shows in the numbers, even once the fitted radii have been typed in" (
  corners: [Scribble; 5],
) {
  var design = scribble(corners) else return
  outline = fit(design)
  check_shortages(outline)
  for index, corner in outline.corners { design.set_radius(index, distance_near(corner.radius())) }
  check_shortages(fit(design))
}
