import ./samples { card, pin_letters, shape, starter }

test "a corner can't be moved onto its neighbor" {
  var design = card([1, 2, 3, 4])
  expect design.move(0, Spot { x: 0, y: 100 }) fails Refusal.same_spot
  expect design.move(0, Spot { x: 200, y: 0 }) fails Refusal.same_spot
  design.move(0, Spot { x: 0, y: 99.99 })
  expect design.points()[0] == Point(0, 99.99)
}

test "splitting an edge adds its middle, and removing that takes it back" {
  var design = card([1, 2, 3, 4])
  design.split_edge(3)
  expect design.vertices[4]
    == Vertex { spot: Spot { x: 0, y: 50 }, radius: 4, pins: Pins { across: :start } }
  design.remove(4)
  expect design == card([1, 2, 3, 4])
}

test "the count of corners stays within its limits" {
  var design = shape([(0, 0, 0), (9000, 0, 0), (0, 9000, 0)])
  expect design.remove(0) fails Refusal.too_few
  for added in 0..97 { design.split_edge(added * 37 % design.vertices.size) }
  expect design.split_edge(0) fails Refusal.too_many
}

test "no change leaves an edge with no length" {
  var spike = shape([(0, 0, 0), (50, 0, 0), (0, 0, 0), (0, 0.01, 0), (-9, 9, 0)])
  expect spike.remove(1) fails Refusal.same_spot
  expect spike.split_edge(2) fails Refusal.same_spot
}

test "a dragged point snaps to its grid and stays in range" {
  expect Spot.near(Point(14.9, -15.1), step: 10) == Spot { x: 10, y: -20 }
  expect Spot.near(Point(1e30, -1e30)) == Spot { x: 10_000, y: -10_000 }
  expect distance_near(-3.0) == 0
}

test "a saved design reads back exactly" (radii: [Distance; 4], border: Distance) {
  expect json.try_decode<Design>(json.encode(card(radii, border))) == card(radii, border)
}

test "saved text that breaks a rule isn't read" {
  saved = json.encode(card([1, 2, 3, 4]))
  expect json.try_decode<Design>(saved.replace("200", "0")) is none
  expect json.try_decode<Design>(saved.replace(":4", ":-4")) is none
}

test "an added corner takes the pins that its neighbors share, where a side counts as a pin" {
  var design = starter("Card")
  for edge in reverse 0..9 { design.split_edge(edge) }
  expect pin_letters(design, :across) == "--CCCCCCC--R-RR--L"
  expect pin_letters(design, :down) == "-T-TTTTT-T--BB-B--"
}

test "a pin that a side overrules isn't passed on" {
  var design = card([0, 0, 0, 0])
  for index in 0..2 { design.set_pin(index, :across, :middle) }
  design.split_edge(0)
  expect pin_letters(design, :across) == "C-C--"
}

test "a shape that was saved before there were pins has Scale for each" {
  corners = [`{"x":0,"y":0}`, `{"x":90,"y":0}`, `{"x":0,"y":60}`]
  vertices = corners.map(spot => `{"radius":7,"spot":` + spot + "}").join(",")
  saved = json.decode<Design>(`{"vertices":[` + vertices + `],"border":2}`)
  expect saved == shape([(0, 0, 7), (90, 0, 7), (0, 60, 7)], border: 2)
  expect pin_letters(saved, :across) == "---" and pin_letters(saved, :down) == "---"
}
