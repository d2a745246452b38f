// Shapes to start from.
import ./design { Coordinate, Design, Distance, Spot, Vertex }
import ./pins { Axis, Pin }
import ./words { corner_name }

pub data Starter { key name: Text, design: Design }

// Each corner is its x, its y and its radius.
fn starter(name: Str, border: Distance, corners: [(Coordinate, Coordinate, Distance)]) -> Starter {
  vertices = corners.map(((x, y, radius)) => Vertex { spot: Spot { x, y }, radius })
  Starter { name, design: Design(vertices, border) catch refusal { panic("{refusal.message}") } }
}

// `names` has a letter for each corner that gets the pin.
fn Starter.pinned(take self, names: Str, axis: Axis, pin: Pin) -> Starter {
  var design = @design
  for index in 0..design.vertices.size {
    if names.contains(corner_name(index)) { design.set_pin(index, axis, pin) }
  }

  Starter { name: @name, design }
}

const tab = starter("Tab", 12, [
  (0, 0, 40), (220, 0, 72), (220, 80, 48), (480, 80, 32), (480, 340, 64), (0, 340, 64),
])
  .pinned("BC", :across, :start)
  .pinned("CD", :down, :start)

const card = starter("Card", 10, [
  (0, 0, 44), (160, 0, 24), (160, 60, 48), (320, 60, 48), (320, 0, 24), (480, 0, 44),
  (480, 250, 20), (400, 330, 20), (0, 330, 44),
])
  .pinned("BCDE", :across, :middle)
  .pinned("H", :across, :end)
  .pinned("CD", :down, :start)
  .pinned("G", :down, :end)

const badge = starter("Badge", 14, [
  (240, -20, 40), (310, 20, 90), (400, 20, 28), (400, 250, 150), (240, 370, 36), (80, 250, 150),
  (80, 20, 28), (170, 20, 90),
])

const bubble = starter("Bubble", 10, [
  (0, 0, 90), (480, 0, 90), (480, 260, 90), (220, 260, 50), (100, 350, 8), (120, 260, 20),
  (0, 260, 90),
])
  .pinned("DEF", :across, :start)
  .pinned("CDFG", :down, :end)

const star = starter("Star", 12, [
  (240, -30, 22), (302, 95, 30), (440, 115, 22), (340, 212, 30), (363, 350, 22), (240, 285, 30),
  (117, 350, 22), (140, 212, 30), (40, 115, 22), (178, 95, 30),
])

const hourglass = starter("Hourglass", 16, [
  (70, -10, 30), (410, -10, 30), (264, 170, 16), (410, 350, 30), (70, 350, 30), (216, 170, 16),
])

pub const all: List<Starter> = [tab, card, badge, bubble, star, hourglass]
