import json
import random
import ./design { Design, Vertex }
import ./samples { card, shape, starter }

fn at_size(take design: Design, width: Pixels, height: Pixels) -> Design {
  design.resize(Extent { width, height })
  design
}

fn xs(design: Design) -> List<Pixels> { design.vertices.map(it => Pixels(it.spot.x)) }

test "halves go right or down, on either side of 0 and whether it grows or shrinks" {
  var design = shape([(-20, -20, 0), (-10, -20, 0), (-10, -10, 0), (-15, -15, 0)])
  pin = each(Pin.middle, Pin.scale)
  for axis in Axis.all { design.set_pin(3, axis, pin) }
  expect at_size(design, 10.01, 9.99).vertices[3].spot == Spot { x: -14.99, y: -15 }
  expect at_size(design, 9.97, 10.03).vertices[3].spot == Spot { x: -15.01, y: -14.98 }
}

test "a slanted edge may become upright, and an upright one may lean either way" {
  var design =
    shape([(0, 0, 0), (100, 0, 0), (150, 50, 0), (200, 99, 0), (100, 99, 0), (100, 70, 0)])
  for (index, pin) in [(1, Pin.start), (2, Pin.end), (4, Pin.start)] {
    design.set_pin(index, :across, pin)
  }

  expect xs(at_size(design, 150, 99)) == [0, 100, 100, 150, 100, 75]
  expect xs(at_size(design, 300, 99)) == [0, 100, 250, 300, 100, 150]
  expect at_size(design, 149.99, 99) fails Misfit.reversed(1)
  expect at_size(at_size(design, 150, 99), 149.99, 99) fails Misfit.reversed(1)
}

test "a corner that a resize brings to a side keeps its own pin, until the shape is reshaped" {
  var design = shape([(0, 0, 0), (300, 0, 0), (300, 100, 0), (0, 100, 0), (200, 50, 0)])
  design.set_pin(4, :across, :start)
  var narrow = at_size(design, 200, 100)
  expect at_size(narrow, 300, 100) == design
  narrow.set_pin(0, :down, :middle)
  expect xs(at_size(narrow, 300, 100))[4] == 300
}

test "a length of 0 can't be changed, though the other can" {
  line = shape([(5, 0, 0), (5, 30, 0), (5, 100, 0)])
  expect at_size(line, 1, 100) fails Misfit.flat(:across)
  expect at_size(line, 0, 0) fails Misfit.not_above_zero
  expect at_size(line, 0, 50).vertices[1].spot == Spot { x: 5, y: 15 }
}

test "a size can span the whole plane, and a huge one names a corner" {
  design = shape([(-10_000, -10_000, 0), (-9000, -9500, 0), (-9999.99, -9000, 0)])
  expect xs(at_size(design, 20_000, 20_000)) == [-10_000, 10_000, -9999.8]
  expect at_size(design, 20_000, 20_000.01) fails Misfit.out_of_range(2)
  expect at_size(design, Pixels.units(Int.max_value()), 5) fails Misfit.out_of_range(1)
}

test "a change that isn't reshaping keeps the starting shape" {
  var design = at_size(starter("Star"), 7, 380)
  design.set_every_radius(3)
  design.set_border(1)
  design.move(1, design.vertices[1].spot)
  design.set_pin(1, :across, :scale)
  expect design.move(1, design.vertices[2].spot) fails _
  expect at_size(design, 400, 380).spots() == starter("Star").spots()
}

test "saved text whose corners don't follow from its starting shape isn't read" {
  saved = json.encode(at_size(card([1, 2, 3, 4]), 777, 100))
  expect json.try_decode<Design>(saved) is not none
  expect json.try_decode<Design>(saved.replace("200", "0")) is none
  expect json.try_decode<Design>(saved.replace(`,{"x":0.00,"y":100.00}]`, "]")) is none
}

// The model follows the README's words, in hundredths. A float holds these halves exactly.
fn model_axis(places: [Int], pins: [Pin], length: Int) -> List<Int> {
  (low, high) = (places.sorted()[0], places.sorted()[places.size - 1])
  List.filled_by(places.size, i => {
    place = places[i]
    exact = if place == low or (place != high and pins[i] == :start) {
      F64(place)
    } else if place == high or pins[i] == :end {
      F64(low + length - (high - place))
    } else if pins[i] == :middle {
      F64(low) + F64(length) / 2.0 + (F64(place) - F64(low + high) / 2.0)
    } else {
      F64(low) + F64((place - low) * length) / F64(high - low)
    }

    (exact + 0.5).floor().to_int() else panic("it isn't finite")
  })
}

type Outcome = taken(List<(Int, Int)>) | refused(Misfit)

fn model(start: [Vertex], width: Int, height: Int) -> Outcome {
  (old_x, old_y) = (start.map(it => it.spot.x.units), start.map(it => it.spot.y.units))
  (left, top) = (old_x.sorted()[0], old_y.sorted()[0])
  if old_x.all(x => x == left) { return :refused(:flat(:across)) }
  if old_y.all(y => y == top) { return :refused(:flat(:down)) }
  x = model_axis(old_x, start.map(it => it.pins.across), width)
  y = model_axis(old_y, start.map(it => it.pins.down), height)
  for i in 0..start.size {
    j = (i + 1) % start.size
    if x[i] == x[j] and y[i] == y[j] { return :refused(:collapsed(i)) }
    if (x[j] - x[i]) * (old_x[j] - old_x[i]) < 0 or (y[j] - y[i]) * (old_y[j] - old_y[i]) < 0 {
      return :refused(:reversed(i))
    }
  }

  for i in 0..start.size {
    if x[i] < left or x[i] > left + width or y[i] < top or y[i] > top + height {
      return :refused(:out_of_box(i))
    }

    if x[i] > 1_000_000 or y[i] > 1_000_000 { return :refused(:out_of_range(i)) }
  }

  :taken(List.filled_by(start.size, i => (x[i], y[i])))
}

fn outcome(edit design: Design, width: Int, height: Int) -> Outcome {
  size = Extent { width: Pixels.units(width), height: Pixels.units(height) }
  design.resize(size) catch misfit { return :refused(misfit) }
  :taken(design.spots().map(spot => (spot.x.units, spot.y.units)))
}

// Half are on a coarse grid, where corners meet each other and the sides exactly.
fn any_length(edit rng: random.Rng) -> Int {
  match rng.below(8) {
    0 => 1 + rng.below(9)
    1 => 970_000 + rng.below(40_000)
    2 | 3 => 1 + rng.below(40_000)
    else => 500 * (1 + rng.below(80))
  }
}

test "whatever is done, each size is the model's, worked out from the last reshaping" (seed: u32) {
  var rng = random.new(seed), design = samples.island(seed) else return
  var start = design.vertices
  for _ in 0..60 {
    (index, before) = (rng.below(design.vertices.size), design.vertices)
    match rng.below(12) {
      0 | 1 | 2 => design.set_pin(index, Axis.all[rng.below(2)], Pin.all[rng.below(4)])
      3 => design.move(index, Spot {
        ..before[index].spot,
        x: Pixels(rng.below(9) * 25),
      }) catch _ {}
      4 => if rng.below(2) == 0 {
        design.split_edge(index) catch _ {}
      } else {
        design.remove(index) catch _ {}
      }
      5 => design.set_radius(index, Pixels(rng.below(99)))
      6 => design = json.decode<Design>(json.encode(design))
      else => {
        (width, height) = (any_length(edit rng), any_length(edit rng))
        expect outcome(edit design, width, height) == model(start, width, height)
        expect design.vertices.map(it => (it.radius, it.pins))
          == before.map(it => (it.radius, it.pins))
        continue
      }
    }

    if design.vertices.map(it => (it.spot, it.pins)) != before.map(it => (it.spot, it.pins)) {
      start = design.vertices
    }
  }
}
