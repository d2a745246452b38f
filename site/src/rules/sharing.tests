fn lengths(edges: [Amount], wants: [Amount]) -> List<Int> {
  share_edges(edges, wants).map(share => Int(share.length))
}

test "corners that fit exactly get all that they want" {
  shares = share_edges([100, 100, 100], [60, 40, 40])
  expect shares == [Share { length: 60 }, Share { length: 40 }, Share { length: 40 }]
}

test "rivals shrink in proportion, and the others are left alone" {
  expect share_edges([60, 500, 500, 500], [80, 40, 30, 0]) == [
    Share { length: 40, forced_by: 0 },
    Share { length: 20, forced_by: 0 },
    Share { length: 30 },
    Share { length: 0 },
  ]
}

test "the last edge is shared with the first corner" {
  expect lengths([500, 500, 60], [80, 10, 40]) == [40, 10, 20]
}

test "room that a rival can't use goes to the other corner" {
  // Edge 1 holds corner 1 to 10, which leaves 90 of edge 0 and not just half of it.
  expect lengths([100, 20, 500, 500], [100, 100, 100, 0]) == [90, 10, 10, 0]
  expect share_edges([100, 20, 500, 500], [85, 100, 100, 0])[0] == Share { length: 85 }
}

test "the largest amounts don't overflow" {
  most: List<Amount> = [max_amount, max_amount, max_amount]
  expect lengths(most, most) == List.filled(3, max_amount / 2)
}

// Grows every arc a ten-thousandth at a time, and stops each when one of its edges is full.
fn grow_slowly(edges: [Amount], wants: [Amount]) -> List<Int> {
  count = edges.size
  var sizes = List.filled(count, 0), steps = wants.map(want => want / 10_000)
  for _ in 0..10_000 {
    full = List.filled_by(count, a => {
      b = (a + 1) % count
      sizes[a] + steps[a] + sizes[b] + steps[b] > edges[a]
    })

    for corner in 0..count {
      if full[corner] or full[(corner + count - 1) % count] { steps[corner] = 0 }
      sizes[corner] += steps[corner]
    }
  }

  sizes
}

test "the sharing matches growing the arcs slowly" (sides: [(u8, u8); 5]) {
  edges: List<Amount> = sides.map(side => Amount(Int(side.0) * 10_000))
  wants: List<Amount> = sides.map(side => Amount(Int(side.1) * 10_000))
  slow = grow_slowly(edges, wants)
  for corner, length in lengths(edges, wants) {
    // Each of the five arcs may stop one step early, and leave that to its neighbor.
    expect (length - slow[corner]).abs() <= 5 * 255
  }
}
