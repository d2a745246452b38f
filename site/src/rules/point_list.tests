import ./samples { shape }

test "points are read however they're laid out" {
  text = each(
    "0,0 80,0 -0.5,40",
    " 0 0\n8e1, 0\n80 0\n-0.501 40\n0 0\n",
    `<polygon id="p1" points="0,0 80,0 -.5,40" stroke-width="2"/>`,
    `<polygon points='0,0 80,0 -0.5,40'/>`,
  )
  expect read_polygon(text) == shape([(0, 0, 4), (80, 0, 4), (-0.5, 40, 4)], border: 1)
}

test "each mistake is named" {
  expect read_polygon(each("", "1,1", "0,0 5,5 0,0")) fails Unreadable.refused(:too_few)
  expect read_polygon("0,0 5,5 9") fails Unreadable.unpaired
  expect read_polygon("0,0 5px,5 9,0") fails Unreadable.not_a_number("5px")
  expect read_polygon("0,0 5,5 -10001,0") fails Unreadable.out_of_range("-10001")
  expect read_polygon(List.filled_by(101, i => "{i},{i % 2}").join(" ")) fails Unreadable.refused(
    :too_many
  )
}

test "no text makes it panic" (text: Text) {
  _ = read_polygon(text) catch problem { expect not problem.message().is_empty() }
}

fn corners_of(text: Str) -> List<(F64, F64)> {
  read_polygon(text).points().map(point => (point.x, point.y))
}

test "the attribute that's read is the one named points" {
  text = each(
    `<polygon data-points="1,1 9,1 5,5" points = "0,0 100,0 50,80"/>`,
    `<polygon points = "0,0 100,0 50,80"/>`,
  )
  expect corners_of(text) == [(0, 0), (100, 0), (50, 80)]
}

test "numbers can run together" {
  expect corners_of("0,80 .5.5 1e2-5 900e-1,80") == [(0, 80), (0.5, 0.5), (100, -5), (90, 80)]
}
