import random
import ./design { Pixels }
import ./samples { shape }
import ./words { short }

test "points are read however they're laid out" {
  text = each(
    "0,0 80,0 -0.5,40",
    " 0 0\n8e1, 0\n80 0\n-0.501 40\n0 0\n",
    `<polygon id="p1" points="0,0 80,0 -.5,40" stroke-width="2"/>`,
    `<polygon points='0,0 80,0 -0.5,40'/>`,
    `points="0,0 80,0 -0.5,40`,
    `points=0,0 80,0 -0.5,40`,
  )
  expect read_polygon(text) == shape([(0, 0, 4), (80, 0, 4), (-0.5, 40, 4)], border: 1)
}

test "each mistake is named" {
  expect read_polygon(each("", "1,1", "0,0 5,5 0,0")) fails Unreadable.refused(:too_few)
  expect read_polygon("0,0 5,5 9") fails Unreadable.unpaired
  expect read_polygon("0,0 5px,5 9,0") fails Unreadable.not_a_number("5px")
  expect read_polygon("0,0 5,5 -10001,0") fails Unreadable.out_of_range("-10001")
  expect read_polygon("0,0 5,5 9-10001") fails Unreadable.out_of_range("-10001")
  expect read_polygon(`<polygon data-points="0,0 5,5 9,0"/>`) fails Unreadable.not_a_number(
    "<polygon"
  )
  expect read_polygon(List.filled_by(101, i => "{i},{i % 2}").join(" ")) fails Unreadable.refused(
    :too_many
  )
}

test "no text makes the reader panic" (text: Text) {
  _ = read_polygon(text) catch problem { expect not problem.message().is_empty() }
}

fn corners_of(text: Str) -> List<(F64, F64)> {
  read_polygon(text).points().map(point => (point.x, point.y))
}

test "the attribute that's read is the one named points" {
  text = each(
    `<polygon data-points="1,1 9,1 5,5" points = "0,0 100,0 50,80"/>`,
    `<polygon points = "0,0 100,0 50,80"/>`,
  )
  expect corners_of(text) == [(0, 0), (100, 0), (50, 80)]
}

test "numbers can run together" {
  expect corners_of("0,80 .5.5 1e2-5 900e-1,80") == [(0, 80), (0.5, 0.5), (100, -5), (90, 80)]
}

fn pick(edit rng: random.Rng, choices: [Str]) -> Text { choices[rng.below(choices.size)] }

// One of the ways that SVG can write a number.
fn spelled(edit rng: random.Rng, number: Pixels) -> Text {
  sign = if number < 0 { "-" } else { pick(edit rng, ["", "", "+"]) }
  size = F64(number).abs()
  plain = short(size)
  sign + pick(edit rng, [
    plain,
    if plain.starts_with("0.") { plain[1..] } else { "0{plain}" },
    if plain.has('.') { "{plain}0" } else { "{plain}." },
    "{number.units.abs()}e-2",
    "{short(size / 10.0, places: 3)}E+1",
    "{short(size / 100.0, places: 4)}e2",
  ])
}

// The numbers, with nothing between them wherever SVG can tell where one ends.
fn listed(edit rng: random.Rng, numbers: [Pixels]) -> Text {
  var text = "", last = ""
  for number in numbers {
    word = spelled(edit rng, number)
    is_past_point = last.has('.') or last.lower_ascii().has('e')
    can_touch = last.is_empty() or word[0] is '+' | '-' or (word[0] == '.' and is_past_point)
    if not can_touch or rng.below(4) == 0 { text.add(pick(edit rng, [" ", ",", " , ", "\r\n\t"])) }
    text.add(word)
    last = word
  }

  text
}

const decoys_before = [
  "",
  `<?xml version="1.0"?><svg viewBox="0 0 9 9">`,
  `<!-- Ann's old one > <polygon points="1,1 9,1 5,5"/> -->`,
  `<svg><desc>Ann's points="1,1 9,1 5,5"</desc>`,
  `<svg><style><![CDATA[ a > b { content: '<i points="1,1 9,1 5,5">' } ]]></style>`,
]

const decoys_within = [
  "",
  `id=p1`,
  `hidden`,
  `class="points"`,
  `data-points="1,1 9,1 5,5"`,
  `x:points='1,1 9,1 5,5'`,
  `endpoints = "1,1 9,1 5,5"`,
  `points2="1,1 9,1 5,5"`,
  `épointsé="1"`,
  `Points="1,1 9,1 5,5"`,
  `aria-label="a > b, Ann's points='1,1 9,1 5,5'"`,
  `title=' points = "1,1 9,1 5,5" <!--'`,
]

fn tagged(edit rng: random.Rng, list: Str) -> Text {
  quote = pick(edit rng, ["\"", "'"])
  var attributes = List.filled_by(3, _ => pick(edit rng, decoys_within))
  equals = pick(edit rng, ["=", " = ", "\n=", "=\t"])
  attributes.insert(rng.below(4), "points{equals}{quote}{list}{quote}")
  "{pick(edit rng, decoys_before)}<polygon {attributes.join(pick(edit rng, [" ", "\n\t"]))}/>"
}

test "a polygon reads back the same, however SVG spells it and whatever is round it" (seed: u32) {
  var rng = random.new(seed)
  numbers = List.filled_by(2 * (3 + rng.below(4)), _ => {
    (most, step) = [(99, 1), (100, 100), (1_000_000, 1)][rng.below(3)]
    Pixels.units((rng.below(2 * most + 1) - most) * step)
  })

  wanted = numbers.chunks(2).map(pair => (F64(pair[0]), F64(pair[1])))
  if Set.of(numbers).size < numbers.size { return }
  list = listed(edit rng, numbers)
  expect corners_of(list) == wanted
  expect corners_of(tagged(edit rng, list)) == wanted
}

test "a word that isn't all numbers is still refused whole" {
  word = each("5px", "1-", "1e", "1e+", "1-.", "1..", "--1", "-", "e5", "1e999", "20000px", "1-2é")
  expect read_polygon("0,0 {word},5 9,0") fails Unreadable.not_a_number(word)
}
