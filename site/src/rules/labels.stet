// Where each radius is written. All of this is in the screen's pixels.
import ./point { Bounds, Point }

// A label's box has this much round its text, for the halo.
pub const margin = 2.0
const height = 18.0

// A label keeps off this much of a handle, on each side of its center.
const handle_reach = 6.0

// How far a label is from the center of its handle.
const gap = 10.0

// The sides of a handle that a label can be on, from best to worst if it leans down and right.
const sides = [
  Point(0, 1), Point(0, -1), Point(1, 0), Point(-1, 0), Point(1, 1), Point(-1, 1), Point(1, -1),
  Point(-1, -1),
]

// A label would rather be on the side of its handle that `lean` points to.
pub data Wish { corner: Int, text: Text, handle: Point, lean: Point }
pub data Label { key corner: Int, text: Text, box: Bounds }

// The stage, and what lies over it.
pub data Sight { stage: Bounds, covers: List<Bounds> = [] }

// `obstacles` are the boxes of the corners' names and of Resize. `marks` are the centers of the
// handles and the like, which are all of one size.
pub data Clutter { sight: Sight, obstacles: List<Bounds>, marks: List<Point> }

pub fn arrange(wishes: [Wish], selected: Int, clutter: Clutter) -> List<Label> {
  // No label prints over another.
  claim every later in 0..result.size {
    every sooner in 0..later { are_apart(result[sooner].box, result[later].box) }
  }

  // The selected corner's is never left out, and any other is whole and off every obstacle.
  claim if wishes.any(wish => wish.corner == selected) { result.first()?.corner == selected }
  claim every label in result {
    label.corner == selected
      or (clutter.sight.shows_whole(label.box)
        and every obstacle in clutter.obstacles { are_apart(obstacle, label.box) })
  }

  claim every label in result {
    any wish in wishes { wish.corner == label.corner and wish.text == label.text }
  }

  var labels = List<Label>()
  if wishes.first_where(wish => wish.corner == selected) is some(wish) {
    labels.push(Label { corner: selected, text: wish.text, box: wish.best_box(clutter) })
  }

  for wish in wishes {
    if wish.corner == selected { continue }
    box = wish.boxes().first_where(
      it => clutter.sight.shows_whole(it)
        and clutter.obstacles.all(obstacle => not obstacle.overlaps(it))
        and labels.all(label => not label.box.overlaps(it))
        and clutter.marks_under(it) == 0
    ) else continue
    labels.push(Label { corner: wish.corner, text: wish.text, box })
  }

  labels
}

spec fn are_apart(a: Bounds, b: Bounds) -> Bool {
  a.high.x <= b.low.x or b.high.x <= a.low.x or a.high.y <= b.low.y or b.high.y <= a.low.y
}

// The place for a label that has to show, however little room there is.
fn Wish.best_box(self, clutter: Clutter) -> Bounds {
  boxes = @boxes()
  whole = boxes.filter(box => clutter.sight.shows_whole(box))
  best =
    whole.min_by(box => (clutter.obstacles.count(it => it.overlaps(box)), clutter.marks_under(box)))
  best else (@box_past_cover(clutter.sight) else boxes[0])
}

fn Wish.boxes(self) -> List<Bounds> {
  half = half_size(@text)
  right = if @lean.x < -0.1 { -1.0 } else { 1.0 }
  down = if @lean.y < -0.1 { -1.0 } else { 1.0 }
  sides.map(side => {
    step = gap / side.length()
    offset = Point(side.x * right * (half.x + step), side.y * down * (half.y + step))
    Bounds.about(@handle + offset, half)
  })
}

// A handle can show through a gap beside a cover that's too narrow for its label.
fn Wish.box_past_cover(self, sight: Sight) -> Bounds? {
  if not sight.shows_any_of(mark_at(@handle)) { return none }
  half = half_size(@text)
  clear = half + Point(margin, margin)
  x = max(sight.stage.low.x + clear.x, min(@handle.x, sight.stage.high.x - clear.x))
  rows = sight.covers.flat_map(cover => [cover.low.y - clear.y, cover.high.y + clear.y])
  whole = rows.map(y => Bounds.about(Point(x, y), half)).filter(box => sight.shows_whole(box))
  whole.min_by(box => box.middle().distance_to(@handle).ordered_bits())
}

// The view stretches the text to this width, so its box is right in any font.
fn half_size(text: Str) -> Point {
  width = 7.0 * F64(text.size) - 3.5 * F64(text.bytes.count(byte => byte is '.' | ' ' | 'f'))
  Point(width / 2.0 + margin, height / 2.0)
}

// A name isn't stretched, so this leaves room for the widest letters.
pub fn name_box(name: Str, center: Point) -> Bounds {
  Bounds.about(center, Point(4.0 * F64(name.size) + 3.0, height / 2.0 - margin))
}

pub fn mark_at(center: Point) -> Bounds { Bounds.about(center, Point(handle_reach, handle_reach)) }

fn Clutter.marks_under(self, box: Bounds) -> Int { @marks.count(it => mark_at(it).overlaps(box)) }

pub fn Sight.shows_whole(self, box: Bounds) -> Bool {
  claim result
    == (@stage.low.x <= box.low.x
      and @stage.low.y <= box.low.y
      and box.high.x <= @stage.high.x
      and box.high.y <= @stage.high.y
      and every cover in @covers { are_apart(cover, box) })

  @stage.contains(box) and @covers.all(cover => not cover.overlaps(box))
}

fn Sight.shows_any_of(self, box: Bounds) -> Bool {
  @stage.overlaps(box) and not @covers.any(cover => cover.contains(box))
}
