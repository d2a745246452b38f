// Where each corner's name is written. All of this is in the screen's pixels.
import ./labels { mark_at, name_box }
import ./point { Bounds, Point }

// How far a name is from its corner.
const gap = 19.0

// How many degrees round its corner a name can move, from best to worst.
const turns = [45.0, -45.0, 90.0, -90.0, 135.0, -135.0]

// A name usually lies in the direction `away` from its corner.
pub data Name { text: Text, corner: Point, away: Point }

pub fn Name.usual_box(self) -> Bounds { name_box(@text, @corner + @away * gap) }

fn Name.other_boxes(self) -> List<Bounds> {
  turns.map(turn => {
    name_box(@text, @corner + Point.at_angle(@away.angle() + turn.to_radians()) * gap)
  })
}

// If two names want one place they both move, since it could be taken for either corner's. `marks`
// are the centers of the handles.
pub fn place_names(names: [Name], marks: [Point]) -> List<Bounds> {
  claim result.size == names.size

  // Moving a name never puts it on another.
  claim every own, name in names {
    identical(result[own], name.usual_box())
      or every other in 0..names.size { other == own or not result[other].overlaps(result[own]) }
  }

  usual = names.map(name => name.usual_box())
  var boxes = copy usual
  for index, name in names {
    if is_clear(usual[index], index, usual, marks) { continue }
    free = name.other_boxes().filter(box => is_clear(box, index, boxes, marks))
    boxes[index] = free.min_by(box => corners_beside(box, names)) else continue
  }

  boxes
}

// How many corners a name there could be taken for.
fn corners_beside(box: Bounds, names: [Name]) -> Int {
  names.count(name => name.corner.distance_to(box.middle()) < gap + 1.0)
}

// `own` is the position of the name's own box, which isn't in its way.
fn is_clear(box: Bounds, own: Int, boxes: [Bounds], marks: [Point]) -> Bool {
  for index, other in boxes {
    if index != own and other.overlaps(box) { return false }
  }

  marks.all(mark => not mark_at(mark).overlaps(box))
}
