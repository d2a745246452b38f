// Where the handles, the corners' names and the radius labels go on the stage.
import ../rules/corner { Corner }
import ../rules/grips { handles }
import ../rules/labels { Clutter, Label, Wish, arrange }
import ../rules/names { Name, place_names }
import ../rules/point { Bounds, Point }
import ../rules/resize_handle
import ../rules/words { corner_name, short }
import ./camera
import ./editor

// With more corners than this, their radii would bury the shape.
const most_labeled = 16

// A name gives way to the selected corner's radius, if that has nowhere else to go.
pub data PlacedName { box: Bounds, is_shown: Bool }

// These are in the screen's pixels. A backing hides the lines under a name.
data Lettering { names: List<PlacedName>, labels: List<Label>, backed_names: List<Bounds> }

pub live all_handles = handles(editor.fitted, editor.box, camera.placement.scale, pull: editor.pull)

live lettering = if editor.fitted.corners.size <= most_labeled {
  full_lettering()
} else {
  sparse_lettering()
}

pub live corner_names = @lettering.names
pub live radius_labels = @lettering.labels
pub live backed_names = @lettering.backed_names

// Any corner can have a label, and the names move out of the way and have a backing.
fn full_lettering() -> Lettering {
  boxes = place_names(wanted_names(), @all_handles.map(handle => camera.on_screen(handle.point)))
  shown_labels = arrange(wishes(_ => true), editor.selected, clutter(boxes))
  placed = giving_way(boxes, shown_labels)
  backed = placed.filter(name => name.is_shown).map(name => name.box)
  Lettering { names: placed, labels: shown_labels, backed_names: backed }
}

// Only the selected corner has a label, and the names stay put and have no backing.
fn sparse_lettering() -> Lettering {
  (boxes, selected) = (wanted_names().map(name => name.usual_box()), editor.selected)
  shown_labels = arrange(wishes(index => index == selected), selected, clutter(boxes))
  Lettering { names: giving_way(boxes, shown_labels), labels: shown_labels, backed_names: [] }
}

fn wanted_names() -> List<Name> {
  corners = editor.fitted.corners
  List.filled_by(corners.size, index => Name {
    text: corner_name(index),
    corner: camera.on_screen(corners[index].vertex),
    away: away_from_handle(corners[index], editor.fitted.inward),
  })
}

fn away_from_handle(corner: Corner, inward: F64) -> Point {
  match corner.bend {
    :straight => corner.heading.turned_right() * -inward
    else => -corner.bisector()
  }
}

fn wishes(is_labeled: fn(Int) -> Bool) -> List<Wish> {
  corners = editor.fitted.corners
  @all_handles.filter_map(handle => {
    :radius(index) = handle.grip else return none
    if not is_labeled(index) { return none }
    corner = corners[index]
    request = if corner.squeeze is none { "" } else { " of {short(F64(corner.asked))}" }
    Wish {
      corner: index,
      text: corner.radius_text() + request,
      handle: camera.on_screen(handle.point),
      lean: corner.bisector(),
    }
  })
}

fn clutter(name_boxes: [Bounds]) -> Clutter {
  points = @all_handles.map(handle => handle.point) + editor.trouble_spots
  resize = camera.on_screen(resize_handle.center(editor.box, camera.placement.scale))
  Clutter {
    sight: camera.sight,
    obstacles: name_boxes + [resize_handle.box_at(resize)],
    marks: points.map(point => camera.on_screen(point)),
  }
}

fn giving_way(name_boxes: [Bounds], shown_labels: [Label]) -> List<PlacedName> {
  name_boxes.map(box => PlacedName {
    box,
    is_shown: shown_labels.all(label => not label.box.overlaps(box)),
  })
}
