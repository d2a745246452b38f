// The handles, labels and marks, in the screen's coordinates so that zooming doesn't resize them.
import page
import ../rules/corner { Corner }
import ../rules/grips { Handle, handles }
import ../rules/labels { Clutter, Label, Sight, Wish, arrange }
import ../rules/names { Name, place_names }
import ../rules/point { Bounds, Point }
import ../rules/resize_handle
import ../rules/words { corner_name, short }
import ../state/camera
import ../state/editor
import ../state/pointer

// With more corners than this, their radii would bury the shape, so only the selected one's shows.
// Their names then stay put, and have no backing.
const most_labeled = 16

var sight = Sight { stage: Bounds.around([Point(0, 0)]) }

live all_handles = handles(editor.fitted, editor.box, camera.placement.scale, pull: editor.pull)
live name_boxes = placed_names()
live radius_labels = arrange(wishes(), editor.selected, clutter())

// This draws nothing. It's a view so that each element can have a task of its own.
view Watcher(selector: Str) {
  task watch {
    await page.watch_rect(selector, _ => @sight = camera.measure_sight() else @sight)
  }
}

fn wishes() -> List<Wish> {
  corners = editor.fitted.corners
  @all_handles.filter_map(handle => {
    :radius(index) = handle.grip else return none
    if index != editor.selected and corners.size > most_labeled { return none }
    corner = corners[index]
    request = if corner.squeeze is none { "" } else { " of {short(F64(corner.asked))}" }
    Wish {
      corner: index,
      text: corner.radius_text() + request,
      handle: camera.on_screen(handle.point),
      lean: corner.bisector(),
    }
  })
}

fn placed_names() -> List<Bounds> {
  corners = editor.fitted.corners
  wanted = List.filled_by(corners.size, index => Name {
    text: corner_name(index),
    corner: camera.on_screen(corners[index].vertex),
    away: away_from_handle(corners[index], editor.fitted.inward),
  })

  if corners.size > most_labeled { return wanted.map(name => name.usual_box()) }
  place_names(wanted, @all_handles.map(handle => camera.on_screen(handle.point)))
}

fn clutter() -> Clutter {
  points = @all_handles.map(handle => handle.point) + editor.trouble_spots

  // Resize is larger than a mark, so a label keeps off it as it does off a name.
  resize = camera.on_screen(resize_handle.center(editor.box, camera.placement.scale))
  Clutter {
    sight: @sight,
    names: @name_boxes + [resize_handle.box_at(resize)],
    marks: points.map(point => camera.on_screen(point)),
  }
}

pub view Handles() {
  for selector in ["#stage"] + camera.overlays { <Watcher selector={selector}/> }
  for label in @radius_labels { <Backing box={label.box}/> }
  if @name_boxes.size <= most_labeled {
    for index, box in @name_boxes key index {
      if is_shown(box) { <Backing box={box}/> }
    }
  }
  for handle in @all_handles { <HandleMark handle={handle}/> }
  for index, point in editor.trouble_spots key index {
    at = camera.on_screen(point)
    <g class="trouble" transform="translate({at.x} {at.y})">
      <circle r="8"/>
      <path d="M-3 -3 L3 3 M3 -3 L-3 3"/>
    </g>
  }
  for label in @radius_labels.sorted_by(it => it.corner) { <RadiusLabel label={label}/> }
}

// A text's halo leaves gaps, where a line would show. This goes under the handles, and hides none.
view Backing(box: Bounds) {
  (low, extent) = (box.low, box.extent())

  <rect class="backing" x={low.x} y={low.y + 1.0} width={extent.x} height={extent.y - 2.0} rx="3"/>
}

view HandleMark(handle: Handle) {
  live at = camera.on_screen(handle.point)
  live is_active = (editor.held?.grip else pointer.hovered) == handle.grip

  <g class="handle" class.active={@is_active} transform="translate({@at.x} {@at.y})">
    match handle.grip {
      :vertex(index) => <VertexMark index={index}/>
      :radius(index) => <RadiusMark index={index}/>
      :resize => <ResizeMark/>
      else => <g class="midpoint"><circle r="7"/><path d="M-3 0 H3 M0 -3 V3"/></g>
    }
  </g>
}

view ResizeMark() {
  edge = resize_handle.reach
  (tip, barb) = (edge * 0.6, edge * 0.1)

  <g class="resize" role="img" aria-label="Resize">
    <path class="plate" d="M-{edge} -{edge} H0 L{edge} 0 V{edge} H0 L-{edge} 0 Z"/>
    <path
      class="arrow"
      d="M-{tip} -{barb} V-{tip} H-{barb} M{tip} {barb} V{tip} H{barb} M-{tip} -{tip} L{tip} {tip}"
    />
  </g>
}

view VertexMark(index: Int) {
  corner = editor.fitted.corners.get(index) else return
  box = @name_boxes.get(index) else return
  name_at = box.middle() - camera.on_screen(corner.vertex)

  <g class="vertex" class.selected={index == editor.selected}>
    <rect x="-5" y="-5" width="10" height="10" rx="2"/>
    if is_shown(box) {
      <text x={name_at.x} y={name_at.y}>{corner_name(index)}</text>
    }
  </g>
}

// A name gives way to the selected corner's radius, if that has nowhere else to go.
fn is_shown(name: Bounds) -> Bool { @radius_labels.all(label => not label.box.overlaps(name)) }

fn away_from_handle(corner: Corner, inward: F64) -> Point {
  match corner.bend {
    :straight => corner.heading.turned_right() * -inward
    else => -corner.bisector()
  }
}

view RadiusMark(index: Int) {
  corner = editor.fitted.corners.get(index) else return
  is_squeezed = corner.squeeze is not none

  <g class="radius" class.selected={index == editor.selected} class.squeezed={is_squeezed}>
    <circle r="6"/>
  </g>
}

view RadiusLabel(label: Label) {
  corner = editor.fitted.corners.get(label.corner) else return

  <g
    class="radius-label"
    class.selected={label.corner == editor.selected}
    class.squeezed={corner.squeeze is not none}
  >
    <text
      x={label.box.middle().x}
      y={label.box.middle().y}
      textLength={label.box.extent().x - 2.0 * labels.margin}
      lengthAdjust="spacingAndGlyphs"
    >
      {label.text}
    </text>
  </g>
}
