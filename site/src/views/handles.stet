// The handles, labels and marks, in the screen's coordinates so that zooming doesn't resize them.
import ../rules/corner { Corner }
import ../rules/grips { Handle, handles }
import ../rules/point { Point }
import ../rules/words { corner_name, short }
import ../state/camera
import ../state/editor
import ../state/pointer

const name_gap = 19.0

// With more corners than this, their radii would bury the shape, so only the selected one's shows.
const most_labeled = 16

pub view Handles() {
  for handle in handles(editor.fitted, camera.placement.scale, pull: editor.pull) {
    <HandleMark handle={handle}/>
  }
  for index, point in editor.trouble_spots key index {
    at = camera.on_screen(point)
    <g class="trouble" transform="translate({at.x} {at.y})">
      <circle r="8"/>
      <path d="M-3 -3 L3 3 M3 -3 L-3 3"/>
    </g>
  }
}

view HandleMark(handle: Handle) {
  live at = camera.on_screen(handle.point)
  live is_active = (editor.held?.grip else pointer.hovered) == handle.grip

  <g class="handle" class.active={@is_active} transform="translate({@at.x} {@at.y})">
    match handle.grip {
      :vertex(index) => <VertexMark index={index}/>
      :radius(index) => <RadiusMark index={index}/>
      else => <g class="midpoint"><circle r="7"/><path d="M-3 0 H3 M0 -3 V3"/></g>
    }
  </g>
}

view VertexMark(index: Int) {
  corner = editor.fitted.corners.get(index) else return
  name_at = away_from_handle(corner, editor.fitted.inward) * name_gap

  <g class="vertex" class.selected={index == editor.selected}>
    <rect x="-5" y="-5" width="10" height="10" rx="2"/>
    <text x={name_at.x} y={name_at.y}>{corner_name(index)}</text>
  </g>
}

fn away_from_handle(corner: Corner, inward: F64) -> Point {
  match corner.bend {
    :straight => corner.heading.turned_right() * -inward
    else => -corner.bisector()
  }
}

view RadiusMark(index: Int) {
  corner = editor.fitted.corners.get(index) else return
  is_squeezed = corner.squeeze is not none

  <g class="radius" class.selected={index == editor.selected} class.squeezed={is_squeezed}>
    <circle r="6"/>
    if index == editor.selected or editor.fitted.corners.size <= most_labeled {
      <text y={if corner.bisector().y < -0.1 { -name_gap } else { name_gap }}>
        {corner.radius_text()}
        if is_squeezed { " of {short(F64(corner.asked))}" }
      </text>
    }
  </g>
}
