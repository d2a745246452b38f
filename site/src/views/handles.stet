// Draws the handles, labels and marks, in the screen's coordinates so that zooming doesn't resize
// them.
import ../rules/grips { Handle }
import ../rules/labels { Label }
import ../rules/point { Bounds }
import ../rules/resize_handle
import ../rules/words { corner_name }
import ../state/camera
import ../state/editor
import ../state/layout
import ../state/pointer
import ./sight_watcher { SightWatcher }

pub view Handles() {
  <SightWatcher/>
  for label in layout.radius_labels { <Backing box={label.box}/> }
  for index, box in layout.backed_names key index { <Backing box={box}/> }
  for handle in layout.all_handles { <HandleMark handle={handle}/> }
  for index, point in editor.trouble_spots key index {
    at = camera.on_screen(point)
    <g class="trouble" transform="translate({at.x} {at.y})">
      <circle r="8"/>
      <path d="M-3 -3 L3 3 M3 -3 L-3 3"/>
    </g>
  }
  for label in layout.radius_labels.sorted_by(it => it.corner) { <RadiusLabel label={label}/> }
}

// A text's halo leaves gaps, where a line would show. This goes under the handles, and hides none.
view Backing(box: Bounds) {
  (low, extent) = (box.low, box.extent())

  <rect class="backing" x={low.x} y={low.y + 1.0} width={extent.x} height={extent.y - 2.0} rx="3"/>
}

view HandleMark(handle: Handle) {
  live at = camera.on_screen(handle.point)
  live is_active = (editor.held?.grip else pointer.hovered) == handle.grip

  <g class="handle" class.active={@is_active} transform="translate({@at.x} {@at.y})">
    match handle.grip {
      :vertex(index) => <VertexMark index={index}/>
      :radius(index) => <RadiusMark index={index}/>
      :resize => <ResizeMark/>
      else => <g class="midpoint"><circle r="7"/><path d="M-3 0 H3 M0 -3 V3"/></g>
    }
  </g>
}

view ResizeMark() {
  edge = resize_handle.reach
  (tip, barb) = (edge * 0.6, edge * 0.1)

  <g class="resize" role="img" aria-label="Resize">
    <path class="plate" d="M-{edge} -{edge} H0 L{edge} 0 V{edge} H0 L-{edge} 0 Z"/>
    <path
      class="arrow"
      d="M-{tip} -{barb} V-{tip} H-{barb} M{tip} {barb} V{tip} H{barb} M-{tip} -{tip} L{tip} {tip}"
    />
  </g>
}

view VertexMark(index: Int) {
  corner = editor.fitted.corners.get(index) else return
  name = layout.corner_names.get(index) else return
  name_at = name.box.middle() - camera.on_screen(corner.vertex)

  <g class="vertex" class.selected={index == editor.selected}>
    <rect x="-5" y="-5" width="10" height="10" rx="2"/>
    if name.is_shown {
      <text x={name_at.x} y={name_at.y}>{corner_name(index)}</text>
    }
  </g>
}

view RadiusMark(index: Int) {
  corner = editor.fitted.corners.get(index) else return
  is_squeezed = corner.squeeze is not none

  <g class="radius" class.selected={index == editor.selected} class.squeezed={is_squeezed}>
    <circle r="6"/>
  </g>
}

view RadiusLabel(label: Label) {
  corner = editor.fitted.corners.get(label.corner) else return

  <g
    class="radius-label"
    class.selected={label.corner == editor.selected}
    class.squeezed={corner.squeeze is not none}
  >
    <text
      x={label.box.middle().x}
      y={label.box.middle().y}
      textLength={label.box.extent().x - 2.0 * labels.margin}
      lengthAdjust="spacingAndGlyphs"
    >
      {label.text}
    </text>
  </g>
}
