// The strip along the bottom of the stage, with a hint and the view's buttons.
import icons
import ../rules/grips { Grip }
import ../rules/words { corner_name, edge_name, short, size_text }
import ../state/camera
import ../state/editor
import ../state/pointer
import ../state/screen
import ./icon_button { IconButton }

const zoom_step = 1.5

pub view StageBar() {
  <div class="stage-bar">
    <p class="hint">
      if editor.held?.grip == :resize {
        <strong>{size_text(editor.box.size().point())}</strong>
      } else {
        {hint(editor.held?.grip else pointer.hovered)}
      }
    </p>
    <div class="tools">
      <IconButton
        icon={if screen.shows_handles { icons.eye } else { icons.eye_off }}
        label={if screen.shows_handles { "Hide the handles" } else { "Show the handles" }}
        on.click={screen.toggle_handles()}
      />
      <IconButton icon={icons.zoom_out} label="Zoom out" on.click={camera.zoom(1.0 / zoom_step)}/>
      <IconButton icon={icons.zoom_in} label="Zoom in" on.click={camera.zoom(zoom_step)}/>
      <IconButton
        icon={icons.maximize}
        label="Show the whole shape"
        on.click={camera.frame_shape()}
      />
    </div>
  </div>
}

fn hint(grip: Grip?) -> Text {
  if not screen.shows_handles { return "Show the handles to go on dragging." }
  edges = editor.fitted.edges
  match grip {
    some(:vertex(index)) =>
      "Drag to move {corner_name(index)}. Shift snaps to tens, and Alt stops it lining up."
    some(:radius(index)) => "Pull away from {corner_name(index)} to make it rounder."
    some(:resize) => "Resize: drag to change the whole shape's width and height."
    some(:midpoint(_)) => "Drag out a new corner."
    some(:edge(edge)) if edge < edges.size => "Drag to move edge {edge_name(edge, edges.size)}, which is {short(edges[edge].length)} px long."
    else => "Pull a circle to round a corner. Drag a square or an edge to reshape."
  }
}
