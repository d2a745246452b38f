// Decides whether the pointers on the stage are dragging a grip or moving the camera.
import extra/gestures { Pointers }
import ../rules/drag { Drag, Snap }
import ../rules/grips { Grip, grip_at }
import ./camera
import ./editor
import ./screen

const mouse_reach = 13.0
const finger_reach = 24.0

var pointers = Pointers()
var is_panning = false
pub var hovered: Grip? = none

pub fn press(event: PointerEvent) {
  if event.button > 1 { return }
  @pointers.press(event)
  @is_panning = true

  // A second finger turns a drag into a pinch, and the middle button always pans.
  if @pointers.count() > 1 or event.button == 1 { return editor.abandon() }
  grip = grip_under(event) else return
  @is_panning = false
  editor.grab(Drag { grip, pressed: camera.point_under(event), scale: camera.placement.scale })
}

pub fn move(event: PointerEvent) {
  if @pointers.count() == 0 { @hovered = grip_under(event) }

  // There's no motion while a press may still be a click, so selecting a corner never nudges it.
  motion = @pointers.move(event) else return
  if @is_panning {
    camera.follow(motion)
  } else {
    editor.drag_to(camera.point_under(event), snap_for(event))
  }
}

pub fn lift(event: PointerEvent) {
  @pointers.lift(event)
  if editor.held is not none { editor.let_go() }
  @hovered = grip_under(event)
}

pub fn cancel(event: PointerEvent) {
  @pointers.cancel(event)
  editor.abandon()
}

pub fn leave() { @hovered = none }

fn grip_under(event: PointerEvent) -> Grip? {
  if not screen.shows_handles { return none }
  reach = if event.touch { finger_reach } else { mouse_reach }
  (point, scale) = (camera.point_under(event), camera.placement.scale)
  grip_at(point, editor.fitted, editor.box, scale, reach, editor.selected)
}

fn snap_for(event: PointerEvent) -> Snap {
  if event.shift { :to_tens } else if event.alt { :free } else { :to_vertices }
}
