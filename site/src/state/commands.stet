// The steps that involve both the design and the camera.
import ../rules/design { Design }
import ../rules/shape_box { Extent }
import ./camera
import ./editor

pub fn start_from(take design: Design) {
  editor.replace_with(design)
  editor.select(editor.fitted.corners.find_where(corner => corner.squeeze is not none) else 0)
  camera.frame_shape()
}

pub fn resize(size: Extent) {
  editor.change_or_fail(it => it.resize(size))
  camera.frame_unless_whole()
}

pub fn undo() {
  editor.go_back()
  camera.frame_if_lost()
}

pub fn redo() {
  editor.go_forward()
  camera.frame_if_lost()
}
