// Which part of the plane the stage shows.
import page
import extra/gestures { Placement }
import ../rules/point { Bounds, Point }
import ./editor

const min_scale = 0.01
const max_scale = 200.0

pub var placement = Placement {}

pub fn on_screen(point: Point) -> Point {
  point * @placement.scale + Point(@placement.x, @placement.y)
}

fn stage_size() -> Point? {
  page.rect("#stage").map(stage => Point(stage.width, stage.height))
}

pub fn frame_shape() {
  size = stage_size() else return
  bounds = Bounds.around(editor.design.points())
  room = size - min(size.x, size.y) * 0.24
  scale = min(room.x / bounds.extent().x, room.y / bounds.extent().y).clamp(min_scale, max_scale)
  origin = size / 2.0 - bounds.middle() * scale
  @placement = Placement { x: origin.x, y: origin.y, scale }
}

task follow_window {
  loop {
    await next_draw()
    frame_shape()
    await Window.wait_for(["resize"])
  }
}
