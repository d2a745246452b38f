// Which part of the plane the stage shows.
import page
import extra/gestures { Motion, Placement }
import ../rules/labels { Sight }
import ../rules/point { Bounds, Point }
import ../rules/resize_handle
import ./editor

const min_scale = 0.01
const max_scale = 200.0

// A framed shape stays clear of the warning above it and the buttons below.
const warning_height = 64.0
const bar_gap = 8.0

// How many of the screen's pixels a key pans by.
const pan_step = 80.0

// How far a corner's square reaches on each side of the corner.
const square_reach = 6.0

// These lie over the stage.
pub const overlays: List<Text> = [".stage .hint", ".stage .tools", ".stage .flag"]

pub var placement = Placement {}

// The stage and what lies over it, as they were last measured.
pub var sight = Sight { stage: Bounds.around([Point(0, 0)]) }

// Once someone has chosen their own view, a resized window leaves it alone.
var is_steered = false

pub fn on_screen(point: Point) -> Point {
  point * @placement.scale + Point(@placement.x, @placement.y)
}

pub fn point_under(event: PointerEvent) -> Point {
  (x, y) = @placement.point_under(event.x, event.y)
  Point(x, y)
}

pub fn follow(motion: Motion) {
  @placement.follow(motion, min_scale: min_scale, max_scale: max_scale)
  @is_steered = true
}

pub fn zoom(factor: F64) {
  size = stage_size() else return
  follow(Motion { x: size.x / 2.0, y: size.y / 2.0, scale: factor })
}

pub fn pan(toward: Point) {
  follow(Motion { x: 0, y: 0, dx: -toward.x * pan_step, dy: -toward.y * pan_step })
}

fn stage_size() -> Point? {
  page.rect("#stage").map(stage => Point(stage.width, stage.height))
}

pub fn update_sight() { @sight = measure_sight() else @sight }

fn measure_sight() -> Sight? {
  stage = try page.rect("#stage")
  covers = overlays.filter_map(selector => page.rect(selector)).map(rect => {
    low = Point(rect.x - stage.x, rect.y - stage.y)
    Bounds { low, high: low + Point(rect.width, rect.height) }
  })

  Sight { stage: Bounds { low: Point(0, 0), high: Point(stage.width, stage.height) }, covers }
}

fn shape_on_screen() -> Bounds {
  bounds = editor.box.bounds()
  Bounds { low: on_screen(bounds.low), high: on_screen(bounds.high) }
}

pub fn frame_shape() {
  size = stage_size() else return
  bounds = editor.box.bounds()
  margin = min(size.x, size.y) * 0.12

  // The bar is taller on a touch screen, and where its hint wraps.
  bar = page.rect(".stage-bar")?.height else 0.0
  side = max(margin, resize_handle.room)
  space = Bounds {
    low: Point(side, max(margin, warning_height)),
    high: size - Point(side, max(margin, bar + bar_gap + resize_handle.room)),
  }

  room = space.extent()
  scale = min(room.x / bounds.extent().x, room.y / bounds.extent().y).clamp(min_scale, max_scale)
  origin = space.middle() - bounds.middle() * scale
  @placement = Placement { x: origin.x, y: origin.y, scale }
  @is_steered = false
}

// Undo can bring back a shape that's somewhere else, or of quite another size.
pub fn frame_if_lost() {
  size = stage_size() else return
  shown = shape_on_screen()
  is_in_view = shown.is_within(0.0, Bounds { low: Point(0, 0), high: size })
  is_well_sized = 0.25 < shown.extent().length() / size.length() < 1.0
  if not is_in_view or not (is_well_sized or @is_steered) { frame_shape() }
}

pub fn frame_unless_whole() {
  measured = measure_sight() else return
  shown = shape_on_screen()
  squares = Bounds { low: shown.low - square_reach, high: shown.high + square_reach }
  if not measured.shows_whole(squares) { frame_shape() }
}

task follow_window {
  loop {
    await next_draw()
    if not @is_steered { frame_shape() }
    await Window.wait_for(["resize"])
  }
}
