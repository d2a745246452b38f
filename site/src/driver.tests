// Steps and questions for the page tests. Positions are in the design's own coordinates.
import json
import test_tabs { BoundingBox, BrowserTab, css, open_blank_tab, open_tab, role }
import ./rules/design { Design }
import ./rules/starters

pub const stage = css("#stage")
pub const radius_labels = css("#stage .radius-label text")
pub const selected_label = css("#stage .radius-label.selected text")

// The stage's offset and scale, read from what it draws.
pub fn placement(tab: BrowserTab) -> List<F64> {
  transform = tab.attribute(css("#plane"), "transform") else panic("there's no transform")
  transform.replace("(", " ").replace(")", " ").words().list().filter_map(word => word.to_float())
}

pub fn on_screen(tab: BrowserTab, x: F64, y: F64) -> (F64, F64) {
  [left, top, scale] = placement(tab) else panic("the transform can't be read")
  (left + x * scale, top + y * scale)
}

pub fn point(tab: BrowserTab, x: F64, y: F64) {
  at = on_screen(tab, x, y)
  tab.point_at(stage, at.0, at.1)
}

// Starts a drag, and doesn't let go.
pub fn hold(tab: BrowserTab, from: (F64, F64), to: (F64, F64)) {
  point(tab, from.0, from.1)
  tab.pointer_down()
  point(tab, to.0, to.1)
}

pub fn drag(tab: BrowserTab, from: (F64, F64), to: (F64, F64)) {
  hold(tab, from, to)
  tab.pointer_up()
}

// The same with a finger. It's a tap if the two places are the same.
pub fn swipe(tab: BrowserTab, from: (F64, F64), to: (F64, F64)) {
  (start, end) = (on_screen(tab, from.0, from.1), on_screen(tab, to.0, to.1))
  tab.finger_down(stage, start.0, start.1)
  if from != to { tab.finger_move(stage, end.0, end.1) }
  tab.finger_up()
}

pub fn path(tab: BrowserTab, class: Str) -> Text {
  tab.attribute(css("#stage .{class}"), "d") else panic("there's no path")
}

// What's written beside the radius handles.
pub fn radii(tab: BrowserTab) -> List<Text> { tab.texts(radius_labels) }

pub const first_radii: List<Text> = ["40", "48 of 72", "32 of 48", "32", "64", "64"]

pub fn enter(tab: BrowserTab, field: Str, text: Str) {
  tab.type(role(:field, field), text)
  tab.press("enter")
}

// Opens Your own, and puts this in place of its text.
pub fn paste_points(tab: BrowserTab, points: Str) {
  tab.click("Your own")
  tab.type(css("textarea"), "")
  tab.paste(css("textarea"), points)
}

pub fn use_polygon(tab: BrowserTab, points: Str) {
  paste_points(tab, points)
  tab.click("Use this polygon")
}

pub fn set_every_radius(tab: BrowserTab, radius: Str) {
  enter(tab, "Radius", radius)
  tab.click("Same radius for all")
}

// Opens the page on a polygon whose corners all have one radius.
pub fn open_polygon(points: Str, radius: Str, width: Str? = none) -> BrowserTab {
  tab = open_tab("/")
  use_polygon(tab, points)
  set_every_radius(tab, radius)
  if width is some(text) { enter(tab, "Width", text) }
  tab
}

// Where the middle of each match is drawn, to the nearest pixel of the design.
pub fn centers(tab: BrowserTab, selector: Str) -> List<(F64, F64)> {
  [left, top, scale] = placement(tab) else panic("the transform can't be read")
  frame = tab.bounding_box(stage)
  tab.bounding_boxes(css(selector)).map(
    box => (
      ((box.x + box.width / 2.0 - frame.x - left) / scale).round(),
      ((box.y + box.height / 2.0 - frame.y - top) / scale).round(),
    )
  )
}

// Each corner's position, read from where its edge starts.
pub fn corners(tab: BrowserTab) -> List<(F64, F64)> {
  List.filled_by(tab.count(css("#stage .edge")), index => {
    edge = css("#stage :nth-child({index + 1} of .edge)")
    line = tab.attribute(edge, "d") else panic("there's no path")
    numbers = line[1..].words().list().filter_map(word => word.to_float())
    (numbers[0], numbers[1])
  })
}

pub fn xs(tab: BrowserTab) -> List<F64> { corners(tab).map(it => it.0) }

pub fn size(tab: BrowserTab) -> List<F64> {
  ["Shape width", "Shape height"].filter_map(label => tab.value(role(:field, label)).to_float())
}

pub fn select(tab: BrowserTab, name: Str) {
  while tab.texts(css(".panel h2"))[0] != "Corner {name}" { tab.click("Next corner") }
}

// All that the panel's fields are explaining.
pub fn refusal(tab: BrowserTab) -> Text { tab.texts(css(".panel [role=alert]")).join(" ") }

pub fn open_touch_screen(width: Int, height: Int) -> BrowserTab {
  tab = open_blank_tab()
  tab.add_touch_screen()
  tab.resize(width, height)
  tab.visit("/")
  tab
}

// Until something has been saved, it's the shape that the page opens with.
pub fn saved_shape(tab: BrowserTab) -> Design {
  text = tab.stored(:local, "design") else return starters.all[0].design
  json.try_decode<Design>(text) else panic("the saved shape can't be read")
}

// Downloads the SVG, the CSS and the DXF, and returns which of them have the inset.
pub fn downloaded_insets(tab: BrowserTab) -> List<Bool> {
  before = tab.downloads().size
  tab.click("Export")
  for label in ["SVG", "CSS", "DXF"] {
    tab.click(label)
    tab.click("Download {label}")
  }

  tab.click("Close")
  tab.downloads()[before..].map(file => file.text().lower_ascii().contains("inset"))
}

// Whether a box is between the frame's left and right sides.
pub fn is_inside_across(box: BoundingBox, frame: BoundingBox) -> Bool {
  frame.x <= box.x and box.x + box.width <= frame.x + frame.width
}

pub fn is_inside(box: BoundingBox, frame: BoundingBox) -> Bool {
  is_inside_across(box, frame) and frame.y <= box.y and box.y + box.height <= frame.y + frame.height
}

// Whether a box is between the sides of a window that's this wide.
pub fn fits_width(box: BoundingBox, width: Int) -> Bool {
  is_inside_across(box, BoundingBox { ..box, x: 0, width: F64(width) })
}
