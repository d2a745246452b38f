import json
import math { tau }
import test_tabs { BoundingBox, BrowserTab, css, open_tab }
import ../driver {
  is_inside, open_polygon, open_touch_screen, radii, radius_labels, selected_label,
  set_every_radius, stage, use_polygon,
}
import ../rules/point { Point }
import ../rules/samples { island }
import ../rules/starters

with test_tabs

const selected_handle = css(".radius.selected circle")

fn check_whole_and_apart(tab: BrowserTab) {
  (labels, frame) = (tab.bounding_boxes(radius_labels), tab.bounding_box(stage))
  for label in labels {
    expect is_inside(label, frame)
    expect labels.count(other => other.overlaps(label)) == 1
  }
}

test "all of the badge's radii are whole" {
  tab = open_tab("/")
  tab.resize(1280, 800)
  tab.click("Badge")
  expect radii(tab) == ["40", "90", "28", "150", "36", "150", "28", "90"]
  check_whole_and_apart(tab)
}

test "the coupon's radii are apart, and on a phone each shows when it's selected" {
  set_time_limit(120s)
  (full, part) = ("30", "17.72 of 30")
  wanted: List<Text> = [full, full, part, part, part, full, full, part, part, part]
  tab = open_tab("/")
  tab.resize(1360, 850)
  use_polygon(tab, "0,0 320,0 320,60 290,80 320,100 320,160 0,160 0,100 30,80 0,60")
  set_every_radius(tab, "30")
  for (width, height) in [(1360, 850), (390, 800)] {
    tab.resize(width, height)
    for text in wanted {
      expect width == 390 or radii(tab) == wanted
      expect tab.texts(selected_label) == [text]
      check_whole_and_apart(tab)
      tab.click("Next corner")
    }
  }
}

fn boxes(tab: BrowserTab, target: Str) -> List<BoundingBox> {
  if tab.count(target) == 0 { [] } else { tab.bounding_boxes(target) }
}

fn gap_between(a: BoundingBox, b: BoundingBox) -> F64 {
  max(
    max(a.x - b.x - b.width, b.x - a.x - a.width),
    max(a.y - b.y - b.height, b.y - a.y - a.height),
  )
}

// The selected corner's label may only stand back from its handle to get clear of a cover.
fn check_readable(tab: BrowserTab) {
  (frame, covers) = (tab.bounding_box(stage), boxes(tab, css(".hint, .tools, .flag")))
  (texts, handles) = (boxes(tab, css("#stage text")), boxes(tab, css(".radius circle")))
  (chosen, handle) = (tab.bounding_box(selected_label), tab.bounding_box(selected_handle))
  resize = tab.bounding_box(css(".resize"))
  is_in_sight = handle.overlaps(frame) and not covers.any(cover => is_inside(handle, cover))
  in_the_way = covers.filter(cover => is_in_sight and gap_between(handle, cover) < 40.0)
  expect gap_between(chosen, handle) <= 10.0
    or in_the_way.any(cover => gap_between(chosen, handle) <= cover.height + 20.0)
  for label in boxes(tab, radius_labels) {
    expect texts.count(text => text.overlaps(label)) == 1
    expect label == chosen or not label.overlaps(resize)
    if label == chosen and not is_in_sight { continue }
    expect is_inside(label, frame) and not covers.any(cover => cover.overlaps(label))
    expect label == chosen or handles.any(it => 0.0 <= gap_between(label, it) <= 10.0)
  }
}

test "labels are whole, apart and beside their handles, wherever a shape is panned" {
  set_time_limit(120s)
  (width, height, seed) = each((1280, 800, 1), (390, 800, 2), (320, 568, 3))
  tab = open_tab("/")
  tab.resize(width, height)
  for round in 0..3 {
    var design = island(u32(seed * 10 + round)) else panic("this seed gives no shape")
    if round == 1 { design.set_every_radius(9999.99) }
    if round == 2 { design.set_border(500) }
    tab.store(:local, "design", json.encode(design))
    tab.click("Show the whole shape")
    check_readable(tab)

    // This takes a handle to each corner and side of the drawing, and under what lies over it.
    frame = tab.bounding_box(stage)
    for (x, y) in [(0, 0), (5, 0), (10, 0), (10, 5), (10, 10), (9, 9), (6, 10), (2, 10), (0, 5)] {
      tab.press_in(stage, "n")
      if tab.count(selected_handle) == 0 { continue }
      handle = tab.bounding_box(selected_handle)
      to = (frame.x + frame.width * F64(x) / 10.0, frame.y + frame.height * F64(y) / 10.0)
      tab.scroll_by(stage, handle.x + 6.0 - to.0, handle.y + 6.0 - to.1)
      check_readable(tab)
    }
  }
}

test "each starter's labels are whole, apart and beside their handles" {
  set_time_limit(120s)
  (width, height) = each((1280, 800), (390, 800))
  tab = open_tab("/")
  tab.resize(width, height)
  for starter in starters.all {
    tab.click(starter.name)
    check_readable(tab)
    expect width == 390 or tab.count(radius_labels) == starter.design.vertices.size
  }
}

test "every name of a freshly chosen starter can be read" {
  set_time_limit(120s)
  (width, height) = each((1280, 800), (900, 380), (390, 800), (360, 640), (320, 568))
  tab = if each(true, false) { open_touch_screen(1280, 800) } else { open_tab("/") }
  tab.resize(width, height)
  for starter in starters.all {
    tab.click(starter.name)
    (names, frame) = (tab.bounding_boxes(css(".vertex text")), tab.bounding_box(stage))
    expect names.size == starter.design.vertices.size
    expect tab.count(css(".backing")) == tab.count(css("#stage text"))
    all = tab.bounding_boxes(css("#stage text, .handle :is(rect, circle), .resize, .hint, .tools"))
    for name in names {
      expect is_inside(name, frame) and all.count(other => other.overlaps(name)) == 1
    }
  }
}

test "with more than 16 corners, only the selected one has a label, and no name has a backing" {
  count = each(16, 17)
  points = List.filled_by(count, i => Point.at_angle(tau * F64(i) / F64(count)) * 400.0)
  tab = open_polygon(points.map(it => "{it.x},{it.y}").join(" "), "20")
  expect tab.count(css(".vertex text")) == count
  expect (radii(tab).size, tab.count(css(".backing")))
    == if count == 16 { (16, 32) } else { (1, 1) }
}
