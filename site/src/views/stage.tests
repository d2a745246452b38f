import test_tabs { BrowserTab, css, open_tab, role }
import ../driver {
  centers, corners, drag, enter, first_radii, fits_width, hold, is_inside, on_screen,
  open_touch_screen, path, placement, point, radii, size, stage, swipe,
}
import ../rules/starters

with test_tabs

test "the short edge is marked, with the arc that its corner asked for" {
  tab = open_tab("/")
  expect radii(tab) == first_radii
  expect path(tab, "crowded") == "M220 0 L220 80"
  expect path(tab, "chosen") == "M172 0 A48 48 0 0 1 220 48"
  expect path(tab, "asked") == "M148 0 A72 72 0 0 1 220 72"
}

test "radii come back as an edge is made longer, and shrink as it's made shorter" {
  tab = open_tab("/")
  hold(tab, (300, 80), (300, 120))
  expect radii(tab)[1..3] == ["72", "48"]
  expect tab.count(css(".crowded")) == 0
  point(tab, 300, 30)
  tab.pointer_up()
  expect radii(tab)[1..3] == ["18 of 72", "12 of 48"]
}

test "a vertex follows the pointer, and stops short of its neighbor" {
  tab = open_tab("/")
  hold(tab, (220, 80), (222, 40))
  expect path(tab, "crowded") == "M220 0 L220 40"
  point(tab, 220, 0)
  tab.pointer_up()
  expect path(tab, "crowded") == "M220 0 L220 40"
  expect tab.texts(css(".vertex.selected")) == ["C"]
}

test "pulling an inward corner's handle takes room from its rival" {
  tab = open_tab("/")
  drag(tab, (268, 32), (292, 8))
  expect radii(tab)[1..3] == ["40 of 72", "40 of 72"]
}

test "a shaky click selects a corner without changing it" {
  tab = open_tab("/")
  drag(tab, (40, 40), (41, 41))
  expect radii(tab) == first_radii
  expect tab.texts(css(".vertex.selected")) == ["A"]
}

test "a new corner is pulled out of the middle of an edge" {
  tab = open_tab("/")
  drag(tab, (240, 340), (240, 280))
  expect tab.texts(css(".vertex")) == ["A", "B", "C", "D", "E", "F", "G"]
  expect tab.texts(css(".vertex.selected")) == ["F"]
  expect tab.count(css(`.edge[d="M480 340 L240 280"]`)) == 1
}

test "dragging the background pans, and leaves the shape alone" {
  tab = open_tab("/")
  (before, outline) = (placement(tab), path(tab, "outer"))
  drag(tab, (240, 200), (290, 200))
  expect placement(tab)[0].is_near(before[0] + 50.0 * before[2], 1.0)
  expect path(tab, "outer") == outline
}

test "a touch that's interrupted, or becomes a pinch, changes nothing" {
  tab = open_tab("/")
  (from, to) = (on_screen(tab, 40, 40), on_screen(tab, 90, 90))
  tab.finger_down(stage, from.0, from.1)
  tab.finger_move(stage, to.0, to.1)
  expect radii(tab)[0] == "90"
  if each(true, false) {
    tab.cancel_touch()
  } else {
    tab.finger_down(stage, to.0, to.1 + 200.0, finger: 2)
  }

  expect radii(tab) == first_radii
}

test "a radius handle stays under the pointer, and rests within reach when it's let go" {
  tab = open_tab("/")
  expect centers(tab, ".radius circle")
    == [(40, 40), (148, 72), (268, 32), (448, 112), (416, 276), (64, 276)]
  hold(tab, (448, 112), (130, 430))
  expect centers(tab, ".radius.selected circle") == [(130, 430)]
  tab.pointer_up()
  expect radii(tab)[3].ends_with(" of 350") and centers(tab, ".radius.selected circle")[0].0 > 200.0
}

test "a corner that asks for far more than fits is never made sharper by a pull outward" {
  tab = open_tab("/")
  enter(tab, "Radius", "500")
  (x, y) = centers(tab, ".radius.selected circle")[0]
  hold(tab, (x, y), (x - 10.0, y + 10.0))
  held = centers(tab, ".radius.selected circle")[0]
  tab.pointer_up()
  asked = tab.value(role(:field, "Radius")).to_float() else panic("the radius isn't a number")
  expect asked > 500.0
  expect held.0.is_near(x - 10.0, 1.0) and held.1.is_near(y + 10.0, 1.0)
}

test "Shift snaps to tens, and Alt stops a vertex from lining up" {
  tab = open_tab("/")
  (key, x, y) = each(("shift", 480.0, 310.0), ("alt", 482.0, 313.0))
  tab.key_down(key)
  drag(tab, (480, 340), (482, 313))
  expect centers(tab, ".vertex.selected rect") == [(x, y)]
}

test "the hint says what the handle under the pointer does, or that the handles are hidden" {
  tab = open_tab("/")
  for (x, y, hint) in [
    (0.0, 0.0, "Drag to move A. Shift snaps to tens, and Alt stops it lining up."),
    (40.0, 40.0, "Pull away from A to make it rounder."),
    (240.0, 340.0, "Drag out a new corner."),
  ] {
    point(tab, x, y)
    expect tab.texts(css(".hint")) == [hint]
  }

  tab.click("Hide the handles")
  expect tab.texts(css(".hint")) == ["Show the handles to go on dragging."]
}

test "scrolling pans" {
  tab = open_tab("/")
  before = placement(tab)
  tab.scroll_by(stage, 0, 50)
  for index, wanted in [before[0], before[1] - 50.0, before[2]] {
    expect placement(tab)[index].is_near(wanted, 1e-9)
  }
}

const resize = css("[aria-label=Resize]")

// The two ends of a drag of Resize.
fn resize_by(tab: BrowserTab, x: F64, y: F64) -> ((F64, F64), (F64, F64)) {
  from = centers(tab, ".resize")[0]
  (from, (from.0 + x, from.1 + y))
}

test "a drag of Resize shows the size and the shape as it goes, and is one step of Undo" {
  tab = open_tab("/")
  tab.click("Card")
  (before, fitted) = (corners(tab), radii(tab))
  (from, to) = resize_by(tab, 320, -130)
  hold(tab, from, (from.0 - 240.0, from.1))
  expect tab.texts(css(".hint")) == ["240 × 330 px"] and size(tab) == [240, 330]
  expect tab.texts(css(".verdict")) == ["Edge A–B only leaves room for 14.12 px."]
  point(tab, to.0, to.1)
  tab.pointer_up()
  expect corners(tab) == [
    (0, 0), (320, 0), (320, 60), (480, 60), (480, 0), (800, 0), (800, 120), (720, 200), (0, 200),
  ]
  tab.click("Show the whole shape")
  expect radii(tab) == fitted
  tab.click("Undo")
  expect corners(tab) == before
}

test "a drag of Resize waits at the last size that was allowed, and Escape takes it back" {
  tab = open_tab("/")
  (from, to) = resize_by(tab, -200, -40)
  hold(tab, from, to)
  for (x, y) in [(-270.0, -60.0), (-500.0, 0.0), (0.0, -350.0)] {
    point(tab, from.0 + x, from.1 + y)
    expect size(tab) == [280, 300]
  }

  is_canceled = each(true, false)
  if is_canceled { tab.press("escape") }
  tab.pointer_up()
  expect size(tab) == if is_canceled { [480.0, 340.0] } else { [280.0, 300.0] }
  expect tab.is_disabled("Undo") == is_canceled and tab.count(role(:alert)) == 0
}

fn check_resize_in_sight(tab: BrowserTab) {
  handle = tab.bounding_box(resize)
  expect is_inside(handle, tab.bounding_box(stage))
  for other in tab.bounding_boxes(css(".hint, .tools, .vertex rect, .vertex text")) {
    expect not handle.overlaps(other)
  }
}

test "Resize is in sight and clear of all else, for each starter and for a tall card" {
  set_time_limit(120s)
  (width, height) = each((1280, 800), (900, 380), (390, 800), (320, 568))
  tab = open_touch_screen(width, height)
  for starter in starters.all {
    tab.click(starter.name)
    check_resize_in_sight(tab)
  }

  tab.click("Card")
  enter(tab, "Shape height", "2000")
  check_resize_in_sight(tab)
}

test "on a phone, a bubble is resized by its fields and by a finger" {
  tab = open_touch_screen(390, 800)
  tab.click("Bubble")
  enter(tab, "Shape width", "300")
  enter(tab, "Shape height", "200")
  expect corners(tab)
    == [(0, 0), (300, 0), (300, 110), (220, 110), (100, 200), (120, 110), (0, 110)]
  for name in ["A", "B", "C", "G"] {
    driver.select(tab, name)
    expect tab.texts(driver.selected_label) == ["55 of 90"]
  }

  expect not tab.overflows_horizontally(css("html"))
  expect tab.bounding_boxes(css(".panel input, .panel select")).all(box => fits_width(box, 390))
  check_resize_in_sight(tab)
  (from, to) = resize_by(tab, 100, 60)
  swipe(tab, from, to)
  expect size(tab) == [400, 260]
}
