import test_tabs { css, open_tab, role }
import ../driver {
  corners, drag, enter, first_radii, hold, on_screen, placement, point, radii, refusal, select,
  stage, use_polygon,
}

with test_tabs

test "a corner is chosen, moved and rounded with the keys alone" {
  tab = open_tab("/")
  tab.press_in(stage, "n")
  for key in ["shift+down", "down", "down", "up", "left", "right", "right"] { tab.press(key) }
  expect tab.value("X position") == "221.00" and tab.value("Y position") == "91.00"
  enter(tab, "Radius", "0.57")
  tab.press_in(stage, "]")
  expect tab.value(role(:field, "Radius")) == "1.57"
  for _ in 0..2 { tab.press("[") }
  expect radii(tab)[2] == "0"
  tab.press("ctrl+z")
  expect radii(tab)[2] == "0.57"
}

test "Backspace removes a corner, unless it's typed in a field" {
  tab = open_tab("/")
  tab.press_in(role(:field, "Radius"), "backspace")
  expect tab.count(css(".vertex")) == 6
  tab.press_in(stage, "backspace")
  expect tab.count(css(".vertex")) == 5
}

test "a drag that's taken back stays that way, and other keys wait for it" {
  tab = open_tab("/")
  before = placement(tab)
  hold(tab, (0, 170), (60, 170))
  tab.press("delete")
  expect tab.count(css(".vertex")) == 7
  tab.press(each("escape", "ctrl+z"))
  point(tab, 90, 170)
  tab.pointer_up()
  expect radii(tab) == first_radii and placement(tab) == before and tab.is_disabled("Undo")
}

test "hidden handles can't be dragged" {
  tab = open_tab("/")
  tab.press("h")
  expect radii(tab).is_empty()
  drag(tab, (40, 40), (90, 90))
  tab.click("Show the handles")
  expect radii(tab) == first_radii
}

test "dragging still lands where it should after a zoom, and 0 shows it all again" {
  tab = open_tab("/")
  before = placement(tab)
  tab.click("Zoom in")
  expect placement(tab)[2].is_near(before[2] * 1.5, 1e-9)
  drag(tab, (300, 80), (300, 100))
  expect tab.texts(css(".hint")) == ["Drag to move edge C–D, which is 260 px long."]
  expect radii(tab)[1] == "60 of 72"
  tab.press("0")
  expect placement(tab) == before
}

test "the help lists the keys, which do nothing behind it" {
  tab = open_tab("/")
  tab.click("Help")
  expect tab.is_visible("Larger radius") and tab.is_visible("Size and pins")
  tab.press("delete")
  tab.press("escape")
  expect tab.count(role(:dialog)) == 0 and radii(tab) == first_radii
}

test "a squeezed radius is stepped from its request, and not from what fitted" {
  tab = open_tab("/")
  tab.press_in(stage, "]")
  expect radii(tab)[1].ends_with(" of 73")
  tab.press_in(stage, "[")
  expect radii(tab) == first_radii
}

test "the view can be panned with the keys" {
  tab = open_tab("/")
  before = placement(tab)
  tab.press_in(stage, "ctrl+right")
  expect placement(tab)[0] < before[0]
}

test "the length of an edge that has room can be read without a mouse" {
  tab = open_tab("/")
  tab.press_in(stage, "n")
  expect tab.texts(css(".lengths dd")) == ["B–C 80 px", "C–D 260 px"]
}

test "the keys alone bring any corner to the middle of a close view, and change nothing" {
  set_time_limit(120s)
  (x, y, held) =
    each((0.0, 0.0, "ctrl"), (480.0, 80.0, "meta"), (480.0, 340.0, "ctrl"), (0.0, 340.0, "meta"))
  tab = open_tab("/")
  for _ in 0..2 { tab.press_in("Zoom in", "enter") }
  frame = tab.bounding_box(stage)
  var miss = Point(0, 0)
  for _ in 0..15 {
    at = on_screen(tab, x, y)
    miss = Point(at.0 - frame.width / 2.0, at.1 - frame.height / 2.0)
    if miss.x.abs() > 50.0 {
      tab.press_in(stage, "{held}+{if miss.x > 0.0 { "right" } else { "left" }}")
    }

    if miss.y.abs() > 50.0 {
      tab.press_in(stage, "{held}+{if miss.y > 0.0 { "down" } else { "up" }}")
    }
  }

  expect max(miss.x.abs(), miss.y.abs()) <= 50.0 and tab.is_disabled("Undo")
}

test "each length that shows under the pointer is in the panel, for both ends of its edge" {
  tab = open_tab("/")
  tab.press_in(stage, "p")
  for (x, y) in [(60, 0), (220, 22), (300, 80), (480, 150), (150, 340), (0, 100)] {
    point(tab, F64(x), F64(y))
    hint = tab.texts(css(".hint"))[0]
    length = hint.replace("Drag to move edge ", "").replace(", which is", "").replace(" long.", "")
    expect tab.texts(css(".lengths dd")).last() == length
    tab.press("n")
    expect tab.texts(css(".lengths dd")).first() == length
  }
}

test "Ctrl+Z undoes a change, and Ctrl+Y redoes it" {
  tab = open_tab("/")
  enter(tab, "Width", "5")
  for (key, width) in [("ctrl+z", "12.00"), ("ctrl+y", "5.00")] {
    tab.press_in(stage, key)
    expect tab.value(role(:field, "Width")) == width
  }
}

test "an arrow key can't move a corner onto its neighbor, and a toast says so" {
  tab = open_tab("/")
  use_polygon(tab, "0,0 1,0 0,50")
  select(tab, "A")
  tab.press_in(stage, "right")
  expect corners(tab) == [(0, 0), (1, 0), (0, 50)] and refusal(tab) == ""
  expect tab.has_text(css(".toast"), "Two neighboring corners can't be on the same spot.")
}
