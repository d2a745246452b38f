import test_tabs { BoundingBox, BrowserTab, css, open_tab, role }
import ../driver {
  corners, enter, is_inside, path, radius_labels, refusal, select, size, use_polygon, xs,
}

with test_tabs

const held = css(".held")
const free = "It follows these when the shape is resized."

test "choosing a pin moves nothing, is one step of Undo, and starts from the size that's showing" {
  tab = open_tab("/")
  tab.click("Card")
  enter(tab, "Shape width", "800")
  wide = corners(tab)
  for name in ["B", "C", "D", "E"] {
    select(tab, name)
    tab.type("Pin across", "Left")
  }

  expect corners(tab) == wide
  enter(tab, "Shape width", "600")
  expect xs(tab)[1..8] == [320, 320, 480, 480, 600, 600, 520]
  enter(tab, "Shape width", "480")
  expect refusal(tab).contains("edge E–F")
  for _ in 0..5 { tab.click("Undo") }
  expect tab.value("Pin across") == "middle"
  enter(tab, "Shape width", "480")
  expect xs(tab)[1] == 160
}

test "a corner that's added between two that keep to the left does too" {
  tab = open_tab("/")
  enter(tab, "Shape width", "268")
  select(tab, "A")
  expect tab.texts(held) == ["It's held by the box's left and top for now."]
  tab.click("Add a corner")
  expect corners(tab)[1] == (110, 0) and tab.value("Pin across") == "start"
  enter(tab, "Shape width", "960")
  expect corners(tab)[1] == (110, 0)
}

fn pinned_notch() -> BrowserTab {
  tab = open_tab("/")
  use_polygon(tab, "0,0 300,0 300,100 0,100 200,50")
  select(tab, "E")
  expect tab.value("Pin across") == "scale" and tab.value("Pin down") == "scale"
  tab.type("Pin across", "Left")
  tab
}

test "a pin can't take a corner out of the box" {
  tab = pinned_notch()
  enter(tab, "Shape width", "150")
  expect refusal(tab) == "Shape width: At that size, corner E would leave the box."
  for text in ["0", "-5", "250.123"] {
    enter(tab, "Shape width", text)
    expect refusal(tab) == "Shape width: Enter a number above 0, with at most two decimals."
  }

  tab.reload()
  enter(tab, "Shape width", "250")
  expect size(tab) == [250, 100] and corners(tab)[4] == (200, 50)
}

test "a side holds a corner until it leaves, but not one that a resize has only brought there" {
  tab = pinned_notch()
  expect tab.texts(held) == [free]
  enter(tab, "Shape width", "200")
  expect tab.texts(held)
    == ["Resizing brought it to the box's right, which will hold it once you reshape."]
  enter(tab, "Y position", "40")
  expect tab.texts(held) == ["It's held by the box's right for now."]
  enter(tab, "Shape width", "400")
  expect corners(tab)[4] == (400, 40) and tab.value("Pin across") == "start"
  enter(tab, "X position", "350")
  enter(tab, "Shape width", "500")
  expect corners(tab)[4] == (350, 40) and tab.texts(held) == [free]
}

test "the drawing ties the selected corner to what it's pinned to" {
  tab = open_tab("/")
  select(tab, "C")
  for (across, down, level, upright) in [
    ("Left", "Bottom", "M220 80 L0 80", "M220 80 L220 340"),
    ("Center", "Top", "M220 80 L240 80", "M220 80 L220 0"),
    ("Right", "Scale", "M220 80 L480 80", "M220 0 L220 340"),
    ("Scale", "Middle", "M0 80 L480 80", "M220 80 L220 170"),
  ] {
    tab.type("Pin across", across)
    tab.type("Pin down", down)
    expect path(tab, "pin-across .tie") == level and path(tab, "pin-down .tie") == upright
  }

  // E's own pins are Scale.
  select(tab, "E")
  expect path(tab, "pin-across .target").starts_with("M480 -")
  expect path(tab, "pin-down .target").ends_with(" 340")
}

test "a pin is chosen and undone by the keys, and typing its name runs no shortcut" {
  tab = open_tab("/")
  tab.resize(390, 800)
  select(tab, "C")
  tab.press_in("Y position", "tab")
  for key in ["c", "e", "n"] { tab.press(key) }
  expect tab.value("Pin across") == "middle" and tab.count(role(:dialog)) == 0
  tab.press("down")
  expect tab.value("Pin across") == "end" and corners(tab)[2] == (220, 80)
  tab.press("ctrl+z")
  expect tab.value("Pin across") == "middle"
}

test "the pin lines go under the amber edges, and no line shows inside a label" {
  tab = open_tab("/")
  tab.click("Card")
  enter(tab, "Shape width", "240")
  expect tab.count(css(".pin")) == 2 and tab.count(css(".shape-box ~ .pin ~ .crowded")) == 4
  expect tab.count(css(".crowded ~ :is(.pin, .shape-box)")) == 0
  expect tab.count(css("#plane ~ .backing")) == tab.count(css(".backing"))
  expect tab.count(css(":is(.handle, .radius-label) ~ .backing")) == 0
  expect tab.count(radius_labels, showing: "45.88 of 48") == 2
  backings = tab.bounding_boxes(css(".backing"))
  for label in tab.bounding_boxes(radius_labels) {
    ink = BoundingBox { ..label, y: label.y + 1.0, height: label.height - 2.0 }
    expect backings.any(backing => is_inside(ink, backing))
  }
}
