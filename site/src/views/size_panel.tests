import test_tabs { BoundingBox, css, open_tab, role }
import ../driver {
  corners, downloaded_insets, enter, is_inside, placement, radii, refusal, size, stage, use_polygon,
  xs,
}

with test_tabs

const outline_size = css(".outline-size")

test "a card keeps its notch, radii and border at another size" {
  tab = open_tab("/")
  tab.click("Card")
  before = radii(tab)
  expect size(tab) == [480, 330] and tab.count(outline_size) == 0
  enter(tab, "Shape width", "800")
  enter(tab, "Shape height", "200")
  expect corners(tab) == [
    (0, 0), (320, 0), (320, 60), (480, 60), (480, 0), (800, 0), (800, 120), (720, 200), (0, 200),
  ]
  expect radii(tab) == before and tab.value(role(:field, "Width")) == "10.00"
  tab.click("Export")
  expect tab.texts(css("dialog dd"))[0] == "800 × 200 px"
}

test "a narrow card shares its edges, refuses to lose one, and is a starter when it's put back" {
  tab = open_tab("/")
  tab.click("Card")
  enter(tab, "Shape width", "240")
  expect xs(tab)[1..5] == [40, 40, 200, 200]
  (outer, lip, notch) = ("25.88 of 44", "14.12 of 24", "45.88 of 48")
  expect radii(tab)[..6] == [outer, lip, notch, notch, lip, outer]
  for (text, edge) in [("160", "A–B"), ("160.01", "E–F")] {
    enter(tab, "Shape width", text)
    expect refusal(tab)
      == "Shape width: At that size, the ends of edge {edge} would land on one spot."
    expect size(tab)[0] == 240 and xs(tab)[5] == 240
  }

  enter(tab, "Shape width", "480")
  expect radii(tab)[0] == "44" and tab.count(role(:alert)) == 0
  tab.click("Star")
  expect not tab.is_visible("Earlier")
}

test "a star doesn't drift, through a new radius, a reload and Earlier" {
  tab = open_tab("/")
  tab.click("Star")
  expect size(tab) == [400, 380]
  expect tab.texts(outline_size) == ["The rounded outline is 349.14 × 334.28 px."]
  enter(tab, "Shape width", "7")
  expect xs(tab)[1] == 44.59
  driver.select(tab, "B")
  enter(tab, "Radius", "31")
  tab.click("Tab")
  tab.reload()
  tab.click(css(".earlier button"))
  enter(tab, "Shape width", "333.33")
  expect xs(tab)[1] == 258.33
  enter(tab, "Shape width", "400")
  expect xs(tab) == [240, 302, 440, 340, 363, 240, 117, 140, 40, 178]
  driver.select(tab, "B")
  expect tab.value(role(:field, "Radius")) == "31.00"
  enter(tab, "Shape width", "9960.01")
  expect refusal(tab) == "Shape width: At that size, corner C would pass the limit of 10000."
  enter(tab, "Shape width", "9960")
  expect xs(tab)[2] == 10_000
}

test "a tab can't be narrowed past its shoulder" {
  tab = open_tab("/")
  enter(tab, "Shape width", "268")
  expect radii(tab)[1..4] == ["51.2 of 72", "28.8 of 48", "19.2 of 32"]
  enter(tab, "Shape width", "220")
  expect refusal(tab) == "Shape width: At that size, the ends of edge C–D would land on one spot."
  enter(tab, "Shape width", "200")
  expect refusal(tab) == "Shape width: At that size, edge C–D would run the opposite way."
  tab.click("Undo")
  expect size(tab)[0] == 480 and tab.is_disabled("Undo") and tab.count(role(:alert)) == 0
}

test "the inset's flag and the exports follow the size" {
  tab = open_tab("/")
  tab.click("Hourglass")
  enter(tab, "Shape width", "170")
  expect corners(tab)[2] == (167, 170) and corners(tab)[5] == (143, 170)
  expect tab.value(role(:field, "Width")) == "16.00" and tab.count(css(".flag")) == 1
  expect downloaded_insets(tab) == [false, false, false]
  enter(tab, "Shape width", "340")
  expect downloaded_insets(tab) == [true, true, true] and tab.count(css(".flag")) == 0
}

test "a size field says what it takes, and a flat shape says why it can't change" {
  tab = open_tab("/")
  for label in ["Shape width", "Shape height"] {
    for text in ["0", "250.123", "-5", "wide", "9".repeat(20)] {
      enter(tab, label, text)
      expect refusal(tab) == "{label}: Enter a number above 0, with at most two decimals."
    }

    tab.click("Next corner")
  }

  expect size(tab) == [480, 340] and tab.is_disabled("Undo")
  use_polygon(tab, "0,0 50,0 100,0")
  enter(tab, "Shape width", "10")
  enter(tab, "Shape height", "10")
  expect tab.is_visible("A height of 0 can't be changed. Move a corner first.")
  expect size(tab) == [10, 0]
}

test "a typed size moves the view only if some of the shape would be out of sight" {
  set_time_limit(120s)
  (width, height) = each((1280, 800), (390, 800))
  tab = open_tab("/")
  tab.resize(width, height)
  tab.click("Zoom out")
  before = placement(tab)
  for text in ["300", "520", "1"] { enter(tab, "Shape width", text) }
  expect placement(tab) == before
  for (label, text) in [("Shape width", "2000"), ("Shape height", "9000")] {
    enter(tab, label, text)
    (frame, bar) = (tab.bounding_box(stage), tab.bounding_box(css(".stage-bar")))
    above_bar = BoundingBox { ..frame, height: bar.y - frame.y }
    expect tab.bounding_boxes(css(".vertex rect")).all(square => is_inside(square, above_bar))
  }
}

test "two tabs resize one starting shape" {
  (tab, other) = (open_tab("/"), open_tab("/"))
  tab.click("Star")
  start = corners(tab)
  enter(tab, "Shape width", "7")
  enter(other, "Shape height", "3.33")
  enter(tab, "Shape width", "400")
  enter(other, "Shape height", "380")
  expect corners(tab) == start and corners(other) == start
}
