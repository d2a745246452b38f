import test_tabs { css, open_tab, role }
import ../driver { centers, downloaded_insets, drag, enter, open_polygon, path }

with test_tabs

const flag = css(".flag strong")
const inner = css("#stage .inner")

test "a border that would cross itself is flagged, and can be narrowed" {
  tab = open_tab("/")
  drag(tab, (220, 20), (60, 20))
  enter(tab, "Width", "40")
  expect tab.texts(flag) == ["The border would cross itself."]
  expect tab.count(inner) == 0 and tab.count(css(".trouble")) == 1
  expect path(tab, "broken") != ""

  // The tab is 60 across.
  tab.click("Narrow to fit")
  expect tab.value(role(:field, "Width")) == "29.99"
  expect tab.count(flag) == 0 and tab.count(inner) == 1
}

test "a thin arm that tapers is marked and left out of each export, and can be narrowed" {
  points = each("0,-50 18,-50 20,0 200,0 200,200 0,200", "0,200 200,200 200,0 20,0 18,-50 0,-50")
  tab = open_polygon(points, "0", width: "15")
  expect tab.texts(flag) == ["The border would cross itself."]
  expect tab.count(inner) == 0 and path(tab, "broken") != ""

  // The line x = 15 meets the circle of radius 15 around (20, 0).
  expect centers(tab, ".trouble circle") == [(15, 14)]

  expect downloaded_insets(tab) == [false, false, false]
  tab.click("Narrow to fit")
  expect tab.value(role(:field, "Width")) == "9.17"
  expect tab.count(flag) == 0 and tab.count(inner) == 1
}

test "a border with no room is flagged, and no border isn't" {
  tab = open_tab("/")
  enter(tab, "Width", "500")
  expect tab.texts(flag) == ["The border is too wide for this shape."]
  tab.type("Width slider", "0")
  expect tab.count(flag) == 0 and tab.count(inner) == 0
}

test "an outline that's dragged across itself is flagged, with or without a border" {
  tab = open_tab("/")
  drag(tab, (220, 80), (220, 380))

  // The vertex is over the line, but its arc isn't until it's made sharp.
  expect tab.count(flag) == 0
  enter(tab, "Radius", "0")
  expect tab.texts(flag) == ["The outline crosses itself."]
  enter(tab, "Width", "0")
  expect tab.texts(flag) == ["The outline crosses itself."]
  expect centers(tab, ".trouble circle") == [(220, 340), (255, 340)]
}
