import test_tabs { css, open_tab }
import ../driver { drag, first_radii, paste_points, placement, radii, use_polygon }

with test_tabs

test "a mistake is explained, and leaves the shape alone" {
  tab = open_tab("/")
  paste_points(tab, "0,0 9,0 9")
  expect tab.is_visible("The last point needs a y.") and tab.is_disabled("Use this polygon")
  tab.click("Cancel")
  expect radii(tab) == first_radii
}

test "a number that can't be used is named, and the text is still there after Cancel" {
  tab = open_tab("/")
  paste_points(tab, "0,0 5px,5 9,0")
  expect tab.is_visible("“5px” isn't a number.")
  tab.type(css("textarea"), "0,0 5,5 10001,0")
  expect tab.is_visible("10001 isn't between -10000 and 10000.")
  for button in ["Cancel", "Your own"] { tab.click(button) }
  expect tab.value(css("textarea")) == "0,0 5,5 10001,0"
}

test "a tiny, distant polygon is brought into view, and so is the shape that Undo brings back" {
  tab = open_tab("/")
  before = placement(tab)
  use_polygon(tab, "5000,0 5020,0 5020,20 5000,20")
  drag(tab, (5002, 2), (5003.5, 3.5))
  expect radii(tab) == ["3.5", "2", "2", "2"]
  for _ in 0..2 { tab.click("Undo") }
  expect radii(tab) == first_radii and placement(tab) == before
}
