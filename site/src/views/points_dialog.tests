import test_tabs { css, open_tab }
import ../driver { drag, first_radii, placement, radii }

with test_tabs

test "a mistake is explained, and leaves the shape alone" {
  tab = open_tab("/")
  tab.click("Your own")
  tab.type(css("textarea"), "0,0 9,0 9")
  expect tab.is_visible("The last point needs a y.") and tab.is_disabled("Use this polygon")
  tab.click("Cancel")
  expect radii(tab) == first_radii
}

test "a tiny, distant polygon is brought into view, and so is the shape that Undo brings back" {
  tab = open_tab("/")
  before = placement(tab)
  tab.click("Your own")
  tab.type(css("textarea"), "5000,0 5020,0 5020,20 5000,20")
  tab.click("Use this polygon")
  drag(tab, (5002, 2), (5003.5, 3.5))
  expect radii(tab) == ["3.5", "2", "2", "2"]
  for _ in 0..2 { tab.click("Undo") }
  expect radii(tab) == first_radii and placement(tab) == before
}
