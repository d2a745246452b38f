import test_tabs { css, open_tab, role }
import ../driver { enter, radii }

with test_tabs

const earlier = css("[aria-label=Earlier] button")

test "a shape that's been replaced comes back after a reload, as one step of Undo" {
  tab = open_tab("/")
  enter(tab, "Radius", "77.77")
  enter(tab, "Width", "9.5")
  expect not tab.is_visible("Earlier")
  for name in ["Star", "Card"] { tab.click(name) }
  card = radii(tab)
  tab.reload()
  expect radii(tab) == card and tab.count(css(".vertex")) == 9
  expect tab.count(earlier) == 1 and tab.is_visible("Earlier")
  tab.click(earlier)
  expect radii(tab) == ["40", "49.47 of 77.77", "30.53 of 48", "32", "64", "64"]
  expect tab.value(role(:field, "Width")) == "9.50"
  tab.click("Undo")
  expect radii(tab) == card and tab.is_disabled("Undo") and tab.count(earlier) == 1
}
