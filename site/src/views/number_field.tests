import test_tabs { BrowserTab, css, open_tab, role }
import ../driver { enter, first_radii, radii, stage }

with test_tabs

// Checks that the text is in the window, just under the field, and over nothing else.
fn check_placed(tab: BrowserTab, label: Str, text: Str) {
  alert = css("[role=alert]", showing: text)
  (box, field) = (tab.bounding_box(alert), tab.bounding_box(role(:field, label)))
  expect 0.0 <= box.y - (field.y + field.height) <= 16.0
  expect box.x <= field.x and field.x + field.width <= box.x + box.width
  for other in tab.bounding_boxes(css("input, #stage, button:not([role=alert] *), dl, .verdict")) {
    expect not box.overlaps(other)
  }
}

test "a refused radius is explained under its row, until the field takes a number" {
  (width, height) = each((1280, 800), (390, 800))
  text = "Enter a number from 0 to 10000, with at most two decimals."
  tab = open_tab("/")
  tab.resize(width, height)
  before = radii(tab)
  enter(tab, "Radius", "-1")
  check_placed(tab, "Radius", text)
  expect radii(tab) == before and tab.is_disabled("Undo")
  enter(tab, "Radius", "20")
  expect not tab.screen().contains(text) and tab.count(role(:alert)) == 0
}
