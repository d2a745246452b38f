import math { tau }
import test_tabs { BrowserTab, css, open_blank_tab, open_tab, role }
import ./driver {
  drag, enter, fits_width, open_touch_screen, radii, set_every_radius, stage, swipe, use_polygon,
}
import ./rules/point { Point }

with test_tabs

test "the first screen draws a tab with its border" {
  tab = open_tab("/")
  expect tab.attribute(css("#stage .outer"), "d")
    == "M0 40 A40 40 0 0 1 40 0 L172 0 A48 48 0 0 1 220 48 A32 32 0 0 0 252 80 L448 80 "
      + "A32 32 0 0 1 480 112 L480 276 A64 64 0 0 1 416 340 L64 340 A64 64 0 0 1 0 276 L0 40 Z"
  expect tab.attribute(css("#stage .inner"), "d")
    == "M12 40 A28 28 0 0 1 40 12 L172 12 A36 36 0 0 1 208 48 A44 44 0 0 0 252 92 L448 92 "
      + "A20 20 0 0 1 468 112 L468 276 A52 52 0 0 1 416 328 L64 328 A52 52 0 0 1 12 276 L12 40 Z"
}

// Each field's label, and the least that it takes.
const number_fields = [("Radius", 0), ("X position", -10000), ("Y position", -10000), ("Width", 0)]

fn explanation(label: Str, least: Int) -> Text {
  "{label}: Enter a number from {least} to 10000, with at most two decimals."
}

fn dismiss(tab: BrowserTab) {
  for button in ["Next corner", "Previous corner"] { tab.click(button) }
}

fn check_unchanged(tab: BrowserTab) {
  shown = number_fields.map(((label, _)) => tab.value(role(:field, label)))
  expect shown == ["72.00", "220.00", "0.00", "12.00"] and tab.is_disabled("Undo")
}

test "a refused number is explained, and changes nothing" {
  tab = open_tab("/")
  for text in ["1.234", "-3", "abc"] {
    for label in ["Radius", "Width"] {
      enter(tab, label, text)
      expect tab.texts(role(:alert)) == [explanation(label, 0)]
      dismiss(tab)
    }
  }

  enter(tab, "X position", "10001")
  expect tab.screen().contains(explanation("X position", -10000))
  tab.press("tab")
  check_unchanged(tab)
}

test "every field says what it takes, whatever is wrong, and takes what it says" {
  set_time_limit(120s)
  (label, least) = number_fields[each(0..number_fields.size)]
  tab = open_tab("/")

  // The other two are for the size, and size_panel.tests tries those.
  expect tab.count(css("input:not([type=range])")) == number_fields.size + 2
  for text in ["{F64(least) - 0.01}", "10000.01", "0.001", "5px", "9".repeat(20)] {
    for key in ["enter", "tab"] {
      tab.type(role(:field, label), text)
      tab.press(key)
      expect tab.texts(role(:alert)) == [explanation(label, least)]
      expect not tab.screen().contains("isn't valid")
      dismiss(tab)
    }
  }

  check_unchanged(tab)
  enter(tab, label, "wrong")
  for text in ["10000", "{least}", "9999.99"] {
    enter(tab, label, text)
    expect tab.count(css("[role=alert]", showing: "Enter a number")) == 0
      and not tab.is_disabled("Undo")
  }
}

test "so does one that's typed in with a decimal comma" {
  tab = open_blank_tab()
  tab.set_language("de")
  tab.visit("/")
  enter(tab, "Radius", "1,25")
  expect radii(tab)[1] == "1.25"
  enter(tab, "Radius", "1,234")
  expect tab.screen().contains(explanation("Radius", 0)) and radii(tab)[1] == "1.25"
}

// Returns what's saved after a grip is dragged, and then goes back to the first screen.
fn saved_after_drag(tab: BrowserTab, from: (F64, F64), is_finger: Bool) -> Text? {
  to = (from.0 + 20.0, from.1 - 20.0)
  if is_finger { swipe(tab, from, to) } else { drag(tab, from, to) }
  saved = tab.stored(:local, "design")
  while not tab.is_disabled("Undo") { tab.click("Undo") }
  tab.click("Corner B")
  saved
}

test "a drag of any grip enters what's been typed in any field, just as Enter would" {
  set_time_limit(120s)
  (label, _) = number_fields[each(0..number_fields.size)]
  tab = open_touch_screen(1280, 800)

  // These are a vertex, a radius handle, a midpoint and an edge.
  for grip in [(480.0, 340.0), (64.0, 276.0), (240.0, 340.0), (150.0, 340.0)] {
    enter(tab, label, "20")
    entered = saved_after_drag(tab, grip, false)
    for is_finger in [false, true] {
      tab.type(role(:field, label), "20")
      expect saved_after_drag(tab, grip, is_finger) == entered
    }
  }
}

test "the page and its export fit a phone" {
  tab = open_tab("/")
  tab.resize(360, 740)
  tab.click("All corners (6)")
  expect not tab.overflows_horizontally(css("html"))
  expect tab.bounding_box(css("#stage .outer")).width < 360.0
  tab.click("Hourglass")
  bar = tab.bounding_box(css(".stage-bar"))
  expect not tab.bounding_boxes(css(".vertex rect")).any(vertex => vertex.overlaps(bar))
  tab.click("Export")
  expect not tab.overflows_horizontally(role(:dialog))
}

fn check_fits(tab: BrowserTab, target: Str, width: Int) {
  expect not tab.overflows_horizontally(target)
  expect tab.bounding_boxes(target).all(box => fits_width(box, width))
}

fn check_top_bar(tab: BrowserTab, width: Int) {
  check_fits(tab, css("html"), width)
  check_fits(tab, css(".top-bar button"), width)
  buttons = tab.bounding_boxes(css(".top-bar button"))
  expect buttons.size == 4 and buttons.all(box => box.width >= 44.0 and box.height >= 44.0)
}

test "on the narrowest touch screens, the top bar is whole and Export fits" {
  (width, height) = each((320, 568), (344, 882))
  tab = open_touch_screen(width, height)
  check_top_bar(tab, width)
  tab.tap("Export")
  check_fits(tab, role(:dialog), width)
}

test "so is it at every width from there up, with nothing in it over anything else" {
  set_time_limit(120s)
  tab = open_touch_screen(320, 568)
  for width in List.filled_by(31, i => 320 + 2 * i) + [390, 412, 480, 600, 768, 896, 897, 1024] {
    tab.resize(width, 700)
    check_top_bar(tab, width)
    check_fits(tab, css(".top-bar > *"), width)
    parts = tab.bounding_boxes(css(".top-bar > *"))
    expect parts.all(part => parts.count(other => other.overlaps(part)) == 1)
  }
}

test "and every part of the page fits the narrowest, with warnings, lists and dialogs showing" {
  set_time_limit(120s)
  tab = open_touch_screen(320, 568)
  enter(tab, "Radius", "9999.99")
  tab.tap("Hourglass")
  for (label, text) in [("Radius", "9999.99"), ("Width", "30"), ("X position", "wrong")] {
    enter(tab, label, text)
  }

  for button in ["Next corner", "All corners (6)"] {
    check_fits(tab, css("html, .flag, .stage-bar, .panel > section, .panel .input"), 320)
    tab.tap(button)
  }

  check_fits(tab, css("html"), 320)
  for (opener, closer) in [("Export", "Close"), ("Help", "Close"), ("Your own", "Cancel")] {
    tab.tap(opener)
    check_fits(tab, css("html, dialog, dialog button, dialog select"), 320)
    tab.tap(closer)
  }
}

test "a seal with the most corners allowed can be edited and exported" {
  set_time_limit(120s)
  points = List.filled_by(100, i => Point.at_angle(tau * F64(i) / 100.0) * F64(400 + i % 2 * 40))
  tab = open_tab("/")
  use_polygon(tab, points.map(it => "{it.x},{it.y}").join(" "))
  expect radii(tab) == ["8.8"]
  set_every_radius(tab, "90")
  enter(tab, "Width", "5")
  for key in ["left", "up", "right", "down"] { tab.press_in(stage, key) }
  for text in ["9000", "440", "800"] { enter(tab, "Shape width", text) }
  expect driver.size(tab)[0] == 800
  expect tab.count(css(".radius")) == 100 and radii(tab).size == 1
  tab.click("Export")
  expect tab.texts(css("dialog dd"))[1..].all(text => text.ends_with(" 100 arcs"))
}

test "random use doesn't break it" {
  set_time_limit(120s)
  open_tab("/").run_random_steps(60)
}
