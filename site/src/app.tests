import math { tau }
import test_tabs { BrowserTab, css, open_tab, role }
import ./driver {
  enter, fits_width, open_touch_screen, radii, set_every_radius, stage, use_polygon,
}
import ./rules/point { Point }

with test_tabs

test "the first screen draws a tab with its border" {
  tab = open_tab("/")
  expect tab.attribute(css("#stage .outer"), "d")
    == "M0 40 A40 40 0 0 1 40 0 L172 0 A48 48 0 0 1 220 48 A32 32 0 0 0 252 80 L448 80 "
      + "A32 32 0 0 1 480 112 L480 276 A64 64 0 0 1 416 340 L64 340 A64 64 0 0 1 0 276 L0 40 Z"
  expect tab.attribute(css("#stage .inner"), "d")
    == "M12 40 A28 28 0 0 1 40 12 L172 12 A36 36 0 0 1 208 48 A44 44 0 0 0 252 92 L448 92 "
      + "A20 20 0 0 1 468 112 L468 276 A52 52 0 0 1 416 328 L64 328 A52 52 0 0 1 12 276 L12 40 Z"
}

const example_svg = """
  <svg xmlns="http://www.w3.org/2000/svg" width="200" height="40" viewBox="0 0 200 40">
    <path id="outline" fill="currentColor" d="M0 4 A4 4 0 0 1 4 0 L170 0 A30 30 0 0 1 200 30 A10 10 0 0 1 190 40 L4 40 A4 4 0 0 1 0 36 L0 4 Z"/>
    <path id="inset" fill="white" d="M5 5 L170 5 A25 25 0 0 1 195 30 A5 5 0 0 1 190 35 L5 35 L5 5 Z"/>
  </svg>
  """

test "the README's example runs as it's shown" {
  tab = open_tab("/")
  use_polygon(tab, "0,0 200,0 200,40 0,40")
  for radius in ["60", "20"] {
    tab.click("Next corner")
    enter(tab, "Radius", radius)
  }

  expect tab.texts(css(".short-edge p")) == [
    "Edge B–C is 40 px long, but its corners need 80.",
    "Corner B shrinks to 30, or 50% of 60.",
    "Corner C shrinks to 10, or 50% of 20.",
  ]
  enter(tab, "Width", "5")
  for button in ["Export", "Download SVG", "Close"] { tab.click(button) }
  [file] = tab.downloads() else panic("there should be one download")
  expect file.name == "shape.svg" and file.text() == example_svg + "\n"
  enter(tab, "Shape height", "80")
  expect radii(tab) == ["4", "60", "20", "4"]
}

test "the page and its export fit a phone" {
  tab = open_tab("/")
  tab.resize(360, 740)
  tab.click("All corners (6)")
  expect not tab.overflows_horizontally(css("html"))
  expect tab.bounding_box(css("#stage .outer")).width < 360.0
  tab.click("Hourglass")
  bar = tab.bounding_box(css(".stage-bar"))
  expect not tab.bounding_boxes(css(".vertex rect")).any(vertex => vertex.overlaps(bar))
  tab.click("Export")
  expect not tab.overflows_horizontally(role(:dialog))
}

fn check_fits(tab: BrowserTab, target: Str, width: Int) {
  expect not tab.overflows_horizontally(target)
  expect tab.bounding_boxes(target).all(box => fits_width(box, width))
}

fn check_top_bar(tab: BrowserTab, width: Int) {
  check_fits(tab, css("html"), width)
  check_fits(tab, css(".top-bar button"), width)
  buttons = tab.bounding_boxes(css(".top-bar button"))
  expect buttons.size == 4 and buttons.all(box => box.width >= 44.0 and box.height >= 44.0)
}

test "on the narrowest touch screens, the top bar is whole and Export fits" {
  (width, height) = each((320, 568), (344, 882))
  tab = open_touch_screen(width, height)
  check_top_bar(tab, width)
  tab.tap("Export")
  check_fits(tab, role(:dialog), width)
}

test "the top bar is whole at every width from 320 up, with nothing in it over anything else" {
  set_time_limit(120s)
  tab = open_touch_screen(320, 568)
  for width in List.filled_by(31, i => 320 + 2 * i) + [390, 412, 480, 600, 768, 896, 897, 1024] {
    tab.resize(width, 700)
    check_top_bar(tab, width)
    check_fits(tab, css(".top-bar > *"), width)
    parts = tab.bounding_boxes(css(".top-bar > *"))
    expect parts.all(part => parts.count(other => other.overlaps(part)) == 1)
  }
}

test "every part of the page fits 320 px, with warnings, lists and dialogs showing" {
  set_time_limit(120s)
  tab = open_touch_screen(320, 568)
  enter(tab, "Radius", "9999.99")
  tab.tap("Hourglass")
  for (label, text) in [("Radius", "9999.99"), ("Width", "30"), ("X position", "wrong")] {
    enter(tab, label, text)
  }

  for button in ["Next corner", "All corners (6)"] {
    check_fits(tab, css("html, .flag, .stage-bar, .panel > section, .panel .input"), 320)
    tab.tap(button)
  }

  check_fits(tab, css("html"), 320)
  for (opener, closer) in [("Export", "Close"), ("Help", "Close"), ("Your own", "Cancel")] {
    tab.tap(opener)
    check_fits(tab, css("html, dialog, dialog button, dialog select"), 320)
    tab.tap(closer)
  }
}

test "a seal with the most corners allowed can be edited and exported" {
  set_time_limit(120s)
  points = List.filled_by(100, i => Point.at_angle(tau * F64(i) / 100.0) * F64(400 + i % 2 * 40))
  tab = open_tab("/")
  use_polygon(tab, points.map(it => "{it.x},{it.y}").join(" "))
  expect radii(tab) == ["8.8"]
  set_every_radius(tab, "90")
  enter(tab, "Width", "5")
  for key in ["left", "up", "right", "down"] { tab.press_in(stage, key) }
  for text in ["9000", "440", "800"] { enter(tab, "Shape width", text) }
  expect driver.size(tab)[0] == 800
  expect tab.count(css(".radius")) == 100 and radii(tab).size == 1
  tab.click("Export")
  expect tab.texts(css("dialog dd"))[1..].all(text => text.ends_with(" 100 arcs"))
}

test "random use doesn't break the page" {
  set_time_limit(120s)
  open_tab("/").run_random_steps(60)
}
