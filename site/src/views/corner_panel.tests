import test_tabs { css, open_tab, role }
import ../driver { corners, drag, enter, open_touch_screen, radii, select, swipe, use_polygon }

with test_tabs

test "an exact radius survives being squeezed" {
  tab = open_tab("/")
  enter(tab, "Radius", "111.97")
  enter(tab, "Y position", "79")

  // The edge is now 1 long, and B turns by 70.2°, so it gets 111.97 / (111.97 * tan 35.1° + 48).
  expect tab.texts(css(".verdict")) == ["Edge B–C only leaves room for 0.88 px."]
  expect tab.value(role(:field, "Radius")) == "111.97"
  enter(tab, "Y position", "0")
  tab.click("Next corner")
  expect tab.texts(css(".angle")) == ["90° inward"]
  drag(tab, (300, 80), (300, 200))
  expect radii(tab)[1..3] == ["111.97", "48"]
  expect tab.texts(css(".verdict")) == ["It has room for its whole radius."]
}

test "a number that's still being typed goes to its own corner" {
  tab = open_tab("/")
  tab.type(role(:field, "Radius"), "20")
  drag(tab, (0, 0), (0, 0))
  expect radii(tab)[..3] == ["40", "20", "48"]
  expect tab.value(role(:field, "Radius")) == "40.00"
}

test "a number that's still being typed goes to its own corner when a finger taps another" {
  tab = open_touch_screen(1280, 800)
  tab.type(role(:field, "Radius"), "20")
  swipe(tab, (0, 0), (0, 0))
  expect radii(tab)[..3] == ["40", "20", "48"]
  expect tab.value(role(:field, "Radius")) == "40.00"
}

test "the slider's radius can be given to every corner" {
  tab = open_tab("/")
  tab.type("Radius slider", "50")
  tab.click("Same radius for all")
  expect radii(tab) == ["50", "40 of 50", "40 of 50", "50", "50", "50"]
}

test "corners are added after the last one, and removed down to a triangle" {
  tab = open_tab("/")
  for _ in 0..2 { tab.click("Previous corner") }
  tab.click("Add a corner")
  expect tab.is_visible("Corner G") and tab.value("Y position") == "170.00"
  expect tab.texts(css(".angle")) == ["180° straight"]
  for _ in 0..5 { tab.click("Remove this corner") }
  expect tab.texts(css(".vertex")) == ["A", "B", "C"]
  expect tab.is_visible("A shape needs at least three corners.")
}

test "the panel says why a sharp, a straight or a folded corner has no arc" {
  verdict = css(".verdict")
  tab = open_tab("/")
  enter(tab, "Radius", "0")
  expect tab.texts(verdict) == ["It's a sharp corner."] and tab.is_visible("Short edges (0)")
  expect tab.is_visible(
    "Every edge has room. Make a corner rounder to see it share one with its neighbor."
  )

  tab.click("Add a corner")
  expect tab.texts(css(".panel h2"))[0] == "Corner C" and corners(tab)[2] == (220, 40)
  expect tab.texts(verdict) == ["It's in a straight line. Move it to round it."]

  use_polygon(tab, "0,0 200,0 100,0 0,100")
  select(tab, "B")
  expect tab.texts(css(".angle")) == ["0° folded"] and tab.value(role(:field, "Radius")) == "10.00"
  expect tab.texts(verdict) == ["Its edges fold back, so no arc fits."]
}
