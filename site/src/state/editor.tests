import test_tabs { css, open_blank_tab, open_tab, role }
import ../driver { centers, corners, drag, enter, first_radii, hold, point, radii, size }

with test_tabs

test "a whole drag is one step, and a click is none" {
  tab = open_tab("/")
  drag(tab, (40, 40), (40, 40))
  expect tab.is_disabled("Undo")
  hold(tab, (40, 40), (60, 60))
  point(tab, 90, 90)
  tab.pointer_up()
  tab.click("Undo")
  expect radii(tab) == first_radii and tab.is_disabled("Undo")
  tab.click("Redo")
  expect radii(tab)[0] == "90" and tab.is_disabled("Redo")
}

test "a whole slide is one step" {
  tab = open_tab("/")
  tab.point_at("Radius slider", 100, 8)
  tab.pointer_down()
  for x in [60.0, 30.0, 0.0] { tab.point_at("Radius slider", x, 8) }
  expect radii(tab)[1] == "0"
  tab.pointer_up()
  tab.click("Undo")
  expect radii(tab) == first_radii and tab.is_disabled("Undo")
}

test "starting from another shape can be undone" {
  tab = open_tab("/")
  enter(tab, "Radius", "5")
  tab.click("Star")
  expect tab.count(css(".vertex")) == 10
  tab.click("Previous corner")
  tab.click("Undo")
  expect radii(tab) == ["40", "5", "48", "32", "64", "64"]
}

test "what's saved is the request, and not the radius that fitted" {
  tab = open_tab("/")
  enter(tab, "Radius", "9999.99")
  tab.reload()
  expect tab.value(role(:field, "Radius")) == "9999.99"
}

test "a change in another tab ends a drag here, and can't be undone from here" {
  (tab, other) = (open_tab("/"), open_tab("/"))
  enter(tab, "Width", "5")
  hold(tab, each((0.0, 340.0), (64.0, 276.0)), (30, 300))
  other.click("Remove this corner")
  point(tab, 50, 280)
  tab.pointer_up()
  expect tab.count(css(".vertex")) == 5 and tab.count(css(`.edge[d="M0 340 L0 0"]`)) == 1
  expect tab.is_disabled("Undo")
}

test "the page works with storage that's damaged or full" {
  tab = open_blank_tab()
  tab.store(:local, "design", `{"vertices":[],"border":1}`)
  tab.visit("/")
  expect radii(tab) == first_radii
  tab.set_storage_full(true)
  drag(tab, (40, 40), (90, 90))
  expect radii(tab)[0] == "90"
}

test "a slide that ends where it began still keeps what it shows" {
  tab = open_tab("/")
  enter(tab, "Radius", "0.25")
  tab.point_at("Radius slider", 4, 8)
  tab.pointer_down()
  for x in [60.0, 0.0] { tab.point_at("Radius slider", x, 8) }
  tab.pointer_up()
  shown = radii(tab)
  tab.reload()
  expect radii(tab) == shown
}

test "a slider's keys change the design for good" {
  tab = open_tab("/")
  tab.press_in("Width slider", "right")
  tab.reload()
  expect tab.value(role(:field, "Width")) == "13.00"
}

test "Remove takes the corner that's selected, even while that's being pulled out of an edge" {
  tab = open_tab("/")
  hold(tab, (240, 340), (240, 280))
  tab.press_in("Remove this corner", "enter")
  tab.pointer_up()
  expect radii(tab) == first_radii
}

test "each control does the same in the middle of a drag as it does just after it" {
  set_time_limit(120s)
  grip = each((0.0, 170.0), (480.0, 340.0), (64.0, 276.0), (150.0, 340.0))
  controls = [
    ("Remove this corner", "enter"), ("Add a corner", "enter"), ("Same radius for all", "enter"),
    ("Radius slider", "right"), ("Width slider", "right"),
  ]
  tab = open_tab("/")
  for (control, key) in controls {
    outcomes = [false, true].map(is_held => {
      hold(tab, grip, (grip.0 + 30.0, grip.1 - 30.0))
      if not is_held { tab.pointer_up() }
      tab.press_in(control, key)
      if is_held { tab.pointer_up() }
      stored = tab.stored(:local, "design")
      while not tab.is_disabled("Undo") { tab.click("Undo") }
      tab.click("Corner B")
      stored
    })

    expect outcomes[0] == outcomes[1]
  }
}

test "a pin or a size that's chosen during a drag of Resize ends it where it is" {
  tab = open_tab("/")
  from = centers(tab, ".resize")[0]
  hold(tab, from, (from.0 - 80.0, from.1 - 40.0))
  is_pin = each(true, false)
  if is_pin { tab.type("Pin down", "Middle") } else { enter(tab, "Shape height", "250") }
  point(tab, from.0, from.1)
  tab.pointer_up()
  tab.reload()
  expect size(tab) == [400.0, if is_pin { 300.0 } else { 250.0 }]
}

test "a resize can be redone, and a drag that ends where it began isn't reshaping" {
  tab = open_tab("/")
  tab.click("Star")
  start = corners(tab)
  enter(tab, "Shape height", "7")
  enter(tab, "Shape height", "190")
  for button in ["Undo", "Redo"] { tab.click(button) }
  tab.click("Show the whole shape")
  hold(tab, (240, -30), (280, -60))
  point(tab, 240, -30)
  tab.pointer_up()
  enter(tab, "Shape height", "380")
  expect corners(tab) == start
}
