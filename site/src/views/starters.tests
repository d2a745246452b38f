import random
import test_tabs { BrowserTab, css, open_blank_tab, open_tab, role }
import ../driver { enter, fits_width, hold, open_touch_screen, radii, saved_shape, use_polygon }
import ../rules/design { Design }
import ../rules/starters

with test_tabs

const earlier = css("[aria-label=Earlier] button")

test "a shape that's been replaced comes back after a reload, as one step of Undo" {
  tab = open_tab("/")
  enter(tab, "Radius", "77.77")
  enter(tab, "Width", "9.5")
  expect not tab.is_visible("Earlier")
  for name in ["Star", "Card"] { tab.click(name) }
  card = radii(tab)
  tab.reload()
  expect radii(tab) == card and tab.count(css(".vertex")) == 9
  expect tab.count(earlier) == 1 and tab.is_visible("Earlier")
  tab.click(earlier)
  expect radii(tab) == ["40", "49.47 of 77.77", "30.53 of 48", "32", "64", "64"]
  expect tab.value(role(:field, "Width")) == "9.50"
  tab.click("Undo")
  expect radii(tab) == card and tab.is_disabled("Undo") and tab.count(earlier) == 1
}

fn earlier_at(place: Int) -> Text { css("[aria-label=Earlier] li:nth-child({place + 1}) button") }

// What Earlier should have, given every shape that was ever replaced by another, oldest first.
fn owed(replaced: [Design]) -> List<Design> {
  var shapes = List<Design>()
  for _, shape in reverse replaced {
    is_starter = starters.all.any(starter => starter.design == shape)
    if shapes.size < 8 and not is_starter and not shapes.has(shape) { shapes.push(shape) }
  }

  shapes
}

test "whatever is done in two tabs, the last eight shapes that were replaced come back" {
  set_time_limit(120s)
  tabs = [open_tab("/"), open_tab("/")]
  var rng = random.new(each(0..3)), replaced = List<Design>()
  for round in 0..16 {
    tab = tabs[rng.below(2)]
    match rng.below(8) {
      0 => tab.reload()
      1 => if tab.is_enabled("Undo") { tab.click("Undo") }
      2 => for key in ["ctrl+z", "ctrl+shift+z"] { tab.press_in("Help", key) }
      3 => {}
      4 => enter(tab, "X position", "{round}.01")
      5 => enter(tab, "Radius", "9999.{round}")
      else => enter(tab, "Width", "{round}.25")
    }

    (outgoing, count) = (saved_shape(tab), owed(replaced).size)
    match rng.below(4) {
      0 => use_polygon(tab, "0,0 90,0 0,{50 + rng.below(2)}")
      1 | 2 if count > 0 => tab.click(earlier_at(rng.below(count)))
      else => tab.click(starters.all[rng.below(starters.all.size)].name)
    }

    if saved_shape(tab) != outgoing { replaced.push(outgoing) }
    expect tab.count(earlier) == owed(replaced).size
  }

  // From a starter, each can be chosen and undone without changing the list.
  tab = tabs[rng.below(2)]
  replaced.push(saved_shape(tab))
  tab.click("Star")
  tab.reload()
  expect tab.count(earlier) == 8
  for place, shape in owed(replaced) {
    tab.click(earlier_at(place))
    expect saved_shape(tab) == shape
    tab.click("Undo")
  }
}

// The widths that the list gives for its shapes, in order.
fn widths(tab: BrowserTab) -> Text {
  names = List.filled_by(tab.count(earlier), place => tab.name_of(earlier_at(place)))
  names.filter_map(name => name.cut_text("width ").1).join(" ")
}

fn fill_earlier(tab: BrowserTab) {
  for width in 1..=9 {
    tab.click("Tab")
    enter(tab, "Width", "{width}")
  }

  tab.click("Star")
}

test "a ninth shape pushes out the oldest, and one that's listed moves to the front" {
  set_time_limit(120s)
  tab = open_tab("/")
  fill_earlier(tab)
  expect widths(tab) == "9 8 7 6 5 4 3 2"
  tab.click("Earlier shape 5: 6 corners, width 5")
  expect widths(tab) == "9 8 7 6 5 4 3 2"
  tab.click("Star")
  expect widths(tab) == "5 9 8 7 6 4 3 2"
  tab.click(earlier_at(7))
  enter(tab, "Width", "20")
  tab.click(earlier_at(6))
  expect tab.value(role(:field, "Width")) == "3.00" and widths(tab) == "20 5 9 8 7 6 4 3"

  // The oldest is pushed out even as it's chosen, and is kept again when it's replaced.
  enter(tab, "Width", "21")
  tab.press_in(earlier_at(7), "enter")
  expect tab.value(role(:field, "Width")) == "3.00" and widths(tab) == "21 20 5 9 8 7 6 4"
  expect tab.is_focused(css(".earlier"))
  tab.click("Star")
  expect widths(tab) == "3 21 20 5 9 8 7 6"
}

test "two tabs add to one list" {
  (first, second) = (open_tab("/"), open_tab("/"))
  enter(first, "Width", "7")
  first.click("Star")
  enter(second, "Width", "3")
  second.click("Card")
  for tab in [first, second] {
    expect widths(tab) == "3 7"
    tab.reload()
    expect [0, 1].map(place => tab.name_of(earlier_at(place)))
      == ["Earlier shape 1: 10 corners, width 3", "Earlier shape 2: 6 corners, width 7"]
  }
}

// A shape as it's saved.
fn triangle(width: Int) -> Text {
  corners = [`{"x":0,"y":0}`, `{"x":90,"y":0}`, `{"x":0,"y":60}`]
  vertices = corners.map(spot => `{"radius":7.77,"spot":` + spot + "}").join(",")
  `{"vertices":[` + vertices + `],"border":` + "{width}}"
}

test "a tab that missed another's changes loses none of them" {
  tab = open_tab("/")
  tab.store(:local, "design", triangle(2), is_heard: false)
  tab.store(:local, "earlier", `{"shapes":[` + triangle(1) + "]}", is_heard: false)
  tab.click("Star")
  expect widths(tab) == "2 1"
  tab.click("Undo")
  expect tab.value(role(:field, "Width")) == "2.00"
}

test "a shape that was saved before there was a list opens, even if the list is damaged" {
  tab = open_blank_tab()
  tab.store(:local, "design", triangle(2))
  tab.store(:local, "earlier", each<Str?>(none, `{"shapes":[{}]}`))
  tab.visit("/")
  expect radii(tab) == ["7.77", "7.77", "7.77"] and not tab.is_visible("Earlier")
  tab.click("Star")
  expect widths(tab) == "2"
}

test "with storage full, the page says so and has the shape until it's closed" {
  tab = open_tab("/")
  tab.set_storage_full(true)
  enter(tab, "Width", "7")
  for name in ["Star", "Card"] { tab.click(name) }
  expect widths(tab) == "7" and tab.count(role(:alert)) > 0
}

test "a shape that's replaced during a drag is kept as it was showing" {
  tab = open_tab("/")
  hold(tab, (40, 40), (90, 90))
  tab.press_in("Star", "enter")
  tab.pointer_up()
  tab.click(earlier)
  expect radii(tab)[0] == "90"
}

test "the keys reach the list, and stay with a shape as it moves" {
  tab = open_tab("/")
  enter(tab, "Width", "7")
  tab.click("Star")
  enter(tab, "Width", "3")
  tab.press_in("Your own", "tab")
  tab.press("enter")
  expect tab.value(role(:field, "Width")) == "7.00" and widths(tab) == "3 7"
  expect tab.is_focused(earlier_at(1))
}

test "a full list is all in sight on a phone, and takes a tap" {
  set_time_limit(120s)
  tab = open_touch_screen(1280, 800)
  fill_earlier(tab)
  tab.resize(360, 740)
  expect tab.bounding_boxes(earlier).all(box => box.width >= 32.0 and fits_width(box, 360))
  expect not tab.overflows_horizontally(css("html"))
  tab.tap(earlier_at(7))
  expect tab.value(role(:field, "Width")) == "2.00"
}
