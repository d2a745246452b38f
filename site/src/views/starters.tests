import json
import random
import test_tabs { BrowserTab, css, open_tab, role }
import ../driver { enter, radii, use_polygon }
import ../rules/design { Design }
import ../rules/presets

with test_tabs

const earlier = css("[aria-label=Earlier] button")

test "a shape that's been replaced comes back after a reload, as one step of Undo" {
  tab = open_tab("/")
  enter(tab, "Radius", "77.77")
  enter(tab, "Width", "9.5")
  expect not tab.is_visible("Earlier")
  for name in ["Star", "Card"] { tab.click(name) }
  card = radii(tab)
  tab.reload()
  expect radii(tab) == card and tab.count(css(".vertex")) == 9
  expect tab.count(earlier) == 1 and tab.is_visible("Earlier")
  tab.click(earlier)
  expect radii(tab) == ["40", "49.47 of 77.77", "30.53 of 48", "32", "64", "64"]
  expect tab.value(role(:field, "Width")) == "9.50"
  tab.click("Undo")
  expect radii(tab) == card and tab.is_disabled("Undo") and tab.count(earlier) == 1
}

fn choose(tab: BrowserTab, place: Int) {
  tab.click(css("[aria-label=Earlier] li:nth-child({place + 1}) button"))
}

fn saved_shape(tab: BrowserTab) -> Design {
  text = tab.stored(:local, "design") else return presets.all[0].design
  json.try_decode<Design>(text) else panic("the saved shape can't be read")
}

// What Earlier should have, given every shape that was ever replaced by another, oldest first.
fn owed(replaced: [Design]) -> List<Design> {
  var shapes = List<Design>()
  for _, shape in reverse replaced {
    is_starter = presets.all.any(preset => preset.design == shape)
    if shapes.size < 8 and not is_starter and not shapes.has(shape) { shapes.push(shape) }
  }

  shapes
}

test "whatever is done in two tabs, the last eight shapes that were replaced come back" (
  seed: u32,
) {
  set_time_limit(120s)
  tabs = [open_tab("/"), open_tab("/")]
  var rng = random.new(seed), replaced = List<Design>()
  for round in 0..16 {
    tab = tabs[rng.below(2)]
    match rng.below(8) {
      0 => tab.reload()
      1 => if tab.is_enabled("Undo") { tab.click("Undo") }
      2 => for key in ["ctrl+z", "ctrl+shift+z"] { tab.press_in("Help", key) }
      3 => {}
      4 => enter(tab, "X position", "{round}.01")
      5 => enter(tab, "Radius", "9999.{round}")
      else => enter(tab, "Width", "{round}.25")
    }

    (outgoing, count) = (saved_shape(tab), owed(replaced).size)
    match rng.below(4) {
      0 => use_polygon(tab, "0,0 90,0 0,{50 + rng.below(2)}")
      1 | 2 if count > 0 => choose(tab, rng.below(count))
      else => tab.click(presets.all[rng.below(presets.all.size)].name)
    }

    if saved_shape(tab) != outgoing { replaced.push(outgoing) }
    expect tab.count(earlier) == owed(replaced).size
  }

  // From a starter, each can be chosen and undone without changing the list.
  tab = tabs[rng.below(2)]
  replaced.push(saved_shape(tab))
  tab.click("Star")
  tab.reload()
  for place, shape in owed(replaced) {
    choose(tab, place)
    expect saved_shape(tab) == shape
    tab.click("Undo")
  }
}
