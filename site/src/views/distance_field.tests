import test_tabs { BrowserTab, css, open_tab, role }
import ../driver { enter, open_touch_screen, radii, refusal, saved_shape, select, use_polygon }
import ../rules/design { Pixels }

with test_tabs

// How far along its slider a number is. The thumb is 16 px wide.
fn place_of(tab: BrowserTab, slider: Str, number: Int) -> F64 {
  most = tab.attribute(slider, "max")?.to_float() else panic("the slider has no end")
  8.0 + (tab.bounding_box(slider).width - 16.0) * F64(number) / most
}

// Slides with a finger, and doesn't let go. It stays still if the two numbers are the same.
fn slide(tab: BrowserTab, label: Str, from: Int, to: Int) {
  slider = "{label} slider"
  tab.finger_down(slider, place_of(tab, slider, from), 12)
  if from != to { tab.finger_move(slider, place_of(tab, slider, to), 12) }
}

fn shown(tab: BrowserTab, label: Str) -> Text { tab.value(role(:field, label)) }

fn exported(tab: BrowserTab) -> Text {
  tab.tap("Export")
  text = tab.texts(css("dialog pre"))[0]
  tab.tap("Close")
  text
}

test "a width that a finger slides to isn't overwritten by one that was typed before it" {
  tab = open_touch_screen(390, 800)
  tab.type(role(:field, "Width"), "4")
  slide(tab, "Width", 12, 40)
  expect shown(tab, "Width") == "40.00"
  tab.finger_up()
  file = exported(tab)
  tab.reload()
  expect shown(tab, "Width") == "40.00"
  for text in ["12", "40"] { enter(tab, "Width", text) }
  expect exported(tab) == file
}

test "a width that's typed after the slide is the one that's exported" {
  tab = open_touch_screen(390, 800)
  slide(tab, "Width", 12, 40)
  tab.finger_up()
  tab.type(role(:field, "Width"), "4")
  expect exported(tab).contains(`d="M4 40 A36 36 `)
}

test "a radius that a finger taps isn't overwritten by one that was typed before it" {
  tab = open_touch_screen(390, 800)
  tab.type(role(:field, "Radius"), "20")
  slide(tab, "Radius", 146, 146)
  tab.finger_up()
  expect shown(tab, "Radius") == "146.00"
  if each(true, false) {
    tab.tap("Next corner")
    expect radii(tab)[1..3] == ["60.21 of 146", "19.79 of 48"]
  } else {
    tab.tap("Same radius for all")
    for name in ["A", "B", "C", "D", "E", "F"] {
      select(tab, name)
      expect shown(tab, "Radius") == "146.00"
    }
  }
}

test "a touch on the slider that's canceled, as by a scroll, keeps the number that was typed" {
  tab = open_touch_screen(390, 800)
  tab.type(role(:field, "Width"), "4")
  slide(tab, "Width", 40, 40)
  tab.cancel_touch()
  expect exported(tab).contains(`d="M4 40 A36 36 `) and shown(tab, "Width") == "4.00"
}

test "a slide replaces what can't be a number, and leaves nothing to explain" {
  tab = open_touch_screen(390, 800)
  give(tab, "Width", -4, each(Way.typed, Way.entered))
  give(tab, "Width", 40, :slid)
  expect exported(tab).contains(`d="M40 40 `) and shown(tab, "Width") == "40.00"
  expect refusal(tab) == ""
}

// A screen reader sends these with no pointer, and needn't move the focus. A test can only have it
// choose the number that the slider already has.
test "a screen reader's move of the slider replaces what's been typed" {
  tab = open_touch_screen(390, 800)
  give(tab, "Width", each(4, -4), :typed)
  for event in ["input", "change"] { tab.fire_event("Width slider", event) }
  expect exported(tab).contains(`d="M12 40 `) and shown(tab, "Width") == "12.00"
  expect refusal(tab) == ""
}

fn slider_ends(tab: BrowserTab) -> List<F64> {
  ["Radius slider", "Width slider"].filter_map(slider => tab.attribute(slider, "max")?.to_float())
}

test "the sliders' ends and steps follow the shape's size" {
  tab = open_tab("/")
  expect slider_ends(tab) == [240, 120]
  use_polygon(tab, "0,0 24,0 24,10 0,10")
  expect radii(tab) == ["1", "1", "1", "1"] and shown(tab, "Width") == "0.30"
  expect slider_ends(tab) == [12, 6]
  for slider in ["Radius slider", "Width slider"] { tab.press_in(slider, "right") }
  expect radii(tab) == ["1.1", "1", "1", "1"] and shown(tab, "Width") == "0.40"
}

type Way = typed | entered | slid | tapped | dragged

fn give(tab: BrowserTab, label: Str, number: Int, way: Way) {
  slider = "{label} slider"
  match way {
    :typed => tab.type(role(:field, label), "{number}")
    :entered => enter(tab, label, "{number}")
    :slid | :tapped => {
      slide(tab, label, if way == :slid { 90 } else { number }, number)
      expect shown(tab, label).to_float() == F64(number)
      tab.finger_up()
    }
    :dragged => {
      tab.hover(slider)
      tab.point_at(slider, place_of(tab, slider, 90), 12)
      tab.pointer_down()
      tab.point_at(slider, place_of(tab, slider, number), 12)
      tab.pointer_up()
    }
  }
}

// The second number is either a new one, or the one that was there before the first.
test "of any two ways to give a number, the later is shown, saved and exported" {
  set_time_limit(120s)
  (label, was, first) = (["Radius", "Width"][each(0, 1)], 30, Way.all[each(0..Way.all.size)])
  tab = open_touch_screen(390, 800)
  for last in [was, 20] {
    enter(tab, label, "{last}")
    file = exported(tab)
    for second in Way.all {
      enter(tab, label, "{was}")
      give(tab, label, 8, first)
      give(tab, label, last, second)
      expect exported(tab) == file and shown(tab, label).to_float() == F64(last)
      design = saved_shape(tab)
      expect Pixels(last)
        == if label == "Width" { design.border } else { design.vertices[1].radius }
    }
  }
}
