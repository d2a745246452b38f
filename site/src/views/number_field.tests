import test_tabs { BrowserTab, css, open_blank_tab, open_tab, role }
import ../driver {
  drag, enter, first_radii, is_inside_across, open_touch_screen, radii, stage, swipe, use_polygon,
}

with test_tabs

// The label of each field that takes a range of numbers, and the least that it takes.
const ranged_fields: List<(Text, Int)> = [
  ("Radius", 0), ("X position", -10000), ("Y position", -10000), ("Width", 0),
]

const labels = ranged_fields.map(it => it.0)
const size_labels: List<Text> = ["Shape width", "Shape height"]

fn explanation(label: Str, least: Int) -> Text {
  "{label}: Enter a number from {least} to 10000, with at most two decimals."
}

fn dismiss(tab: BrowserTab) {
  for button in ["Next corner", "Previous corner"] { tab.click(button) }
}

fn check_unchanged(tab: BrowserTab) {
  shown = labels.map(label => tab.value(role(:field, label)))
  expect shown == ["72.00", "220.00", "0.00", "12.00"] and tab.is_disabled("Undo")
}

// The fields that have an explanation, which a screen reader hears by name.
fn explained(tab: BrowserTab) -> List<Text> {
  tab.texts(role(:alert)).map(text => Text(text.cut(':').0))
}

// Checks that the text is just under the field, and over nothing else.
fn check_placed(tab: BrowserTab, label: Str, text: Str) {
  alert = css("[role=alert]", showing: text)
  (box, field) = (tab.bounding_box(alert), tab.bounding_box(role(:field, label)))
  expect 0.0 <= box.y - (field.y + field.height) <= 16.0
  expect is_inside_across(field, box)
  for other in tab.bounding_boxes(css("input, #stage, button, dl, .verdict")) {
    expect not box.overlaps(other)
  }
}

test "a refused number is explained, and changes nothing" {
  tab = open_tab("/")
  for text in ["1.234", "-3", "abc"] {
    for label in ["Radius", "Width"] {
      enter(tab, label, text)
      expect tab.texts(role(:alert)) == [explanation(label, 0)]
      dismiss(tab)
    }
  }

  enter(tab, "X position", "10001")
  expect tab.screen().contains(explanation("X position", -10000))
  tab.press("tab")
  check_unchanged(tab)
}

test "every field says what it takes, whatever is wrong, and takes what it says" {
  set_time_limit(120s)
  (label, least) = ranged_fields[each(0..ranged_fields.size)]
  tab = open_tab("/")

  // What the two sizes take is tried in size_panel.tests.
  expect tab.count(css("input:not([type=range])")) == labels.size + size_labels.size
  for text in ["{F64(least) - 0.01}", "10000.01", "0.001", "5px", "9".repeat(20)] {
    for key in ["enter", "tab"] {
      tab.type(role(:field, label), text)
      tab.press(key)
      expect tab.texts(role(:alert)) == [explanation(label, least)]
      expect not tab.screen().contains("isn't valid")
      dismiss(tab)
    }
  }

  check_unchanged(tab)
  enter(tab, label, "wrong")
  for text in ["10000", "{least}", "9999.99"] {
    enter(tab, label, text)
    expect tab.count(css("[role=alert]", showing: "Enter a number")) == 0
      and not tab.is_disabled("Undo")
  }
}

test "a field takes a decimal comma, and says what it takes if there are three decimals" {
  tab = open_blank_tab()
  tab.set_language("de")
  tab.visit("/")
  enter(tab, "Radius", "1,25")
  expect radii(tab)[1] == "1.25"
  enter(tab, "Radius", "1,234")
  expect tab.screen().contains(explanation("Radius", 0)) and radii(tab)[1] == "1.25"
}

test "a radius that can't be kept exactly is refused" {
  tab = open_tab("/")
  for text in ["-5", "wide", "", "10001", "1.2345"] {
    enter(tab, "Radius", text)
    expect radii(tab) == first_radii
  }
}

test "a corner can't be typed onto its neighbor" {
  tab = open_tab("/")
  enter(tab, "X position", "0")
  expect tab.is_visible("Two neighboring corners can't be on the same spot.")
  expect tab.value("X position") == "220.00"
}

test "a refused radius is explained under its row, until the field takes a number" {
  (width, height) = each((1280, 800), (390, 800))
  text = "Enter a number from 0 to 10000, with at most two decimals."
  tab = open_tab("/")
  tab.resize(width, height)
  before = radii(tab)
  enter(tab, "Radius", "-1")
  check_placed(tab, "Radius", text)
  expect radii(tab) == before and tab.is_disabled("Undo")
  enter(tab, "Radius", "20")
  expect not tab.screen().contains(text) and tab.count(role(:alert)) == 0
}

test "each field's refusal is under its row at any size, and goes when that field takes a number" {
  set_time_limit(120s)
  (width, height, key) = each((1280, 800, "enter"), (900, 380, "enter"), (360, 740, "tab"))
  tab = open_tab("/")
  tab.resize(width, height)
  for label in labels {
    tab.type(role(:field, label), "99999")
    tab.press(key)
    check_placed(tab, label, "Enter a number")
    alert = tab.bounding_box(role(:alert))
    expect alert.y + alert.height <= F64(height) + 1.0
    enter(tab, label, "20")
    expect explained(tab).is_empty()
  }

  for label in labels { enter(tab, label, "1.234") }
  alerts = tab.bounding_boxes(role(:alert))
  expect alerts.all(alert => alerts.count(other => other.overlaps(alert)) == 1)
  expect not tab.overflows_horizontally(css("html"))
  for done, label in labels {
    expect explained(tab) == labels[done..]
    enter(tab, label, "20")
  }

  expect explained(tab).is_empty()
}

test "a position that's refused for being a neighbor's is explained under its row" {
  (label, taken) = each(("X position", "0"), ("Y position", "80"))
  tab = open_tab("/")
  enter(tab, label, "wrong")
  enter(tab, label, taken)
  check_placed(tab, label, "Two neighboring corners can't be on the same spot.")
  expect explained(tab) == [label] and tab.count(css(".toast")) == 0
  enter(tab, label, "wrong")
  check_placed(tab, label, "Enter a number")
  expect explained(tab) == [label]
  enter(tab, label, taken)
  if each(true, false) { enter(tab, label, "20") } else { tab.click("Next corner") }
  expect explained(tab).is_empty()
}

test "a refused size is explained under its row, whether it's no number or doesn't suit the shape" {
  set_time_limit(120s)
  (width, height) = each((1280, 800), (900, 380), (360, 740))
  tab = open_tab("/")
  tab.resize(width, height)
  for label in size_labels {
    for (typed, text) in [("50", "opposite way"), ("1.234", "above 0"), ("99999", "the limit")] {
      enter(tab, label, typed)
      check_placed(tab, label, text)
      alert = tab.bounding_box(role(:alert))
      expect alert.y + alert.height <= F64(height) + 1.0 and explained(tab) == [label]
    }

    enter(tab, label, "300")
    expect explained(tab).is_empty()
  }
}

test "the shape's reason for a refusal goes once the corner or the box that it was about has moved" {
  tab = open_tab("/")
  enter(tab, "X position", "0")
  enter(tab, "Shape width", "200")
  enter(tab, "Width", "5")
  expect explained(tab) == ["X position", "Shape width"]
  tab.press_in(stage, "right")
  expect explained(tab) == ["Shape width"]
  tab.press_in(stage, "up")
  expect explained(tab).is_empty()
}

type Choice = button | key | press | link | add | remove | undo | starter | polygon | earlier

fn choose_another(tab: BrowserTab, choice: Choice) {
  match choice {
    :button => tab.press_in("Next corner", "enter")
    :key => tab.press_in(stage, "p")
    :press => drag(tab, (0, 0), (0, 0))
    :link => tab.press_in("Corner C", "enter")
    :add => tab.press_in("Add a corner", "enter")
    :remove => tab.press_in("Remove this corner", "enter")
    :undo => tab.click("Undo")
    :starter => tab.click("Star")
    :polygon => use_polygon(tab, "0,0 90,0 0,60")
    :earlier => tab.click(css(".earlier button"))
  }
}

test "every explanation goes when another corner or shape is chosen, in any way" {
  set_time_limit(120s)
  choice = Choice.all[each(0..Choice.all.size)]
  tab = open_tab("/")

  // The shape that's now earlier has the same corner selected, and the same numbers in each field.
  drag(tab, (480, 340), (460, 320))
  tab.click("Tab")
  for label in labels { enter(tab, label, "wrong") }
  enter(tab, "Shape width", "wrong")
  enter(tab, "Shape height", "1")
  drag(tab, (220, 0), (220, 0))
  tab.click("Zoom out")
  expect explained(tab) == labels + size_labels

  // This one is only refused as the choice is made.
  tab.type(role(:field, "Radius"), "-1")
  choose_another(tab, choice)
  expect explained(tab).is_empty() and tab.count(role(:status)) == 0
}

// Returns what's saved after a grip is dragged, and then goes back to the first screen.
fn saved_after_drag(tab: BrowserTab, from: (F64, F64), is_finger: Bool) -> Text? {
  to = (from.0 + 20.0, from.1 - 20.0)
  if is_finger { swipe(tab, from, to) } else { drag(tab, from, to) }
  saved = tab.stored(:local, "design")
  while not tab.is_disabled("Undo") { tab.click("Undo") }
  tab.click("Corner B")
  saved
}

test "a drag of any grip enters what's been typed in any field, just as Enter would" {
  set_time_limit(120s)
  label = labels[each(0..labels.size)]
  tab = open_touch_screen(1280, 800)

  // These are a vertex, a radius handle, a midpoint and an edge.
  for grip in [(480.0, 340.0), (64.0, 276.0), (240.0, 340.0), (150.0, 340.0)] {
    enter(tab, label, "20")
    entered = saved_after_drag(tab, grip, false)
    for is_finger in [false, true] {
      tab.type(role(:field, label), "20")
      expect saved_after_drag(tab, grip, is_finger) == entered
    }
  }
}
