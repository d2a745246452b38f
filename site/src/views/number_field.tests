import test_tabs { BrowserTab, css, open_tab, role }
import ../driver { drag, enter, is_inside_across, radii, stage, use_polygon }

with test_tabs

// Checks that the text is just under the field, and over nothing else.
fn check_placed(tab: BrowserTab, label: Str, text: Str) {
  alert = css("[role=alert]", showing: text)
  (box, field) = (tab.bounding_box(alert), tab.bounding_box(role(:field, label)))
  expect 0.0 <= box.y - (field.y + field.height) <= 16.0
  expect is_inside_across(field, box)
  for other in tab.bounding_boxes(css("input, #stage, button, dl, .verdict")) {
    expect not box.overlaps(other)
  }
}

test "a refused radius is explained under its row, until the field takes a number" {
  (width, height) = each((1280, 800), (390, 800))
  text = "Enter a number from 0 to 10000, with at most two decimals."
  tab = open_tab("/")
  tab.resize(width, height)
  before = radii(tab)
  enter(tab, "Radius", "-1")
  check_placed(tab, "Radius", text)
  expect radii(tab) == before and tab.is_disabled("Undo")
  enter(tab, "Radius", "20")
  expect not tab.screen().contains(text) and tab.count(role(:alert)) == 0
}

const labels: List<Text> = ["Radius", "X position", "Y position", "Width"]

// The fields that have an explanation, which a screen reader hears by name.
fn explained(tab: BrowserTab) -> List<Text> {
  tab.texts(role(:alert)).map(text => Text(text.cut(':').0))
}

test "each field's refusal is under its row at any size, and goes when that field takes a number" {
  set_time_limit(120s)
  (width, height, key) = each((1280, 800, "enter"), (900, 380, "enter"), (360, 740, "tab"))
  tab = open_tab("/")
  tab.resize(width, height)
  for label in labels {
    tab.type(role(:field, label), "99999")
    tab.press(key)
    check_placed(tab, label, "Enter a number")
    alert = tab.bounding_box(role(:alert))
    expect alert.y + alert.height <= F64(height) + 1.0
    enter(tab, label, "20")
    expect explained(tab).is_empty()
  }

  for label in labels { enter(tab, label, "1.234") }
  alerts = tab.bounding_boxes(role(:alert))
  expect alerts.all(alert => alerts.count(other => other.overlaps(alert)) == 1)
  expect not tab.overflows_horizontally(css("html"))
  for done, label in labels {
    expect explained(tab) == labels[done..]
    enter(tab, label, "20")
  }

  expect explained(tab).is_empty()
}

test "so is a position that's refused for being a neighbor's" {
  (label, taken) = each(("X position", "0"), ("Y position", "80"))
  tab = open_tab("/")
  enter(tab, label, "wrong")
  enter(tab, label, taken)
  check_placed(tab, label, "Two neighboring corners can't be on the same spot.")
  expect explained(tab) == [label] and tab.count(css(".toast")) == 0
  enter(tab, label, "wrong")
  check_placed(tab, label, "Enter a number")
  expect explained(tab) == [label]
  enter(tab, label, taken)
  if each(true, false) { enter(tab, label, "20") } else { tab.click("Next corner") }
  expect explained(tab).is_empty()
}

test "so is a size, whether it's no number or doesn't suit the shape" {
  set_time_limit(120s)
  (width, height) = each((1280, 800), (900, 380), (360, 740))
  tab = open_tab("/")
  tab.resize(width, height)
  for label in ["Shape width", "Shape height"] {
    for (typed, text) in [("50", "opposite way"), ("1.234", "above 0"), ("99999", "the limit")] {
      enter(tab, label, typed)
      check_placed(tab, label, text)
      alert = tab.bounding_box(role(:alert))
      expect alert.y + alert.height <= F64(height) + 1.0 and explained(tab) == [label]
    }

    enter(tab, label, "300")
    expect explained(tab).is_empty()
  }
}

type Choice = button | key | press | link | add | remove | undo | starter | polygon | earlier

fn choose_another(tab: BrowserTab, choice: Choice) {
  match choice {
    :button => tab.press_in("Next corner", "enter")
    :key => tab.press_in(stage, "p")
    :press => drag(tab, (0, 0), (0, 0))
    :link => tab.press_in("Corner C", "enter")
    :add => tab.press_in("Add a corner", "enter")
    :remove => tab.press_in("Remove this corner", "enter")
    :undo => tab.click("Undo")
    :starter => tab.click("Star")
    :polygon => use_polygon(tab, "0,0 90,0 0,60")
    :earlier => tab.click(css(".earlier button"))
  }
}

test "every explanation goes when another corner or shape is chosen, in any way" {
  set_time_limit(120s)
  choice = Choice.all[each(0..Choice.all.size)]
  tab = open_tab("/")

  // The shape that's now earlier has the same corner selected, and the same numbers in each field.
  drag(tab, (480, 340), (460, 320))
  tab.click("Tab")
  for label in labels { enter(tab, label, "wrong") }
  enter(tab, "Shape width", "wrong")
  enter(tab, "Shape height", "1")
  drag(tab, (220, 0), (220, 0))
  tab.click("Zoom out")
  expect explained(tab) == labels + ["Shape width", "Shape height"]

  // This one is only refused as the choice is made.
  tab.type(role(:field, "Radius"), "-1")
  choose_another(tab, choice)
  expect explained(tab).is_empty() and tab.count(role(:status)) == 0
}
