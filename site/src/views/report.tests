import test_tabs { BrowserTab, css, open_tab }
import ../driver { enter, open_polygon, radii, select, selected_label, use_polygon }

with test_tabs

test "a short edge is explained in words and in bars, until there's room" {
  tab = open_tab("/")
  expect tab.texts(css(".short-edge p")) == [
    "Edge B–C is 80 px long, but its corners need 120.",
    "Corner B shrinks to 48, or 66.7% of 72.",
    "Corner C shrinks to 32, or 66.7% of 48.",
  ]
  whole = tab.bounding_box(css(".bar.wanted")).width
  lengths = tab.bounding_boxes(css(".bar span")).map(box => (120.0 * box.width / whole).round())
  expect lengths == [72.0, 48.0, 48.0, 32.0]

  tab.click("Corner C")
  enter(tab, "Radius", "8")
  expect tab.is_visible("Short edges (0)") and tab.count(css(".short-edge")) == 0
}

test "the table lists every corner, and selects the right one after a sort" {
  tab = open_tab("/")
  tab.click("All corners (6)")
  expect tab.texts(css("tbody tr:has(button)"))
    == ["A 40 40", "B 72 48 B–C", "C 48 32 B–C", "D 32 32", "E 64 64", "F 64 64"]
  expect tab.bounding_box(css("table")).width <= tab.bounding_box(css(".panel")).width
  tab.click("Asked")
  tab.click("Select corner D")
  expect tab.value("X position") == "480.00" and tab.value("Y position") == "80.00"
}

test "an edge that's short by a hair is explained with enough decimals to see it" {
  tab = open_tab("/")
  use_polygon(tab, "100,0 0,100 0,0")
  enter(tab, "Radius", "37.28")

  // A takes 37.28 * tan 67.5° = 90.0019 of the edge, and C takes 10.
  expect tab.texts(css(".short-edge p")) == [
    "Edge C–A is 100 px long, but its corners need 100.002.",
    "Corner C shrinks to 9.9998, or 99.998% of 10.",
    "Corner A shrinks to 37.279, or 99.998% of 37.28.",
  ]
  expect tab.texts(css(".verdict")) == ["Edge C–A only leaves room for 37.279 px."]
  expect radii(tab) == ["37.279 of 37.28", "10", "9.9998 of 10"]
  tab.click("All corners (3)")
  expect tab.texts(css("tbody tr:has(button)"))
    == ["A 37.28 37.279 C–A", "B 10 10", "C 10 9.9998 C–A"]
}

fn give_radius(tab: BrowserTab, name: Str, radius: Str) {
  select(tab, name)
  enter(tab, "Radius", radius)
}

// The edges that are amber and explained, which have to be the same ones.
fn check_short_edges(tab: BrowserTab, names: [Str]) {
  expect tab.is_visible("Short edges ({names.size})")
  expect tab.texts(css(".short-edge .summary")).map(it => Text(it.words().list()[1]))
    == names.map(it => Text(it))
  expect tab.count(css("#stage .edge.crowded")) == names.size
  for name in names {
    expect tab.count(css("#stage .crowded:nth-child({name[0] - 'A' + 1} of .edge)")) == 1
  }
}

test "a radius that just fits what its squeezed rival leaves isn't squeezed" {
  tab = open_polygon("0,0 20,0 20,40 400,40 400,300 0,300", "0")
  give_radius(tab, "B", "60")
  give_radius(tab, "C", "20")
  expect radii(tab).has("20 of 60") and tab.texts(selected_label) == ["20"]
  expect tab.texts(css(".verdict")) == ["It has room for its whole radius."]
  check_short_edges(tab, ["A–B"])
  enter(tab, "Radius", "20.01")
  expect tab.texts(selected_label) == ["20 of 20.01"]
  check_short_edges(tab, ["A–B", "B–C"])
}

const square = "0,0 100,0 100,100 0,100"

test "edges that are equally short are all amber, and each explains both of its corners" {
  tab = open_polygon(square, "100")
  check_short_edges(tab, ["A–B", "B–C", "C–D", "D–A"])
  expect radii(tab) == List.filled(4, Text("50 of 100"))
  expect tab.texts(css(".short-edge p"))[9..] == [
    "Edge D–A is 100 px long, but its corners need 200.",
    "Corner D shrinks to 50, or 50% of 100.",
    "Corner A shrinks to 50, or 50% of 100.",
  ]
  check_short_edges(open_polygon("50,0 100,50 50,100 0,50", "100"), ["A–B", "B–C", "C–D", "D–A"])
}

test "one corner can be held back by both of its edges" {
  tab = open_polygon(square, "0")
  give_radius(tab, "A", "150")
  expect tab.texts(selected_label) == ["100 of 150"]
  check_short_edges(tab, ["A–B", "D–A"])
}

test "an edge isn't amber just for being full, or just for being too short" {
  check_short_edges(open_polygon(square, "50"), [])
  check_short_edges(open_polygon("0,0 100,0 100,40 0,40", "100"), ["B–C", "D–A"])
}
