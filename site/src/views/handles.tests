import test_tabs { BoundingBox, BrowserTab, css, open_tab }
import ../driver { enter, radii, radius_labels, selected_label, stage, use_polygon }

with test_tabs

fn is_inside(box: BoundingBox, frame: BoundingBox) -> Bool {
  frame.x <= box.x
    and box.x + box.width <= frame.x + frame.width
    and frame.y <= box.y
    and box.y + box.height <= frame.y + frame.height
}

fn check_whole_and_apart(tab: BrowserTab) {
  (labels, frame) = (tab.bounding_boxes(radius_labels), tab.bounding_box(stage))
  for label in labels {
    expect is_inside(label, frame)
    expect labels.count(other => other.overlaps(label)) == 1
  }
}

test "all of the badge's radii are whole" {
  tab = open_tab("/")
  tab.resize(1280, 800)
  tab.click("Badge")
  expect radii(tab) == ["40", "90", "28", "150", "36", "150", "28", "90"]
  check_whole_and_apart(tab)
}

test "the coupon's radii are apart, and on a phone each shows when it's selected" {
  set_time_limit(120s)
  (full, part) = ("30", "17.72 of 30")
  wanted: List<Text> = [full, full, part, part, part, full, full, part, part, part]
  tab = open_tab("/")
  tab.resize(1360, 850)
  use_polygon(tab, "0,0 320,0 320,60 290,80 320,100 320,160 0,160 0,100 30,80 0,60")
  enter(tab, "Radius", "30")
  tab.click("Same radius for all")
  for (width, height) in [(1360, 850), (390, 800)] {
    tab.resize(width, height)
    for text in wanted {
      expect width == 390 or radii(tab) == wanted
      expect tab.texts(selected_label) == [text]
      check_whole_and_apart(tab)
      tab.click("Next corner")
    }
  }
}
