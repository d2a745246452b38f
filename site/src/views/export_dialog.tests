import test_tabs { BrowserTab, css, open_blank_tab, open_tab, role }
import ../driver {
  downloaded_insets, enter, is_inside_across, open_polygon, path, placement, select, selected_label,
  stage,
}
import ../rules/formats { Format }
import ../rules/piece { bounds_of }
import ../rules/readers { Stroke, read_back }

with test_tabs

test "the download has the two outlines that are on the stage" {
  tab = open_tab("/")
  (outer, inner) = (path(tab, "outer"), path(tab, "inner"))
  tab.click("Export")
  expect tab.texts(css("dialog dd")) == ["480 × 340 px", "5 lines and 6 arcs", "5 lines and 6 arcs"]
  tab.click("Download SVG")
  [file] = tab.downloads() else panic("there should be one download")
  expect file.name == "shape.svg" and file.text().contains(outer) and file.text().contains(inner)
  tab.click("Copy code")
  expect tab.copied() == file.text()
}

test "a flagged inset is in no download, and the dialog says why" {
  tab = open_tab("/")
  tab.click("Hourglass")
  enter(tab, "Width", "30")
  tab.click("Export")
  expect tab.texts(css("dialog dd"))[2] == "Left out. The border would cross itself."
  tab.click("Close")
  expect downloaded_insets(tab) == [false, false, false]
  expect tab.downloads().map(file => file.name) == ["shape.svg", "shape.css", "shape.dxf"]

  tab.click("Narrow to fit")
  tab.click("Export")
  tab.click("Download DXF")
  expect tab.downloads()[3].text().contains("INSET")
}

test "an inset whose tight corners have become points counts fewer arcs" {
  tab = open_tab("/")
  enter(tab, "Width", "45")
  tab.press_in(stage, "e")
  expect tab.texts(css("dialog dd"))[1..] == ["5 lines and 6 arcs", "5 lines and 4 arcs"]
}

const facts = css("dialog dd")

// What's shown, copied and downloaded, which all have to be the same.
fn file_of(tab: BrowserTab, format: Str) -> Text {
  for button in [format, "Copy code", "Download {format}"] { tab.click(button) }
  text = tab.downloads().last()?.text() else panic("there's no download")
  (shown, whole) = (tab.texts(css("dialog pre"))[0], text.words().list().join(" "))
  expect tab.copied() == text

  // A DXF is so long that only the lines in sight are drawn, as far as its first vertex.
  expect shown == whole or (format == "DXF" and shown.contains(" 42") and whole.starts_with(shown))
  text
}

test "fewer decimals shorten a card's files, leave its shape alone, and can be put back" {
  set_time_limit(120s)
  tab = open_tab("/")
  tab.click("Card")
  enter(tab, "Shape width", "240")
  (saved, drawn) = (tab.stored(:local, "design"), path(tab, "outer"))
  tab.click("Export")
  expect tab.value("Decimals") == "3" and tab.texts(css("dialog option")) == ["0", "1", "2", "3"]
  first = ["SVG", "CSS", "DXF"].map(format => file_of(tab, format))
  expect first[0].contains(`"M0 25.882 A25.882 25.882 0 0 1 25.882 0 `)
  tab.type("Decimals", "2")
  expect file_of(tab, "SVG").contains(`"M0 25.88 A25.88 25.88 0 0 1 25.88 0 `)
  tab.type("Decimals", "0")
  for format in ["SVG", "CSS"] {
    text = file_of(tab, format)
    expect text.contains(
      `"M0 26 A26 26 0 0 1 26 0 A14 14 0 0 1 40 14 A46 46 0 0 0 86 60 L154 60 `
        + `A46 46 0 0 0 200 14 A14 14 0 0 1 214 0 A26 26 0 0 1 240 26 L240 242 `
        + `A20 20 0 0 1 234 256 L166 324 A20 20 0 0 1 152 330 L44 330 A44 44 0 0 1 0 286 L0 26 Z"`
    )
    expect text.contains(`"M10 26 A16 16 0 0 1 26 10 A4 4 0 0 1 30 14 `)
  }

  tab.click("Close")
  select(tab, "A")
  expect tab.texts(selected_label) == ["25.88 of 44"]
  expect tab.stored(:local, "design") == saved and path(tab, "outer") == drawn
  tab.click("Export")
  tab.type("Decimals", "3")
  expect ["SVG", "CSS", "DXF"].map(format => file_of(tab, format)) == first
}

test "a star's size and corners are rounded from their exact values" {
  tab = open_tab("/")
  tab.click("Star")
  tab.click("Export")
  expect file_of(tab, "SVG").contains(" 252.15 ")
  tab.type("Decimals", "1")
  svg = file_of(tab, "SVG")
  expect tab.texts(facts)[0] == "349.1 × 334.3 px" and svg.contains(`viewBox="0 0 349.1 334.3"`)
  expect svg.contains(`"M154.9 12.2 A22 22 0 0 1 194.3 12.2 L229.6 83.4 A30 30 0 0 0 252.1 99.7 `)
  tab.type("Decimals", "0")
  expect file_of(tab, "CSS").contains("width: 349px;\n  height: 334px;")
}

test "the size and the counts are those of the file" {
  tab = open_polygon("0,0 100,0 100,40.3 0,40.3", "20", width: "5")
  tab.click("Export")
  tab.type("Decimals", "1")
  expect tab.texts(facts) == ["100 × 40.3 px", "4 lines and 4 arcs", "4 lines and 4 arcs"]
  tab.type("Decimals", "0")
  expect tab.texts(facts) == ["100 × 40 px", "2 lines and 4 arcs", "2 lines and 4 arcs"]
}

test "with fewer than three decimals, the counts can differ between formats" {
  tab = open_polygon("0,0 1000,-10 1000,10", "3", width: "0")
  tab.click("Export")
  expect tab.texts(facts)[1] == "3 lines and 3 arcs"
  tab.type("Decimals", "2")
  expect tab.texts(facts)[1] == "3 lines and 4 arcs"
  tab.click("DXF")
  expect tab.texts(facts)[1] == "3 lines and 3 arcs"
}

test "an inset that the decimals would close up is left out, and the dialog says why" {
  tab = open_polygon("0,0 100,0 60.2,50 100,100 0,100 39.8,50", "0", width: "10")
  tab.click("Export")
  tab.type("Decimals", "0")
  expect tab.texts(facts)[2]
    == "Left out. With 0 decimals, the border would cross itself or close up."
  expect not file_of(tab, "SVG").contains("inset")
  expect tab.count(css("dialog .inner")) == 0 and tab.count(css("#stage .inner")) == 1
  tab.type("Decimals", "1")
  expect file_of(tab, "SVG").contains("inset") and tab.count(css("dialog .inner")) == 1
}

fn tip_of(strokes: [Stroke]) -> F64 { bounds_of(strokes.filter_map(it => it.piece())).high.x }

test "a sharp tip is where it belongs with no decimals, and the counts include its parts" {
  chosen = each(Format.svg, Format.css)
  tab = open_polygon("0,0 300,55 0,110", "30", width: "4")
  tab.click("Export")
  tab.type("Decimals", "0")
  picture = read_back(chosen, file_of(tab, chosen.label))
  expect tip_of(picture.outer).is_near(163.64, 1.5)
  expect tip_of(picture.inner else panic("there's no inset")).is_near(159.64, 1.5)
  expect tab.texts(facts) == ["164 × 98 px", "3 lines and 4 arcs", "3 lines and 4 arcs"]
}

test "a thin border doesn't come out through a sharp tip" {
  tab = open_polygon("0,0 240,35 0,70", "15", width: "1")
  tab.click("Export")
  tab.type("Decimals", "0")
  picture = read_back(:svg, file_of(tab, "SVG"))
  expect tip_of(picture.outer).is_near(151.06, 1.5)
  expect tip_of(picture.inner else panic("there's no inset")) <= tip_of(picture.outer)
}

test "an inset that would stick out of the file's outline is left out, and the dialog says why" {
  tab = open_polygon("0,0 100,0 100,60 0,60", "10.6", width: "0.4")
  tab.click("Export")
  tab.type("Decimals", "0")
  svg = file_of(tab, "SVG")
  expect svg.contains(`d="M0 11 A11 11 0 0 1 11 0 L89 0 `) and not svg.contains("inset")
  expect tab.texts(facts)[2]
    == "Left out. With 0 decimals, the inset would stick out of the outline."
  expect tab.count(css("dialog .inner")) == 0 and tab.count(css(".flag")) == 0
  tab.type("Decimals", "1")
  expect file_of(tab, "SVG").contains(`d="M0.4 10.6 A10.2 10.2 0 0 1 10.6 0.4 `)
}

// The `d` of each path in the SVG.
fn svg_paths(tab: BrowserTab) -> List<Text> {
  file_of(tab, "SVG").split_text(` d="`).list()[1..].map(rest => Text(rest.cut('"').0))
}

test "an outline that crosses itself is exported with a warning, and with no inset" {
  tab = open_polygon("0,0 100,100 100,0 0,100", "0", width: "5")
  tab.click("Export")
  expect tab.texts(facts)[1..]
    == ["4 lines and 0 arcs, crossing itself", "Left out. The outline crosses itself."]
  expect svg_paths(tab) == ["M0 0 L100 100 L100 0 L0 100 L0 0 Z"]
  bordered = file_of(tab, "SVG")
  tab.click("Close")
  enter(tab, "Width", "0")
  tab.click("Export")
  expect file_of(tab, "SVG") == bordered
  expect tab.texts(facts)[2] == "None, since the border's width is 0"
}

test "an inset that's 0.04 px tall is left out with one decimal, and kept with two" {
  tab = open_polygon("0,0 100,0 100,20.04 0,20.04", "0", width: "10")
  expect tab.count(css(".flag")) == 0
  tab.click("Export")
  tab.type("Decimals", "1")
  expect tab.texts(facts)[0] == "100 × 20 px" and svg_paths(tab).size == 1
  expect tab.texts(facts)[2]
    == "Left out. With 1 decimal, the border would cross itself or close up."
  tab.type("Decimals", "2")
  expect tab.texts(facts)[0] == "100 × 20.04 px"
  expect svg_paths(tab)[1] == "M10 10 L90 10 L90 10.04 L10 10.04 L10 10 Z"
}

test "with three decimals in the file, the dialog's size has two" {
  tab = open_tab("/")
  for button in ["Star", "Export"] { tab.click(button) }
  expect tab.texts(facts)[0] == "349.14 × 334.28 px"
  expect file_of(tab, "SVG").contains(`width="349.143" height="334.278"`)
}

test "fewer decimals can close a narrow slot in the outline, with no warning" {
  tab = open_polygon("0,0 49.8,0 49.8,30 50.2,30 50.2,0 100,0 100,60 0,60", "0", width: "0")
  tab.click("Export")
  tab.type("Decimals", "0")
  expect tab.texts(facts)[1] == "7 lines and 0 arcs" and tab.count(css("dialog .danger")) == 0
  expect svg_paths(tab) == ["M0 0 L50 0 L50 30 L50 0 L100 0 L100 60 L0 60 L0 0 Z"]
}

test "the choice of decimals isn't part of the shape, and outlasts a reload" {
  tab = open_tab("/")
  tab.click("Export")
  whole = file_of(tab, "SVG")
  tab.type("Decimals", "0")
  expect file_of(tab, "SVG") == whole
  tab.click("Close")
  expect tab.is_disabled("Undo")
  for button in ["Star", "Undo"] { tab.click(button) }
  enter(tab, "Width", "5")
  for button in ["Card", "Earlier shape 1: 6 corners, width 5"] { tab.click(button) }
  tab.reload()
  tab.click("Export")
  expect tab.value("Decimals") == "0"
}

test "another tab's choice of decimals is followed, and costs this one no Undo" {
  (tab, other) = (open_tab("/"), open_tab("/"))
  for button in ["Star", "Export"] { tab.click(button) }
  other.click("Export")
  other.type("Decimals", "1")
  expect tab.value("Decimals") == "1" and tab.texts(facts)[0] == "349.1 × 334.3 px"
  tab.click("Close")
  expect tab.is_enabled("Undo")
}

test "a saved choice of decimals that can't be read is 3" {
  tab = open_blank_tab()
  tab.store(:local, "decimals", each("4", "-1", "1.5", "none"))
  tab.visit("/")
  tab.click("Export")
  expect tab.value("Decimals") == "3" and tab.texts(facts)[0] == "480 × 340 px"
}

test "on a phone Decimals fits the dialog, and the keys change it and nothing else" {
  tab = open_tab("/")
  tab.resize(each(390, 320), 800)
  tab.scroll_by(stage, 0, 50)
  view = placement(tab)
  tab.press_in(stage, "e")
  expect is_inside_across(tab.bounding_box("Decimals"), tab.bounding_box(role(:dialog)))
  expect not tab.overflows_horizontally(role(:dialog))
  tab.press("tab")
  expect tab.is_focused("Decimals")
  for (key, wanted) in [("up", "2"), ("0", "0"), ("down", "1")] {
    tab.press(key)
    expect tab.value("Decimals") == wanted and tab.stored(:local, "decimals") == wanted
  }

  expect placement(tab) == view
}
