import test_tabs { css, open_tab }
import ../driver { enter, path, stage }

with test_tabs

test "the download has the two outlines that are on the stage" {
  tab = open_tab("/")
  (outer, inner) = (path(tab, "outer"), path(tab, "inner"))
  tab.click("Export")
  expect tab.texts(css("dialog dd")) == ["480 × 340 px", "5 lines and 6 arcs", "5 lines and 6 arcs"]
  tab.click("Download SVG")
  [file] = tab.downloads() else panic("there should be one download")
  expect file.name == "shape.svg" and file.text().contains(outer) and file.text().contains(inner)
  tab.click("Copy code")
  expect tab.copied() == file.text()
}

test "a flagged inset is in no download, and the dialog says why" {
  tab = open_tab("/")
  tab.click("Hourglass")
  enter(tab, "Width", "30")
  tab.click("Export")
  expect tab.texts(css("dialog dd"))[2] == "Left out. The border would cross itself."
  for label in ["SVG", "CSS", "DXF"] {
    tab.click(label)
    tab.click("Download {label}")
  }

  expect tab.downloads().map(file => file.name) == ["shape.svg", "shape.css", "shape.dxf"]
  expect not tab.downloads().any(file => file.text().lower_ascii().contains("inset"))

  tab.click("Close")
  tab.click("Narrow to fit")
  tab.click("Export")
  tab.click("Download DXF")
  expect tab.downloads()[3].text().contains("INSET")
}

test "an inset whose tight corners have become points counts fewer arcs" {
  tab = open_tab("/")
  enter(tab, "Width", "45")
  tab.press_in(stage, "e")
  expect tab.texts(css("dialog dd"))[1..] == ["5 lines and 6 arcs", "5 lines and 4 arcs"]
}
