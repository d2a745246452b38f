import test_tabs { css, open_tab }

with test_tabs

test "the first screen draws a tab with its border" {
  tab = open_tab("/")
  expect tab.attribute(css("#stage .outer"), "d")
    == "M0 40 A40 40 0 0 1 40 0 L172 0 A48 48 0 0 1 220 48 A32 32 0 0 0 252 80 L448 80 "
      + "A32 32 0 0 1 480 112 L480 276 A64 64 0 0 1 416 340 L64 340 A64 64 0 0 1 0 276 L0 40 Z"
  expect tab.attribute(css("#stage .inner"), "d")
    == "M12 40 A28 28 0 0 1 40 12 L172 12 A36 36 0 0 1 208 48 A44 44 0 0 0 252 92 L448 92 "
      + "A20 20 0 0 1 468 112 L468 276 A52 52 0 0 1 416 328 L64 328 A52 52 0 0 1 12 276 L12 40 Z"
}
