// Page tests for the list of the lines on the map.
import test_tabs { css, open_tab }

import ./steps { draw, drawn, plan }

with test_tabs

test "drawn links are listed, counted, shown on the mountain and erased" {
  tab = open_tab("/")
  draw(tab, 11, 4)
  draw(tab, 3, 8)
  draw(tab, 6, 1)
  expect drawn(tab) == ["3 ↗ 8", "6 ↘ 1", "11 ↘ 4"]
  expect tab.is_visible("Ropes 1 of 1 · Slides 2 of 1")
  expect tab.attribute(css(".span.rope"), "aria-label") == "rope from 3 to 8"
  expect tab.count(css(".span.slide")) == 2 and plan(tab).is_empty()
  tab.click("Erase the slide from 6 to 1")
  expect drawn(tab) == ["3 ↗ 8", "11 ↘ 4"]
}
