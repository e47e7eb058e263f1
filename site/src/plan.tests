// Page tests for writing the list of marches.
import test_tabs { css, open_tab }

import ./steps { camps, draw, plan, write }

with test_tabs

test "marches are written with the buttons or the camps, and drawn on the mountain" {
  tab = open_tab("/")
  expect camps(tab, ".in-reach") == ["1", "2", "3", "4"]
  tab.click("March 2")
  tab.click("Camp 5")
  tab.press_in("Camp 9", "enter")
  expect plan(tab) == ["2", "3", "4"]
  expect tab.is_visible("By your map, day 3 ends at camp 9.")
  expect camps(tab, ".on-route") == ["2", "5", "9"]
  expect tab.texts(css(".day")) == ["day 1", "day 2", "day 3"]
  expect camps(tab, ".in-reach") == ["10", "11", "12", "13"]

  tab.click("Take one off")
  expect plan(tab) == ["2", "3"]
  tab.click("Clear")
  expect plan(tab).is_empty() and camps(tab, ".on-route").is_empty()
}

test "a camp that's out of reach adds no march, and the page says why" {
  tab = open_tab("/")
  write(tab, [3])
  tab.click(each("Camp 2", "Camp 3", "Camp 8"))
  expect plan(tab) == ["3"]
  expect tab.is_visible("A march goes 1 to 4 camps up, and your list has got to camp 3.")
}

test "days after the summit aren't marked on the mountain" {
  tab = open_tab("/")
  write(tab, [4, 4, 4, 4, 1])
  expect tab.texts(css(".day")) == ["day 1", "day 2", "day 3", "day 4"]
}

test "a list holds twelve marches" {
  tab = open_tab("/")
  write(tab, List.filled(12, 1))
  tab.click("Camp 13")
  expect plan(tab).size == 12 and tab.is_disabled("March 1")
}

test "a march can be moved to another day" {
  tab = open_tab("/")
  write(tab, [1, 4])
  tab.drag("Move march of 4", "Move march of 1")
  expect plan(tab) == ["4", "1"] and camps(tab, ".on-route") == ["4", "5"]
}

test "a plan follows the player's map, and not the hidden trail" {
  tab = open_tab("/")
  draw(tab, 3, 8)
  write(tab, [2, 1, 2])
  expect camps(tab, ".on-route") == ["2", "3", "10"]
  expect tab.is_visible("By your map, day 3 ends at camp 10.")
}
