// Page tests for whose route is shown on the mountain.
import test_tabs { css, open_tab, wait }

import ./steps { camps, climb, plan, scout, write }

with test_tabs

test "a postcard shows its route when it's chosen, and its marches can be reused" {
  tab = open_tab("/")
  scout(tab, [1, 1, 1])
  scout(tab, [4])
  write(tab, [3, 3])
  tab.click("Ada, from camp 10")
  expect camps(tab, ".on-route") == ["1", "2", "3"] and camps(tab, ":has(.envelope)") == ["10"]
  tab.click("Ada, from camp 10")
  expect camps(tab, ".on-route") == ["3", "6"] and tab.count(css(".envelope")) == 0
  tab.click("Reuse Ada's marches")
  expect plan(tab) == ["1", "1", "1"]
}

test "any change to the list puts the chosen postcard away, and shows the list's own route" {
  tab = open_tab("/")
  scout(tab, [1, 1, 1])
  write(tab, [3, 4])
  tab.click("Ada, from camp 10")
  expect camps(tab, ".on-route") == ["1", "2", "3"] and camps(tab, ":has(.envelope)") == ["10"]
  tab.click("Take one off")
  expect camps(tab, ".on-route") == ["3"] and tab.count(css(".envelope")) == 0

  tab.click("Ada, from camp 10")
  tab.click("Clear")
  expect camps(tab, ".on-route").is_empty()

  write(tab, [3, 4])
  tab.click("Ada, from camp 10")
  tab.drag("Move march of 4", "Move march of 3")
  expect camps(tab, ".on-route") == ["4", "7"] and tab.count(css(".envelope")) == 0
}

test "afterward, each route is shown as it really goes" {
  tab = open_tab("/")
  scout(tab, [1, 1, 1])
  climb(tab, [2, 4, 1])
  expect tab.texts(css(".replays small")) == ["2 · 4 · 1", "2 · 3 · 4"]
  expect camps(tab, ".on-route") == ["2", "7", "13"]
  tab.click("A best route")
  expect camps(tab, ".on-route") == ["2", "12", "14"]
  tab.click("Ada, from camp 10")
  expect camps(tab, ".on-route") == ["1", "2", "10"]
}

test "choosing a route again plays it again" {
  tab = open_tab("/")
  climb(tab, [1])
  wait(2s)
  expect not tab.is_visible("Day 1")
  tab.click("Your climb")
  expect tab.is_visible("Day 1")
}
