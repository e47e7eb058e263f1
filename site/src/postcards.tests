// Page tests for the postcards, and for the ticks and "?"s that they put on the camps.
import test_tabs { css, open_tab }

import ./steps { advice, camps, draw, plan, scout }

with test_tabs

test "each scout sends one postcard, from the final camp" {
  tab = open_tab("/")
  scout(tab, [1, 1, 1])
  scout(tab, [2, 4])
  scout(tab, [2, 3, 4])
  expect tab.texts(css(".greeting"))
    == ["Cleo, from the summit", "Bo, from camp 6", "Ada, from camp 10"]
  expect tab.texts(css(".vignette text")) == ["14", "6", "10"]
  expect tab.texts(css(".marches b")) == ["2", "3", "4", "2", "4", "1", "1", "1"]
  expect tab.texts(css(".facts dd")) == ["3 days", "7"]
  expect tab.is_visible("3 sent · The old guide needed 7")
  expect plan(tab).is_empty()
}

test "comparing postcards narrows down a rope, and drawing it makes them all fit" {
  tab = open_tab("/")
  scout(tab, [1, 1, 1])
  expect camps(tab, ".suspect") == ["1", "2", "3"]
  expect advice(tab).starts_with("Ada wrote from camp 10, but your map says camp 3.")
  scout(tab, [1, 2])
  expect camps(tab, ".suspect") == ["2"] and camps(tab, ".checked") == ["1", "3"]
  expect tab.texts(css(".comparison")) == ["Fits your map", "7 higher than your map says"]

  draw(tab, 2, 12)
  expect tab.texts(css(".comparison")) == ["Fits your map", "3 lower than your map says"]
  draw(tab, 2, 9)
  expect tab.texts(css(".comparison")) == ["Fits your map", "Fits your map"]
  expect camps(tab, ".suspect").is_empty() and camps(tab, ".checked") == ["1", "2", "3", "10"]
}

test "the help warns that a tick isn't proof, and one more scout shows a false one up" {
  tab = open_tab("/")
  tab.click("How to play")
  expect tab.has_text(css("dialog"), "it isn't proof: a rope and a slide can cancel out")
  tab.click("Got it")

  // The map's only mistake is the missing rope at 2, which Ada takes before she slides back to 6.
  draw(tab, 13, 6)
  scout(tab, [2, 4])
  scout(tab, [2, 1])
  expect camps(tab, ".checked") == ["2", "6"] and camps(tab, ".suspect") == ["3"]
  scout(tab, [3])
  expect camps(tab, ".suspect") == ["2", "3"]
}

test "a postcard from the summit questions its camps, and ticks none of them once it fits" {
  tab = open_tab("/")
  scout(tab, [2, 3, 4])
  expect tab.texts(css(".greeting")) == ["Ada, from the summit"]
  expect tab.texts(css(".postcard q")) == ["Sunshine at last!"]
  expect tab.texts(css(".comparison")) == ["5 higher than your map says"]
  expect camps(tab, ".suspect") == ["2", "5", "9"]
  draw(tab, 2, 9)
  expect tab.texts(css(".comparison")) == ["Fits your map"] and tab.count(css(".verdict")) == 0
  expect advice(tab) == "Ada wrote from the summit, just as your map says."
}
