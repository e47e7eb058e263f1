// Page tests for drawing on the map, and for what the postcards say about it.
import test_tabs { css, open_tab }

import ./app
import ./steps { advice, camps, draw, drawn, plan, scout, write }

with test_tabs

test "comparing postcards narrows down a rope, and drawing it makes them all fit" {
  tab = open_tab("/")
  scout(tab, [1, 1, 1])
  expect camps(tab, ".suspect") == ["1", "2", "3"]
  expect advice(tab).starts_with("Ada wrote from camp 10, but your map says camp 3.")
  scout(tab, [1, 2])
  expect camps(tab, ".suspect") == ["2"] and camps(tab, ".checked") == ["1", "3"]
  expect tab.texts(css(".comparison")) == ["Fits your map", "7 higher than your map says"]

  draw(tab, 2, 12)
  expect tab.texts(css(".comparison")) == ["Fits your map", "3 lower than your map says"]
  draw(tab, 2, 9)
  expect tab.texts(css(".comparison")) == ["Fits your map", "Fits your map"]
  expect camps(tab, ".suspect").is_empty() and camps(tab, ".checked") == ["1", "2", "3", "10"]
}

test "the help warns that a tick isn't proof, and one more scout shows a false one up" {
  tab = open_tab("/")
  tab.click("How to play")
  expect tab.has_text(css("dialog"), "it isn't proof: a rope and a slide can cancel out")
  tab.click("Got it")

  // The map's only mistake is the missing rope at 2, which Ada takes before she slides back to 6.
  draw(tab, 13, 6)
  scout(tab, [2, 4])
  scout(tab, [2, 1])
  expect camps(tab, ".checked") == ["2", "6"] and camps(tab, ".suspect") == ["3"]
  scout(tab, [3])
  expect camps(tab, ".suspect") == ["2", "3"]
}

test "drawn links are listed, counted, shown on the mountain and erased" {
  tab = open_tab("/")
  draw(tab, 11, 4)
  draw(tab, 3, 8)
  draw(tab, 6, 1)
  expect drawn(tab) == ["3 ↗ 8", "6 ↘ 1", "11 ↘ 4"]
  expect tab.is_visible("Ropes 1 of 1 · Slides 2 of 1")
  expect tab.attribute(css(".span.rope"), "aria-label") == "rope from 3 to 8"
  expect tab.count(css(".span.slide")) == 2 and plan(tab).is_empty()
  tab.click("Erase the slide from 6 to 1")
  expect drawn(tab) == ["3 ↗ 8", "11 ↘ 4"]
}

test "a plan follows the player's map, and not the hidden trail" {
  tab = open_tab("/")
  draw(tab, 3, 8)
  write(tab, [2, 1, 2])
  expect camps(tab, ".on-route") == ["2", "3", "10"]
  expect tab.is_visible("By your map, day 3 ends at camp 10.")
}

test "a loop is refused, and the pencil stays out for another try" {
  tab = open_tab("/")
  draw(tab, 3, 8)
  draw(tab, 8, 3)
  expect tab.is_visible("That would send a climber round and round forever.")
  tab.click("Camp 2")
  expect drawn(tab) == ["3 ↗ 8", "8 ↘ 2"]
}

test "nothing can begin at either end of the trail" {
  tab = open_tab("/")
  tab.click("Draw a rope or slide")
  tab.click(each("Camp 0", "Camp 14"))
  expect tab.is_visible("Nothing begins at base camp or the summit.")
  expect advice(tab) == "Pick the camp where you think it begins."
}

test "a link that's left half drawn is forgotten" {
  tab = open_tab("/")
  tab.click("Draw a rope or slide")
  tab.click("Camp 6")
  tab.hover("Camp 12")
  expect tab.attribute(css(".span.preview"), "aria-label") == "rope from 6 to 12"
  tab.click("Camp 6")
  expect advice(tab) == "Pick the camp where you think it begins."
  tab.click("Camp 7")
  tab.click("Stop drawing")
  tab.click("Camp 3")
  expect tab.count(css(".span")) == 0 and plan(tab) == ["3"]
}

test "dragging between camps draws a link, unless it's let go somewhere else" {
  tab = open_tab("/")
  tab.drag("Camp 3", css(".advice"))
  tab.hover("Camp 8")
  expect tab.count(css(".span")) == 0
  tab.drag("Camp 2", "Camp 9")
  expect drawn(tab) == ["2 ↗ 9"] and plan(tab).is_empty()
}

test "a drag shows the link that it will draw, even if another start was picked" {
  tab = open_tab("/")
  tab.click("Draw a rope or slide")
  tab.click("Camp 3")
  tab.hover("Camp 5")
  tab.pointer_down()
  tab.point_at("Camp 10", 30.0, 30.0)
  expect tab.attribute(css(".span.preview"), "aria-label") == "rope from 5 to 10"
  tab.pointer_up()
  expect drawn(tab) == ["5 ↗ 10"]
}

test "the advice says whether the map has a way up in time" {
  tab = open_tab("/")
  scout(tab, [1])
  write(tab, [1])
  expect advice(tab)
    .starts_with("Your map explains every postcard so far, but has no way up in time.")
  scout(tab, [1, 1])
  write(tab, [1])
  expect advice(tab).starts_with("Your map doesn't explain every postcard.")
  draw(tab, 2, 9)
  expect advice(tab).starts_with("Your map explains every postcard, and has a way up in time.")
}

test "the advice says that a map which beats the deadline must be wrong" {
  tab = open_tab("/")
  draw(tab, 1, 10)
  scout(tab, [4])
  tab.click("Ada, from camp 4")
  expect advice(tab)
    == "Your map must be wrong, since it has a way up in 2 days and the best route takes 3."
  expect tab.is_visible("1 scout sent · 0 answers taken")

  scout(tab, [1])
  tab.click("Bo, from camp 1")
  expect advice(tab)
    == "Your map must be wrong, since it has a way up in 2 days and the best route takes 3. Test the camps marked ?."
}

test "a map that beats the deadline is called wrong before any scout, and after the last" {
  tab = open_tab("/")
  for _ in 0..each(0, 10) { scout(tab, [4]) }
  write(tab, [1])
  draw(tab, 1, 10)
  expect advice(tab).starts_with("Your map must be wrong")
  draw(tab, 1, 9)
  expect not advice(tab).starts_with("Your map must be wrong")
}

const two_day_warning =
  "Your map must be wrong, since it has a way up in 2 days and the best route takes 3."

test "a postcard that fits doesn't praise a map which beats the deadline" {
  tab = open_tab("/")
  scout(tab, [1, 1, 1])
  draw(tab, 3, 10)
  expect advice(tab) == two_day_warning and tab.is_visible("1 scout sent · 0 answers taken")
  tab.click("Erase the rope from 3 to 10")
  draw(tab, 2, 9)
  expect advice(tab) == "Ada wrote from camp 10, just as your map says."
}

test "a postcard that doesn't fit says so itself, and one that fits gives the warning" {
  tab = open_tab("/")
  scout(tab, [4])
  draw(tab, 1, 10)
  scout(tab, [1])
  expect advice(tab)
    == "Bo wrote from camp 1, but your map says camp 10. It's wrong about one of the camps where those marches end."
  tab.click("Ada, from camp 4")
  expect advice(tab) == "{two_day_warning} Test the camps marked ?."
}

// On Hill 1, a way up in 2 days needs a rope from one of camps 1 to 4, to camp 10 or higher.
test "whatever is chosen, the advice calls a map that beats the deadline wrong, and no other" {
  set_time_limit(120s)
  tab = open_tab("/")
  (from, to) = each((1, 10), (3, 10), (4, 13), (2, 9), (4, 9), (5, 13))
  for marches in [[1, 1, 1], [1, 2, 1], [4, 4, 4]] { scout(tab, marches) }
  draw(tab, from, to)

  // The last of these puts the card away.
  for nth in [3, 2, 1, 1] {
    tab.click(css(".postcard:nth-child({nth}) .greeting"))
    is_misfit = tab.count(css(".postcard.selected .comparison:not(.fits)")) == 1
    expect advice(tab).contains("It's wrong about one of the camps") == is_misfit
    expect advice(tab).starts_with(two_day_warning) == (from <= 4 and to >= 10 and not is_misfit)

    tab.click("Draw a rope or slide")
    expect advice(tab) == "Pick the camp where you think it begins."
    tab.click("Camp 7")
    expect advice(tab).starts_with("Now pick where it ends")
    tab.click("Stop drawing")
  }
}
