// Page tests for the advice under the mountain.
import test_tabs { css, open_tab }

import ./steps { advice, draw, scout, write }

with test_tabs

test "the advice says whether the map has a way up in time" {
  tab = open_tab("/")
  scout(tab, [1])
  write(tab, [1])
  expect advice(tab)
    .starts_with("Your map explains every postcard so far, but has no way up in time.")
  scout(tab, [1, 1])
  write(tab, [1])
  expect advice(tab).starts_with("Your map doesn't explain every postcard.")
  draw(tab, 2, 9)
  expect advice(tab).starts_with("Your map explains every postcard, and has a way up in time.")
}

test "the advice says that a map which beats the deadline must be wrong" {
  tab = open_tab("/")
  draw(tab, 1, 10)
  scout(tab, [4])
  tab.click("Ada, from camp 4")
  expect advice(tab)
    == "Your map must be wrong, since it has a way up in 2 days and the best route takes 3."
  expect tab.is_visible("1 scout sent · 0 answers taken")

  scout(tab, [1])
  tab.click("Bo, from camp 1")
  expect advice(tab)
    == "Your map must be wrong, since it has a way up in 2 days and the best route takes 3. Test the camps marked ?."
}

test "a map that beats the deadline is called wrong before any scout, and after the last" {
  tab = open_tab("/")
  for _ in 0..each(0, 10) { scout(tab, [4]) }
  write(tab, [1])
  draw(tab, 1, 10)
  expect advice(tab).starts_with("Your map must be wrong")
  draw(tab, 1, 9)
  expect not advice(tab).starts_with("Your map must be wrong")
}

const two_day_warning =
  "Your map must be wrong, since it has a way up in 2 days and the best route takes 3."

test "a postcard that fits doesn't praise a map which beats the deadline" {
  tab = open_tab("/")
  scout(tab, [1, 1, 1])
  draw(tab, 3, 10)
  expect advice(tab) == two_day_warning and tab.is_visible("1 scout sent · 0 answers taken")
  tab.click("Erase the rope from 3 to 10")
  draw(tab, 2, 9)
  expect advice(tab) == "Ada wrote from camp 10, just as your map says."
}

test "a postcard that doesn't fit says so itself, and one that fits gives the warning" {
  tab = open_tab("/")
  scout(tab, [4])
  draw(tab, 1, 10)
  scout(tab, [1])
  expect advice(tab)
    == "Bo wrote from camp 1, but your map says camp 10. It's wrong about one of the camps where those marches end."
  tab.click("Ada, from camp 4")
  expect advice(tab) == "{two_day_warning} Test the camps marked ?."
}

// On Hill 1, a way up in 2 days needs a rope from one of camps 1 to 4, to camp 10 or higher.
test "whatever is chosen, the advice calls a map that beats the deadline wrong, and no other" {
  set_time_limit(120s)
  tab = open_tab("/")
  (from, to) = each((1, 10), (3, 10), (4, 13), (2, 9), (4, 9), (5, 13))
  for marches in [[1, 1, 1], [1, 2, 1], [4, 4, 4]] { scout(tab, marches) }
  draw(tab, from, to)

  // The last of these puts the card away.
  for nth in [3, 2, 1, 1] {
    tab.click(css(".postcard:nth-child({nth}) .greeting"))
    is_misfit = tab.count(css(".postcard.selected .comparison:not(.fits)")) == 1
    expect advice(tab).contains("It's wrong about one of the camps") == is_misfit
    expect advice(tab).starts_with(two_day_warning) == (from <= 4 and to >= 10 and not is_misfit)

    tab.click("Draw a rope or slide")
    expect advice(tab) == "Pick the camp where you think it begins."
    tab.click("Camp 7")
    expect advice(tab).starts_with("Now pick where it ends")
    tab.click("Stop drawing")
  }
}
