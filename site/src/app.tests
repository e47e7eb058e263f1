// Page tests of the page as a whole.
import test_tabs { becomes_true, css, open_tab }

import ./steps { camps, draw, plan, scout, set_off, write }

with test_tabs

test "the first mountain has camps 0 to 14, under cloud" {
  tab = open_tab("/")
  expect tab.texts(css(".camp-number")) == List.filled_by(15, camp => "{camp}")
  expect tab.count(css(".cloud")) == 1 and tab.count(css(".cloud.lifted")) == 0
  expect tab.is_visible("Hill no. 1 hides 1 rope and 1 slide.")
  expect tab.texts(css(".facts dd")) == ["3 days", "10"]
  expect tab.is_disabled("Send Ada to scout")
}

test "the game in README.md goes just as it says" {
  tab = open_tab("/")
  write(tab, [1, 1, 1])
  tab.click("Send Ada to scout")
  expect tab.is_visible("Ada, from camp 10") and tab.is_visible("7 higher than your map says")
  expect camps(tab, ".suspect") == ["1", "2", "3"]

  scout(tab, [2])
  expect tab.is_visible("Bo, from camp 9")
  draw(tab, 2, 9)
  expect tab.texts(css(".comparison")) == ["Fits your map", "Fits your map"]

  write(tab, [2, 4])
  expect tab.is_visible("By your map, day 2 ends at camp 13.")
  tab.click("Send Cleo to scout")
  expect tab.is_visible("Cleo, from camp 6") and camps(tab, ".suspect") == ["13"]
  draw(tab, 13, 6)
  expect tab.texts(css(".comparison")) == ["Fits your map", "Fits your map", "Fits your map"]

  set_off(tab, [2, 3, 4])
  expect becomes_true(9s, () => tab.is_visible("Summit!"))
  expect tab.count(css(".cloud.lifted")) == 1 and tab.count(css(".earned")) == 3
  expect tab.is_visible("Do that with 7 scouts or fewer, like the old guide (you sent 3)")
}

test "the keyboard writes marches, sends scouts and takes out the pencil" {
  tab = open_tab("/")
  for key in ["2", "4", "backspace", "3", "5"] { tab.press(key) }
  expect plan(tab) == ["2", "3"]
  tab.press("s")
  tab.press("s")
  expect tab.texts(css(".greeting")) == ["Ada, from camp 12"]
  tab.press("d")
  expect tab.is_visible("Stop drawing")
  tab.press("escape")
  expect tab.is_visible("Draw a rope or slide")
}

test "the briefing gives way to the first postcard, and the help keeps keys from the game" {
  tab = open_tab("/")
  expect tab.has_text(css(".briefing"), "who has 3 days to reach camp 14.")
  tab.click("How to play")
  tab.press("1")
  tab.click("Got it")
  expect plan(tab).is_empty()
  scout(tab, [1])
  expect tab.count(css(".briefing")) == 0
}

test "the largest mountain and the longest list fit on a phone" {
  tab = open_tab("/?grade=giant&number=1")
  tab.resize(360, 740)
  scout(tab, List.filled(12, 1))
  write(tab, List.filled(12, 2))
  expect not tab.overflows_horizontally(css("html"))
  expect not tab.overflows_horizontally(css(".desk"))
}

// Giant 108 has the longest name, and "Turned back" is the longest result. The logbook is at its
// tightest at 769, just before its rows become cards.
test "nothing runs off the side of the page or a dialog, in a window of any size" {
  set_time_limit(120s)
  tab = open_tab("/?grade=giant&number=108")
  tab.resize(each(320, 700, 769, 800, 900, 1280), 740)
  tab.set_frame_rate(4)
  panes = css("html, .desk, dialog, dialog > *")
  for _ in 0..12 { tab.press("1") }
  expect not tab.overflows_horizontally(panes)

  tab.click("Clear")
  write(tab, [1])
  for (opener, closer) in [
    ("How to play", "Got it"),
    ("Send the last climber", "Go for the summit"),
    ("Logbook", "Close"),
  ] {
    tab.click(opener)
    expect not tab.overflows_horizontally(panes)
    tab.click(closer)
  }

  expect becomes_true(5s, () => tab.is_visible("Turned back"))
  expect not tab.overflows_horizontally(panes)
}

test "random use never breaks the page" {
  set_time_limit(120s)
  tab = open_tab(each("/", "/?grade=giant&number=3"))
  tab.run_random_steps(60)
}
