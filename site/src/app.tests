import test_tabs { becomes_true, css, open_tab }

import ./steps { advice, camps, draw, plan, plan_on_screen, scout, write }

with test_tabs

test "the first mountain has camps 0 to 14, under cloud" {
  tab = open_tab("/")
  expect tab.texts(css(".camp-number")) == List.filled_by(15, camp => "{camp}")
  expect tab.count(css(".cloud")) == 1 and tab.count(css(".cloud.lifted")) == 0
  expect tab.is_visible("Hill no. 1 hides 1 rope and 1 slide.")
  expect tab.texts(css(".facts dd")) == ["3 days", "10"]
  expect tab.is_disabled("Send Ada to scout")
}

test "marches are written with the buttons or the camps, and drawn on the mountain" {
  tab = open_tab("/")
  expect camps(tab, ".in-reach") == ["1", "2", "3", "4"]
  tab.click("March 2")
  tab.click("Camp 5")
  tab.press_in("Camp 9", "enter")
  expect plan(tab) == ["2", "3", "4"]
  expect tab.is_visible("By your map, day 3 ends at camp 9.")
  expect camps(tab, ".on-route") == ["2", "5", "9"]
  expect tab.texts(css(".day")) == ["day 1", "day 2", "day 3"]
  expect camps(tab, ".in-reach") == ["10", "11", "12", "13"]

  tab.click("Take one off")
  expect plan(tab) == ["2", "3"]
  tab.click("Clear")
  expect plan(tab).is_empty() and camps(tab, ".on-route").is_empty()
}

test "a camp that's out of reach adds no march, and the page says why" {
  tab = open_tab("/")
  write(tab, [3])
  tab.click(each("Camp 2", "Camp 3", "Camp 8"))
  expect plan(tab) == ["3"]
  expect tab.is_visible("A march goes 1 to 4 camps up, and your list has got to camp 3.")
}

test "days after the summit aren't marked on the mountain" {
  tab = open_tab("/")
  write(tab, [4, 4, 4, 4, 1])
  expect tab.texts(css(".day")) == ["day 1", "day 2", "day 3", "day 4"]
}

test "a list holds twelve marches" {
  tab = open_tab("/")
  write(tab, List.filled(12, 1))
  tab.click("Camp 13")
  expect plan(tab).size == 12 and tab.is_disabled("March 1")
}

test "a march can be moved to another day" {
  tab = open_tab("/")
  write(tab, [1, 4])
  tab.drag("Move march of 4", "Move march of 1")
  expect plan(tab) == ["4", "1"] and camps(tab, ".on-route") == ["4", "5"]
}

test "no scout leaves with the old order, while the keys are moving a march" {
  tab = open_tab("/")
  write(tab, [2, 3])
  tab.press_in("Move march of 3", "space")
  tab.press("left")
  tab.press("s")
  expect tab.count(css(".postcard")) == 0
  tab.press("space")
  tab.press("s")
  expect tab.texts(css(".marches b")) == ["3", "2"]
}

test "whoever is sent has the list that's on screen, however a move is left" {
  set_time_limit(120s)
  tab = open_tab("/")
  write(tab, [2, 3])
  tab.press_in("Move march of 3", "space")
  tab.press("left")
  last_key = each("", "right", "space", "escape")
  if last_key != "" { tab.press(last_key) }

  shown = plan_on_screen(tab)
  is_held_out_of_place = last_key == ""
  expect tab.is_disabled("Send the last climber") == is_held_out_of_place
  if each(true, false) {
    tab.press("s")
  } else {
    tab.hover("Send Ada to scout")
    tab.pointer_down()
    tab.pointer_up()
  }

  expect tab.texts(css(".marches b")) == if is_held_out_of_place { [] } else { shown }
}

test "a postcard shows its route when it's chosen, and its marches can be reused" {
  tab = open_tab("/")
  scout(tab, [1, 1, 1])
  scout(tab, [4])
  write(tab, [3, 3])
  tab.click("Ada, from camp 10")
  expect camps(tab, ".on-route") == ["1", "2", "3"] and camps(tab, ":has(.envelope)") == ["10"]
  tab.click("Ada, from camp 10")
  expect camps(tab, ".on-route") == ["3", "6"] and tab.count(css(".envelope")) == 0
  tab.click("Reuse Ada's marches")
  expect plan(tab) == ["1", "1", "1"]
}

test "a double click sends one scout, and the tenth is the last" {
  tab = open_tab("/")
  write(tab, [1])
  tab.double_click("Send Ada to scout")
  expect tab.count(css(".postcard")) == 1
  for _ in 0..9 { scout(tab, [1]) }
  write(tab, [1])
  expect tab.is_disabled("No scouts left")
  expect advice(tab).starts_with("There are no scouts left.")
}

test "the keyboard writes marches, sends scouts and takes out the pencil" {
  tab = open_tab("/")
  for key in ["2", "4", "backspace", "3", "5"] { tab.press(key) }
  expect plan(tab) == ["2", "3"]
  tab.press("s")
  tab.press("s")
  expect tab.texts(css(".greeting")) == ["Ada, from camp 12"]
  tab.press("d")
  expect tab.is_visible("Stop drawing")
  tab.press("escape")
  expect tab.is_visible("Draw a rope or slide")
}

test "the briefing gives way to the first postcard, and the help keeps keys from the game" {
  tab = open_tab("/")
  expect tab.has_text(css(".briefing"), "who has 3 days to reach camp 14.")
  tab.click("How to play")
  tab.press("1")
  tab.click("Got it")
  expect plan(tab).is_empty()
  scout(tab, [1])
  expect tab.count(css(".briefing")) == 0
}

test "the largest mountain and the longest list fit on a phone" {
  tab = open_tab("/?grade=giant&number=1")
  tab.resize(360, 740)
  scout(tab, List.filled(12, 1))
  write(tab, List.filled(12, 2))
  expect not tab.overflows_horizontally(css("html"))
  expect not tab.overflows_horizontally(css(".desk"))
}

// Giant 108 has the longest name, and "Turned back" is the longest result. The logbook is at its
// tightest at 769, just before its rows become cards.
test "nothing runs off the side of the page or a dialog, in a window of any size" {
  set_time_limit(120s)
  tab = open_tab("/?grade=giant&number=108")
  tab.resize(each(320, 700, 769, 800, 900, 1280), 740)
  tab.set_frame_rate(4)
  panes = css("html, .desk, dialog, dialog > *")
  for _ in 0..12 { tab.press("1") }
  expect not tab.overflows_horizontally(panes)

  tab.click("Clear")
  write(tab, [1])
  for (opener, closer) in [
    ("How to play", "Got it"),
    ("Send the last climber", "Go for the summit"),
    ("Logbook", "Close"),
  ] {
    tab.click(opener)
    expect not tab.overflows_horizontally(panes)
    tab.click(closer)
  }

  expect becomes_true(5s, () => tab.is_visible("Turned back"))
  expect not tab.overflows_horizontally(panes)
}

test "random use never breaks the page" {
  set_time_limit(120s)
  tab = open_tab(each("/", "/?grade=giant&number=3"))
  tab.run_random_steps(60)
}

test "a plan follows the player's map, and not the hidden trail" {
  tab = open_tab("/")
  draw(tab, 3, 8)
  write(tab, [2, 1, 2])
  expect camps(tab, ".on-route") == ["2", "3", "10"]
  expect tab.is_visible("By your map, day 3 ends at camp 10.")
}
