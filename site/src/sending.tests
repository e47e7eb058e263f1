// Page tests for who may be sent, and with what list.
import test_tabs { BrowserTab, css, open_tab, wait }

import ./steps {
  Hand, advice, draw, let_go, open_touch_screen, plan, plan_on_screen, scout, take_hold, write,
}

with test_tabs

test "a double click sends one scout, and the tenth is the last" {
  tab = open_tab("/")
  write(tab, [1])
  tab.double_click("Send Ada to scout")
  expect tab.count(css(".postcard")) == 1
  for _ in 0..9 { scout(tab, [1]) }
  write(tab, [1])
  expect tab.is_disabled("No scouts left")
  expect advice(tab).starts_with("There are no scouts left.")
}

test "the last climber can't be given more days than the deadline" {
  tab = open_tab("/")
  expect tab.is_disabled("Send the last climber")
  write(tab, [4, 4, 4])
  expect tab.is_enabled("Send the last climber")
  write(tab, [4])
  expect tab.is_disabled("Send the last climber")
  expect tab.has_text(css(".forecast"), "That's past the deadline")
}

test "the page warns of a list that falls short, and the player can think again" {
  tab = open_tab("/")
  write(tab, [4, 4, 4])
  tab.click("Send the last climber")
  expect tab.has_text(css("dialog"), "these marches end at camp 12, short of the summit.")
  tab.click("Not yet")
  expect plan(tab) == ["4", "4", "4"] and tab.count(css(".cloud.lifted")) == 0
  draw(tab, 4, 9)
  tab.click("Send the last climber")
  expect tab.has_text(css("dialog"), "these marches reach the summit in time.")
}

test "going back while the page asks about the last climber sends nobody" {
  tab = open_tab("/")
  tab.click("Fell")
  write(tab, [1])
  tab.click("Send the last climber")
  tab.back()
  if tab.is_visible("Go for the summit") { tab.click("Go for the summit") }
  expect tab.is_visible("Send Ada to scout") and tab.stored(:local, "logbook") is none
}

// Whoever is sent takes the list that's shown, even while a march is being moved.

// Each of these leaves the focus somewhere else.
type Writing = by_keys | by_camps | by_buttons

fn write_2_and_3(tab: BrowserTab, writing: Writing) {
  match writing {
    :by_keys => for key in ["2", "3"] { tab.press(key) }
    :by_camps => for camp in ["Camp 2", "Camp 5"] { tab.tap(camp) }
    :by_buttons => write(tab, [2, 3])
  }
}

// A finger lifts a march by resting on it, and a mouse by moving a little.
fn lift_the_3(tab: BrowserTab, hand: Hand) {
  handle = "Move march of 3"
  take_hold(tab, hand, handle, 15.0)
  if hand == :mouse { tab.point_at(handle, 15.0, 25.0) }
  wait(600ms)
}

fn move_to_the_front(tab: BrowserTab, hand: Hand) {
  match hand {
    :mouse => tab.point_at(css(".sortable"), 4.0, 15.0)
    :keys => tab.press("left")
    else => tab.finger_move(css(".sortable"), 4.0, 15.0)
  }

  expect plan_on_screen(tab) == ["3", "2"]
}

fn is_anyone_sent(tab: BrowserTab) -> Bool { tab.stored(:local, "logbook") is not none }

test "no scout leaves with the old order, while the keys are moving a march" {
  tab = open_tab("/")
  write(tab, [2, 3])
  tab.press_in("Move march of 3", "space")
  tab.press("left")
  tab.press("s")
  expect tab.count(css(".postcard")) == 0
  tab.press("space")
  tab.press("s")
  expect tab.texts(css(".marches b")) == ["3", "2"]
}

test "whoever is sent has the list that's on screen, however a move is left" {
  set_time_limit(120s)
  tab = open_tab("/")
  write(tab, [2, 3])
  tab.press_in("Move march of 3", "space")
  tab.press("left")
  last_key = each("", "right", "space", "escape")
  if last_key != "" { tab.press(last_key) }

  shown = plan_on_screen(tab)
  is_held_out_of_place = last_key == ""
  expect tab.is_disabled("Send the last climber") == is_held_out_of_place
  if each(true, false) {
    tab.press("s")
  } else {
    tab.hover("Send Ada to scout")
    tab.pointer_down()
    tab.pointer_up()
  }

  expect tab.texts(css(".marches b")) == if is_held_out_of_place { [] } else { shown }
}

test "the S key sends nobody while a finger holds a march out of its place" {
  tab = open_touch_screen("/", 1180, 820)
  write_2_and_3(tab, each(Writing.by_keys, :by_camps))
  lift_the_3(tab, :finger)
  move_to_the_front(tab, :finger)
  expect tab.is_disabled("Send Ada to scout")
  tab.press("s")
  expect tab.count(css(".postcard")) == 0 and tab.texts(css(".facts dd")) == ["3 days", "10"]
  tab.finger_up()
  tab.press("s")
  expect tab.texts(css(".marches b")) == ["3", "2"] and tab.is_visible("Ada, from camp 5")
}

test "a scout waits for a march to be dropped, however it's held and however the list was written" {
  set_time_limit(120s)
  tab = open_touch_screen("/", 1180, 820)
  write_2_and_3(tab, each(Writing.by_keys, :by_camps, :by_buttons))
  hand = each(Hand.finger, :mouse, :keys)
  lift_the_3(tab, hand)
  move_to_the_front(tab, hand)
  expect tab.is_disabled("Send Ada to scout") and tab.is_disabled("Send the last climber")
  tab.press("s")
  expect not is_anyone_sent(tab)

  let_go(tab, hand)
  shown = plan_on_screen(tab)
  tab.press("s")
  expect shown == ["3", "2"] and tab.texts(css(".marches b")) == shown
}

// A finger that's already on a march can go on moving it under the question.
test "the last climber goes only with the list that was asked about, and is still shown" {
  set_time_limit(120s)
  tab = open_touch_screen("/", 1180, 820)
  write_2_and_3(tab, :by_keys)
  lift_the_3(tab, :finger)
  tab.click("Send the last climber")
  (is_moved, is_dropped) = (each(true, false), each(true, false))
  if is_moved {
    (list, question) = (tab.bounding_box(css(".sortable")), tab.bounding_box(css("dialog")))
    tab.finger_move(css("dialog"), list.x + 4.0 - question.x, list.y + 15.0 - question.y)
    expect plan_on_screen(tab) == ["3", "2"]
  }

  if is_dropped { let_go(tab, :finger) }
  tab.click("Go for the summit")
  expect is_anyone_sent(tab) == not is_moved
  expect tab.is_visible("Your list changed, so nobody was sent.") == is_moved
  if not is_moved {
    tab.click("Skip to the end")
    expect tab.texts(css(".replays small"))[0] == "2 · 3"
  }
}

test "a march that's held when the player leaves the mountain holds nobody back on the next" {
  set_time_limit(120s)
  tab = open_touch_screen("/", 1180, 820)
  tab.click("Fell")
  write_2_and_3(tab, :by_keys)
  hand = each(Hand.finger, :mouse, :keys)
  lift_the_3(tab, hand)
  move_to_the_front(tab, hand)
  tab.back()
  if hand != :keys { let_go(tab, hand) }
  write_2_and_3(tab, :by_keys)
  tab.drag("Move march of 3", "Move march of 2")
  tab.press("s")
  expect tab.is_visible("Ada, from camp 5")
}
