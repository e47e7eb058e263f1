// Page tests for the pencil: what it draws, what it refuses, and which camps it lights. Where a
// refusal is shown, and for how long, is in notice.tests.
import test_tabs { BrowserTab, css, open_tab }

import ./steps {
  Hand, advice, answer, ask, camps, climb, draw, drawn, let_go, open_touch_screen, plan, press_with,
  scout, take_hold,
}

with test_tabs

const bad_end = "Nothing ends at base camp or the summit."

fn wrong_length(length: Int) -> Text {
  "A rope or slide is 5 to 10 camps long, and that one would be {length}."
}

fn spans(tab: BrowserTab, look: Str) -> List<Text?> {
  target = css(".span.{look}")
  if tab.count(target) == 0 { [] } else { [tab.attribute(target, "aria-label")] }
}

fn erase_and_put_away(tab: BrowserTab) {
  if not drawn(tab).is_empty() { tab.click(css(".map-list li button")) }
  tab.press("escape")
}

// Drawing, by picking two camps or by dragging.

test "a link that's left half drawn is forgotten" {
  tab = open_tab("/")
  tab.click("Draw a rope or slide")
  tab.click("Camp 6")
  tab.hover("Camp 12")
  expect tab.attribute(css(".span.preview"), "aria-label") == "rope from 6 to 12"
  tab.click("Camp 6")
  expect advice(tab) == "Pick the camp where you think it begins."
  tab.click("Camp 7")
  tab.click("Stop drawing")
  tab.click("Camp 3")
  expect tab.count(css(".span")) == 0 and plan(tab) == ["3"]
}

test "a start stays picked while a scout is sent" {
  tab = open_tab("/")
  tab.click("Draw a rope or slide")
  tab.click("Camp 2")
  for key in ["2", "s"] { tab.press(key) }
  expect tab.is_visible("Ada, from camp 9") and camps(tab, ".anchor") == ["2"]
  expect camps(tab, ".in-reach") == ["7", "8", "9", "10", "11", "12"]
  expect advice(tab) == "Now pick where it ends: above camp 2 for a rope, or below for a slide."
  tab.click("Camp 9")
  expect drawn(tab) == ["2 ↗ 9"] and tab.is_visible("Draw a rope or slide")
  expect advice(tab) == "Ada wrote from camp 9, just as your map says."
}

test "a finger can plan and draw" {
  tab = open_touch_screen("/", 390, 800)
  for target in ["Camp 2", "Camp 6", "Draw a rope or slide", "Camp 6", "Camp 11"] {
    tab.tap(target)
  }

  expect plan(tab) == ["2", "4"] and drawn(tab) == ["6 ↗ 11"]
}

test "dragging between camps draws a link, unless it's let go somewhere else" {
  tab = open_tab("/")
  tab.drag("Camp 3", css(".advice"))
  tab.hover("Camp 8")
  expect tab.count(css(".span")) == 0
  tab.drag("Camp 2", "Camp 9")
  expect drawn(tab) == ["2 ↗ 9"] and plan(tab).is_empty()
}

test "a drag shows the link that it will draw, even if another start was picked" {
  tab = open_tab("/")
  tab.click("Draw a rope or slide")
  tab.click("Camp 3")
  tab.hover("Camp 5")
  tab.pointer_down()
  tab.point_at("Camp 10", 30.0, 30.0)
  expect tab.attribute(css(".span.preview"), "aria-label") == "rope from 5 to 10"
  tab.pointer_up()
  expect drawn(tab) == ["5 ↗ 10"]
}

test "letting go of the mouse draws just the link that's shown" {
  set_time_limit(120s)
  tab = open_tab("/")
  first_clicks: List<Text> = each([], ["Draw a rope or slide"], ["Draw a rope or slide", "Camp 3"])
  for pressed in [3, 5] {
    for released in [3, 5, 9, 10, 14] {
      for target in first_clicks { tab.click(target) }
      tab.hover("Camp {pressed}")
      tab.pointer_down()
      tab.point_at("Camp {released}", 30.0, 30.0)
      shown = spans(tab, "preview")
      expect shown.size == Int([(3, 9), (3, 10), (5, 10)].has((pressed, released)))
      tab.pointer_up()
      expect spans(tab, "guess") == shown
      erase_and_put_away(tab)
    }
  }
}

test "pointers that stay on their own camps draw nothing, however their presses overlap" {
  set_time_limit(120s)
  tab = open_tab("/")
  (first, second): (Hand, Hand) =
    each((:finger, :second_finger), (:finger, :mouse), (:mouse, :finger))
  for order in [[first, second], [second, first]] {
    take_hold(tab, first, "Camp 2", 30.0)
    take_hold(tab, second, "Camp 7", 30.0)
    expect spans(tab, "preview").is_empty()
    for hand in order { let_go(tab, hand) }
    expect tab.count(css(".span")) == 0
  }
}

test "two fingers on the mountain at once don't redraw a link" {
  tab = open_touch_screen("/", 390, 800)
  for target in ["Draw a rope or slide", "Camp 6", "Camp 11"] { tab.tap(target) }
  tab.finger_down("Camp 1", 15.0, 15.0, finger: 1)
  tab.finger_down("Camp 6", 15.0, 15.0, finger: 2)
  tab.finger_up(finger: 1)
  tab.finger_up(finger: 2)
  expect drawn(tab) == ["6 ↗ 11"]
}

test "the mountain can't be drawn on afterward, even with the pencil left out" {
  tab = open_tab("/")
  tab.click("Draw a rope or slide")
  tab.click("Camp 6")
  climb(tab, [1])
  tab.hover("Camp 11")
  expect tab.is_disabled("Camp 11") and tab.count(css(".span.preview, .anchor, .in-reach")) == 0
}

// Refusing a line.

test "nothing can begin at either end of the trail" {
  tab = open_tab("/")
  tab.click("Draw a rope or slide")
  tab.click(each("Camp 0", "Camp 14"))
  expect tab.is_visible("Nothing begins at base camp or the summit.")
  expect advice(tab) == "Pick the camp where you think it begins."
}

test "nothing can end at either end of the trail, whatever its length" {
  tab = open_tab("/")
  (from, to) = each((7, 14), (7, 0), (12, 14), (1, 14))
  draw(tab, from, to)
  expect tab.is_visible(bad_end) and drawn(tab).is_empty()
}

test "a giant's summit is refused too, and its real links are drawn" {
  tab = open_tab("/?grade=giant&number=1")
  draw(tab, 14, 19)
  draw(tab, 22, 12)
  draw(tab, 28, 35)
  expect tab.is_visible(bad_end) and drawn(tab) == ["14 ↗ 19", "22 ↘ 12"]
}

test "a line that's too short is refused, and its start stays picked for another try" {
  hand = each(Hand.mouse, :finger, :keys)
  tab = if hand == :finger { open_touch_screen("/", 1280, 800) } else { open_tab("/") }
  tab.click("Draw a rope or slide")
  press_with(tab, hand, "Camp 3")
  press_with(tab, hand, "Camp 6")
  expect tab.is_visible(wrong_length(3)) and tab.count(css(".span")) == 0
  expect tab.is_visible("There's nothing drawn on it.") and tab.stored(:local, "logbook") is none
  press_with(tab, hand, "Camp 8")
  expect drawn(tab) == ["3 ↗ 8"]
}

test "5 and 10 camps are drawn, and 4 and 11 leave those lines as they were" {
  tab = open_tab("/?grade=fell&number=1")
  draw(tab, 3, 13)
  draw(tab, 9, 4)
  for (from, to, length) in [(3, 14, 11), (9, 5, 4)] {
    draw(tab, from, to)
    expect tab.is_visible(wrong_length(length)) and drawn(tab) == ["3 ↗ 13", "9 ↘ 4"]
    tab.click("Stop drawing")
  }

  tab.reload()
  expect drawn(tab) == ["3 ↗ 13", "9 ↘ 4"]
}

// Alp 1 has a rope from 5 to 14, where a slide goes down to 9.
test "on an alp the guide's line to a chain's far end is drawn, but not one that no chain makes" {
  tab = open_tab("/?grade=alp&number=1")
  scout(tab, [1, 4])
  scout(tab, [1])
  expect ask(tab).starts_with("Camp 5 leads to camp 9.")
  draw(tab, 5, 6)
  expect tab.is_visible(wrong_length(1))
  tab.click("Camp 26")
  expect tab.is_visible(wrong_length(21))
  tab.click("Camp 9")
  expect drawn(tab) == ["5 ↗ 9"] and tab.count(css(".comparison.fits")) == 2
}

test "a loop is refused, and the pencil stays out for another try" {
  tab = open_tab("/")
  draw(tab, 3, 8)
  draw(tab, 8, 3)
  expect tab.is_visible("That would send a climber round and round forever.")
  tab.click("Camp 2")
  expect drawn(tab) == ["3 ↗ 8", "8 ↘ 2"]
}

test "a drag that's refused leaves the pencil put away" {
  tab = open_tab("/")
  (from, to, words): (Int, Int, Text) = each(
    (5, 9, wrong_length(4)),
    (5, 14, bad_end),
    (0, 14, "Nothing begins at base camp or the summit."),
  )
  tab.drag("Camp {from}", "Camp {to}")
  expect tab.is_visible(words) and drawn(tab).is_empty() and tab.is_visible("Draw a rope or slide")
  tab.drag("Camp 5", "Camp 10")
  expect drawn(tab) == ["5 ↗ 10"]
}

test "a drag that's refused leaves another start picked" {
  tab = open_tab("/")
  tab.click("Draw a rope or slide")
  tab.click("Camp 3")
  tab.drag("Camp 5", "Camp 9")
  expect tab.is_visible(wrong_length(4))
  tab.click("Camp 10")
  expect drawn(tab) == ["3 ↗ 10"]
}

test "a refused line leaves the guide's answer, and what's saved" {
  tab = open_tab("/")
  scout(tab, [2])
  said = ask(tab)
  expect said.starts_with("Camp 2 leads to camp 9.")
  saved = tab.stored(:local, "logbook")
  draw(tab, 2, 4)
  expect tab.is_visible(wrong_length(2))
  for _ in 0..2 {
    expect answer(tab) == said and tab.is_visible("1 scout sent · 1 answer taken")
    expect tab.stored(:local, "logbook") == saved
    tab.reload()
  }
}

test "the help says what the pencil refuses" {
  tab = open_tab("/")
  tab.click("How to play")
  for words in [
    "refuses a line that touches base camp or the summit, isn't 5 to 10 camps long, or would make a loop",
    "2 to 20 camps long on an alp, and 2 to 30 on a giant",
  ] {
    expect tab.has_text(css("dialog"), words)
  }
}

// Lighting the camps where a line may end.

test "just the camps where the line may end are lit, until its start is picked again" {
  tab = open_tab("/")
  tab.click("Draw a rope or slide")
  expect camps(tab, ".in-reach").size == 15
  tab.click("Camp 7")
  expect camps(tab, ".in-reach") == ["1", "2", "12", "13"] and camps(tab, ".anchor") == ["7"]
  expect camps(tab, "[tabindex='0']").size == 15
  press_with(tab, each(Hand.mouse, :keys), "Camp 7")
  expect camps(tab, ".in-reach").size == 15 and camps(tab, ".anchor").is_empty()
  tab.click("Camp 1")
  expect camps(tab, ".in-reach") == ["6", "7", "8", "9", "10", "11"]
}

test "a camp that would make a loop isn't lit, even if another tab drew the rest of it" {
  (tab, other) = (open_tab("/"), open_tab("/"))
  is_own = each(true, false)
  if is_own { draw(tab, 3, 8) }
  tab.click("Draw a rope or slide")
  tab.click("Camp 8")
  if not is_own { draw(other, 3, 8) }
  expect camps(tab, ".in-reach") == ["1", "2", "13"]
  tab.click("Camp 3")
  expect tab.is_visible("That would send a climber round and round forever.")
  expect drawn(tab) == ["3 ↗ 8"] and camps(tab, ".anchor") == ["8"]
}

test "a line is drawn just when its end is lit, on a map with a chain" {
  tab = open_tab("/?grade=alp&number=1")
  draw(tab, 5, 14)
  draw(tab, 14, 24)
  to = each(0..=27)
  tab.click("Draw a rope or slide")
  tab.click("Camp 24")
  is_lit = camps(tab, ".in-reach").has("{to}")
  expect is_lit == (to is 4 | 6..=13 | 15..=22 | 26)
  tab.click("Camp {to}")
  expect drawn(tab).size == 2 + Int(is_lit)
}

test "a drag lights the ends of its own line, and not those of the start that was picked" {
  tab = open_tab("/")
  tab.click("Draw a rope or slide")
  tab.click("Camp 3")
  tab.hover("Camp 7")
  tab.pointer_down()
  tab.point_at("Camp 9", 30.0, 30.0)
  expect camps(tab, ".in-reach") == ["1", "2", "12", "13"]
  tab.pointer_up()
  expect camps(tab, ".in-reach") == ["8", "9", "10", "11", "12", "13"]
}

test "a drag lights the ends of its line with the pencil put away, and then the planner's camps" {
  tab = open_tab("/")
  tab.hover("Camp 7")
  tab.pointer_down()
  tab.point_at("Camp 4", 30.0, 30.0)
  expect camps(tab, ".in-reach") == ["1", "2", "12", "13"]
  tab.pointer_up()
  expect tab.is_visible(wrong_length(3)) and tab.is_visible("Draw a rope or slide")
  expect camps(tab, ".in-reach") == ["1", "2", "3", "4"]
  tab.click("Camp 2")
  expect plan(tab) == ["2"]
}

test "letting go of a drag draws a line just when that camp is lit, whatever the pencil was doing" {
  set_time_limit(120s)
  tab = open_tab("/")
  first_clicks: List<Text> = each([], ["Draw a rope or slide"], ["Draw a rope or slide", "Camp 3"])
  for pressed in [0, 7] {
    for released in [1, 4, 8, 12, 14] {
      for target in first_clicks { tab.click(target) }
      tab.hover("Camp {pressed}")
      tab.pointer_down()
      tab.point_at("Camp {released}", 30.0, 30.0)

      // They're lit in the pencil's color, and not the planner's.
      lit = camps(tab, ".in-reach")
      expect camps(tab, ".in-reach.drawing") == lit and camps(tab, ".anchor") == ["{pressed}"]
      tab.pointer_up()
      expect drawn(tab).size == Int(lit.has("{released}"))
      erase_and_put_away(tab)
    }
  }
}
