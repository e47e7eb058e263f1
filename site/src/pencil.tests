// Page tests that try each way of pressing on the camps, and see what's saved on the map.
import test_tabs { BrowserTab, css, open_tab }

import ./steps { Hand, camps, drawn, let_go, take_hold }

with test_tabs

fn spans(tab: BrowserTab, look: Str) -> List<Text?> {
  target = css(".span.{look}")
  if tab.count(target) == 0 { [] } else { [tab.attribute(target, "aria-label")] }
}

fn erase_and_put_away(tab: BrowserTab) {
  if not drawn(tab).is_empty() { tab.click(css(".notes li button")) }
  tab.press("escape")
}

test "letting go of the mouse draws just the link that's shown" {
  set_time_limit(120s)
  tab = open_tab("/")
  first_clicks: List<Text> = each([], ["Draw a rope or slide"], ["Draw a rope or slide", "Camp 3"])
  for pressed in [3, 5] {
    for released in [3, 5, 9, 10, 14] {
      for target in first_clicks { tab.click(target) }
      tab.hover("Camp {pressed}")
      tab.pointer_down()
      tab.point_at("Camp {released}", 30.0, 30.0)
      shown = spans(tab, "preview")
      expect shown.size == Int([(3, 9), (3, 10), (5, 10)].has((pressed, released)))
      tab.pointer_up()
      expect spans(tab, "guess") == shown
      erase_and_put_away(tab)
    }
  }
}

test "letting go of a drag draws a line just when that camp is lit, whatever the pencil was doing" {
  set_time_limit(120s)
  tab = open_tab("/")
  first_clicks: List<Text> = each([], ["Draw a rope or slide"], ["Draw a rope or slide", "Camp 3"])
  for pressed in [0, 7] {
    for released in [1, 4, 8, 12, 14] {
      for target in first_clicks { tab.click(target) }
      tab.hover("Camp {pressed}")
      tab.pointer_down()
      tab.point_at("Camp {released}", 30.0, 30.0)

      // They're lit in the pencil's color, and not the planner's.
      lit = camps(tab, ".in-reach")
      expect camps(tab, ".in-reach.drawing") == lit and camps(tab, ".anchor") == ["{pressed}"]
      tab.pointer_up()
      expect drawn(tab).size == Int(lit.has("{released}"))
      erase_and_put_away(tab)
    }
  }
}

test "pointers that stay on their own camps draw nothing, however their presses overlap" {
  set_time_limit(120s)
  tab = open_tab("/")
  (first, second): (Hand, Hand) =
    each((:finger, :second_finger), (:finger, :mouse), (:mouse, :finger))
  for order in [[first, second], [second, first]] {
    take_hold(tab, first, "Camp 2", 30.0)
    take_hold(tab, second, "Camp 7", 30.0)
    expect spans(tab, "preview").is_empty()
    for hand in order { let_go(tab, hand) }
    expect tab.count(css(".span")) == 0
  }
}
