// Page tests that try each way of pressing on the camps, and see what's saved on the map.
import test_tabs { BrowserTab, css, open_tab }

import ./steps { camps }

with test_tabs

fn spans(tab: BrowserTab, look: Str) -> List<Text?> {
  target = css(".span.{look}")
  if tab.count(target) == 0 { [] } else { [tab.attribute(target, "aria-label")] }
}

fn erase_and_put_away(tab: BrowserTab) {
  if tab.count(css(".ends")) > 0 { tab.click(css(".notes li button")) }
  tab.press("escape")
}

test "letting go of the mouse draws just the link that's shown" {
  set_time_limit(120s)
  tab = open_tab("/")
  first_clicks: List<Text> = each([], ["Draw a rope or slide"], ["Draw a rope or slide", "Camp 3"])
  for pressed in [3, 5] {
    for released in [3, 5, 9, 10, 14] {
      for target in first_clicks { tab.click(target) }
      tab.hover("Camp {pressed}")
      tab.pointer_down()
      tab.point_at("Camp {released}", 30.0, 30.0)
      shown = spans(tab, "preview")
      expect shown.size == Int([(3, 9), (3, 10), (5, 10)].has((pressed, released)))
      tab.pointer_up()
      expect spans(tab, "guess") == shown
      erase_and_put_away(tab)
    }
  }
}

test "letting go of a drag draws a line just when that camp is lit, whatever the pencil was doing" {
  set_time_limit(120s)
  tab = open_tab("/")
  first_clicks: List<Text> = each([], ["Draw a rope or slide"], ["Draw a rope or slide", "Camp 3"])
  for pressed in [0, 7] {
    for released in [1, 4, 8, 12, 14] {
      for target in first_clicks { tab.click(target) }
      tab.hover("Camp {pressed}")
      tab.pointer_down()
      tab.point_at("Camp {released}", 30.0, 30.0)

      // They're lit in the pencil's color, and not the planner's.
      lit = camps(tab, ".in-reach")
      expect camps(tab, ".in-reach.drawing") == lit and camps(tab, ".anchor") == ["{pressed}"]
      tab.pointer_up()
      expect tab.count(css(".ends")) == Int(lit.has("{released}"))
      erase_and_put_away(tab)
    }
  }
}

type Pointer = mouse | finger(Int)

fn put_down(tab: BrowserTab, pointer: Pointer, camp: Str) {
  match pointer {
    :mouse => {
      tab.hover(camp)
      tab.pointer_down()
    }
    :finger(finger) => tab.finger_down(camp, 30.0, 30.0, finger: finger)
  }
}

fn lift(tab: BrowserTab, pointer: Pointer) {
  match pointer {
    :mouse => tab.pointer_up()
    :finger(finger) => tab.finger_up(finger: finger)
  }
}

test "pointers that stay on their own camps draw nothing, however their presses overlap" {
  set_time_limit(120s)
  tab = open_tab("/")
  (first, second): (Pointer, Pointer) =
    each((:finger(1), :finger(2)), (:finger(1), :mouse), (:mouse, :finger(1)))
  for order in [[first, second], [second, first]] {
    put_down(tab, first, "Camp 2")
    put_down(tab, second, "Camp 7")
    expect spans(tab, "preview").is_empty()
    for pointer in order { lift(tab, pointer) }
    expect tab.count(css(".span")) == 0
  }
}
