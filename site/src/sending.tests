// Page tests that whoever is sent takes the list that's shown, while a march is being moved.
import test_tabs { BrowserTab, css, open_blank_tab, wait }

import ./app

with test_tabs

fn open_tablet() -> BrowserTab {
  tab = open_blank_tab()
  tab.add_touch_screen()
  tab.resize(1180, 820)
  tab.visit("/")
  tab
}

// A finger lifts a march by resting on it.
fn lift_the_3(tab: BrowserTab) {
  tab.finger_down("Move march of 3", 15.0, 15.0)
  wait(600ms)
}

fn slide_to_the_front(tab: BrowserTab) {
  tab.finger_move(css(".sortable"), 4.0, 15.0)
  wait(500ms)
}

test "the S key sends nobody while a finger holds a march out of its place" {
  tab = open_tablet()
  if each(true, false) {
    for key in ["2", "3"] { tab.press(key) }
  } else {
    for camp in ["Camp 2", "Camp 5"] { tab.tap(camp) }
  }

  lift_the_3(tab)
  slide_to_the_front(tab)
  expect tab.is_disabled("Send Ada to scout")
  tab.press("s")
  expect tab.count(css(".postcard")) == 0 and tab.texts(css(".facts dd")) == ["3 days", "10"]
  tab.finger_up()
  tab.press("s")
  expect tab.texts(css(".marches b")) == ["3", "2"] and tab.is_visible("Ada, from camp 5")
}
