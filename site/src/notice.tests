// Page tests for where a refusal is shown, and for how long.
import test_tabs { BrowserTab, css, open_blank_tab }

import ./app

with test_tabs

// Whatever tells the player why a press did nothing.
const notices = ".toast, .refusal"

fn open_window(address: Str, width: Int, height: Int) -> BrowserTab {
  tab = open_blank_tab()
  tab.add_touch_screen()
  tab.resize(width, height)
  tab.visit(address)
  tab
}

fn expect_just_one_notice_out_of_the_way(tab: BrowserTab, words: Str) {
  expect tab.count(css(notices)) == 1 and tab.is_visible(words)
  notice = tab.bounding_box(css(notices))
  expect not tab.bounding_boxes(css(".reach, .pencil")).any(box => box.overlaps(notice))
}

test "on a phone, only the latest refusal is shown, clear of the camps, until a line is drawn" {
  set_time_limit(120s)
  (width, height) = each((320, 568), (360, 640), (844, 390))
  tab = open_window("/?grade=fell&number=1", width, height)
  for target in ["Draw a rope or slide", "Camp 9", "Camp 10", "Camp 11", "Camp 12"] {
    tab.tap(target)
  }

  expect_just_one_notice_out_of_the_way(
    tab,
    "A rope or slide is 5 to 10 camps long, and that one would be 3.",
  )
  tab.tap("Camp 2")
  expect tab.texts(css(".ends")) == ["9 ↘ 2"] and tab.count(css(notices)) == 0
}
