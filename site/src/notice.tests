// Page tests for where a refusal is shown, and for how long.
import test_tabs { BrowserTab, css, open_tab, wait }

import ./steps { advice, draw, drawn, open_touch_screen }

with test_tabs

// Whatever tells the player why a press did nothing.
const notices = ".toast, .refusal"

fn expect_just_one_notice_out_of_the_way(tab: BrowserTab, words: Str) {
  expect tab.count(css(notices)) == 1 and tab.is_visible(words)
  notice = tab.bounding_box(css(notices))
  expect not tab.bounding_boxes(css(".reach, .pencil")).any(box => box.overlaps(notice))
}

test "on a phone, only the latest refusal is shown, clear of the camps, until a line is drawn" {
  set_time_limit(120s)
  (width, height) = each((320, 568), (360, 640), (844, 390))
  tab = open_touch_screen("/?grade=fell&number=1", width, height)
  for target in ["Draw a rope or slide", "Camp 9", "Camp 10", "Camp 11", "Camp 12"] {
    tab.tap(target)
  }

  expect_just_one_notice_out_of_the_way(
    tab,
    "A rope or slide is 5 to 10 camps long, and that one would be 3.",
  )
  tab.tap("Camp 2")
  expect drawn(tab) == ["9 ↘ 2"] and tab.count(css(notices)) == 0
}

// A giant has the most camps, and the ones nearest to the picture's edges. The keys take out the
// pencil, so that the page hasn't been scrolled to its button.
test "every refusal is in sight and out of the way, in a window of any shape" {
  set_time_limit(3m)
  (width, height) = each(
    (320, 480),
    (320, 568),
    (568, 320),
    (600, 500),
    (768, 1024),
    (844, 390),
    (900, 400),
    (1280, 800),
  )
  tab = open_touch_screen("/?grade=giant&number=1", width, height)
  tab.set_frame_rate(4)
  tab.drag("Camp 24", "Camp 31")
  picture_height = tab.bounding_box(css(".picture")).height

  refusals: List<(List<Text>, List<Int>, Text)> = [
    ([], [30], "A march goes 1 to 4 camps up, and your list has got to base camp."),
    (List.filled(12, "1"), [13], "A list has room for only 12 marches."),
    (["d"], [35], "Nothing begins at base camp or the summit."),
    ([], [31, 35], "Nothing ends at base camp or the summit."),
    ([], [32], "A rope or slide is 5 to 10 camps long, and that one would be 1."),
    ([], [24], "That would send a climber round and round forever."),
  ]
  for (keys, camps, words) in refusals {
    for key in keys { tab.press(key) }
    for camp in camps {
      // In the smallest picture, a tap at once on the next camp would count as a double press.
      wait(600ms)
      tab.tap("Camp {camp}")
    }

    expect_just_one_notice_out_of_the_way(tab, words)
    notice = tab.bounding_box(css(notices))
    expect 0.0 <= notice.x and notice.x + notice.width <= F64(width)
    expect 0.0 <= notice.y and notice.y + notice.height <= F64(height) + 0.5
    expect tab.bounding_box(css(".picture")).height == picture_height
  }
}

test "a screen reader is told of a refusal, which leaves the advice and goes by itself" {
  tab = open_tab("/")
  told = css("[role='status']:has(.refusal)")
  draw(tab, 7, 8)
  wait(4s)
  tab.click("Camp 9")
  wait(4s)
  expect tab.texts(told) == ["A rope or slide is 5 to 10 camps long, and that one would be 2."]
  expect advice(tab).starts_with("Now pick where it ends")
  wait(2s)
  expect tab.count(told) == 0
}

test "a refusal goes at once on Escape or on another mountain, but outlasts the pencil's button" {
  tab = open_tab("/")
  for dismiss in ["escape", "Fell"] {
    tab.click("Camp 9")
    expect tab.texts(css(notices))
      == ["A march goes 1 to 4 camps up, and your list has got to base camp."]
    if dismiss == "escape" { tab.press(dismiss) } else { tab.click(dismiss) }
    expect tab.count(css(notices)) == 0
  }

  expect tab.address() == "/?grade=fell&number=1"
  draw(tab, 9, 10)
  tab.click("Stop drawing")
  expect tab.texts(css(notices))
    == ["A rope or slide is 5 to 10 camps long, and that one would be 1."]
  wait(6s)
  expect tab.count(css(notices)) == 0
}
