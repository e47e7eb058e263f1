// Page tests that read the drawing back, and compare it with where the camps are.
import test_tabs { BrowserTab, css, open_tab, wait }

import ./steps { draw, write }

with test_tabs

fn position(tab: BrowserTab, camp: Int) -> Text {
  transform = tab.attribute("Camp {camp}", "transform") else panic("the camp has no transform")
  transform.replace("translate(", "").replace(")", "")
}

fn joins(tab: BrowserTab, selector: Str, from: Int, to: Int) -> Bool {
  path = tab.attribute(css(selector), "d") else return false
  path.starts_with("M {position(tab, from)} ") and path.ends_with(" {position(tab, to)}")
}

test "links and marches are drawn between the right camps" {
  tab = open_tab("/")
  draw(tab, 3, 8)
  draw(tab, 12, 5)
  write(tab, [3, 2])
  expect joins(tab, ".rope .body", 3, 8) and joins(tab, ".slide .body", 12, 5)
  expect joins(tab, ".trail + .route", 0, 3) and joins(tab, ".route + .route", 8, 10)
  expect joins(tab, ".trail", 0, 14)
}

test "the climber stands where the plan has got to" {
  tab = open_tab("/")
  write(tab, [4])
  wait(1s)
  (climber, camp) = (tab.bounding_box(css(".figure")), tab.bounding_box(css(".on-route .disc")))
  expect climber.overlaps(camp)
}
