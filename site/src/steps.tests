// Steps that the page tests share. Unless a test says otherwise it's on Hill 1, which has a rope
// from 2 to 9 and a slide from 13 to 6, a deadline of 3 days, 10 scouts and a par of 7.
import test_tabs { BrowserTab, becomes_true, css, wait }

pub fn write(tab: BrowserTab, marches: [Int]) {
  for march in marches { tab.click("March {march}") }
}

pub fn scout(tab: BrowserTab, marches: [Int]) {
  write(tab, marches)
  tab.click(css(".send .primary"))
}

pub fn plan(tab: BrowserTab) -> List<Text> { tab.texts(css(".march")) }

// A march that's being moved is drawn in its new place, and keeps its old one in the document.
pub fn plan_on_screen(tab: BrowserTab) -> List<Text> {
  wait(500ms)
  (marches, boxes) = (plan(tab), tab.bounding_boxes(css(".march")))
  List
    .filled_by(marches.size, index => index)
    .sorted_by(index => boxes[index].x.to_int_clamped(0, 1280))
    .map(index => marches[index])
}

// The numbers of the camps that match a selector.
pub fn camps(tab: BrowserTab, selector: Str) -> List<Text> {
  tab.texts(css(".camp{selector} .camp-number"))
}

pub fn draw(tab: BrowserTab, from: Int, to: Int) {
  tab.click("Draw a rope or slide")
  tab.click("Camp {from}")
  tab.click("Camp {to}")
}

pub fn advice(tab: BrowserTab) -> Text { tab.texts(css(".advice")).join("") }

pub fn answer(tab: BrowserTab) -> Text { tab.texts(css(".answer")).join("") }

// Asks the guide, and waits for what she says.
pub fn ask(tab: BrowserTab) -> Text {
  tab.click("Ask the guide")
  expect becomes_true(3s, () => answer(tab) != "")
  answer(tab)
}

pub fn set_off(tab: BrowserTab, marches: [Int]) {
  write(tab, marches)
  tab.click("Send the last climber")
  tab.click("Go for the summit")
}

pub fn climb(tab: BrowserTab, marches: [Int]) {
  set_off(tab, marches)
  tab.click("Skip to the end")
}
