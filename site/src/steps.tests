// Steps that the page tests share. Unless a test says otherwise it's on Hill 1, which has a rope
// from 2 to 9 and a slide from 13 to 6, a deadline of 3 days, 10 scouts and a par of 7.
import test_tabs { BrowserTab, becomes_true, css, open_blank_tab, wait }

pub fn open_touch_screen(address: Str, width: Int, height: Int) -> BrowserTab {
  tab = open_blank_tab()
  tab.add_touch_screen()
  tab.resize(width, height)
  tab.visit(address)
  tab
}

// Opens the page with one saved game, on the grade's first mountain. Each move is written out in
// JSON, so that it can be one that the page would never save.
pub fn open_saved_game(grade: Str, moves: [Text], address: Str = "/") -> BrowserTab {
  entry = `{"id":{"grade":"` + grade + `","number":1},"moves":[` + moves.join(",") + "]}"
  tab = open_blank_tab()
  tab.store(:local, "logbook", `{"entries":[` + entry + "]}")
  tab.visit(address)
  tab
}

// What the player presses or drags with.
pub type Hand = mouse | finger | second_finger | keys

fn finger_number(hand: Hand) -> Int {
  if hand == :second_finger { 2 } else { 1 }
}

pub fn press_with(tab: BrowserTab, hand: Hand, target: Str) {
  match hand {
    :mouse => tab.click(target)
    :finger | :second_finger => tab.tap(target)
    :keys => tab.press_in(target, "enter")
  }
}

// A pointer goes down `inset` pixels in from the target's top and left.
pub fn take_hold(tab: BrowserTab, hand: Hand, target: Str, inset: F64) {
  match hand {
    :mouse => {
      tab.point_at(target, inset, inset)
      tab.pointer_down()
    }
    :finger | :second_finger => tab.finger_down(target, inset, inset, finger: finger_number(hand))
    :keys => tab.press_in(target, "space")
  }
}

pub fn let_go(tab: BrowserTab, hand: Hand) {
  match hand {
    :mouse => tab.pointer_up()
    :finger | :second_finger => tab.finger_up(finger: finger_number(hand))
    :keys => tab.press("space")
  }
}

pub fn write(tab: BrowserTab, marches: [Int]) {
  for march in marches { tab.click("March {march}") }
}

pub fn scout(tab: BrowserTab, marches: [Int]) {
  write(tab, marches)
  tab.click(css(".send .primary"))
}

pub fn plan(tab: BrowserTab) -> List<Text> { tab.texts(css(".march")) }

// A march that's being moved is drawn in its new place, and keeps its old one in the document.
pub fn plan_on_screen(tab: BrowserTab) -> List<Text> {
  wait(500ms)
  (marches, boxes) = (plan(tab), tab.bounding_boxes(css(".march")))
  List
    .filled_by(marches.size, index => index)
    .sorted_by(index => boxes[index].x.to_int_clamped(0, 1280))
    .map(index => marches[index])
}

// The numbers of the camps that match a selector.
pub fn camps(tab: BrowserTab, selector: Str) -> List<Text> {
  tab.texts(css(".camp{selector} .camp-number"))
}

pub fn draw(tab: BrowserTab, from: Int, to: Int) {
  tab.click("Draw a rope or slide")
  tab.click("Camp {from}")
  tab.click("Camp {to}")
}

// The lines that "Your map" lists, such as "2 ↗ 9".
pub fn drawn(tab: BrowserTab) -> List<Text> { tab.texts(css(".ends")) }

pub fn advice(tab: BrowserTab) -> Text { tab.texts(css(".advice")).join("") }

pub fn answer(tab: BrowserTab) -> Text { tab.texts(css(".answer")).join("") }

// Asks the guide, and waits for what she says.
pub fn ask(tab: BrowserTab) -> Text {
  tab.click("Ask the guide")
  expect becomes_true(3s, () => answer(tab) != "")
  answer(tab)
}

pub fn set_off(tab: BrowserTab, marches: [Int]) {
  write(tab, marches)
  tab.click("Send the last climber")
  tab.click("Go for the summit")
}

pub fn climb(tab: BrowserTab, marches: [Int]) {
  set_off(tab, marches)
  tab.click("Skip to the end")
}
