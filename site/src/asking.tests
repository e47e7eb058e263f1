// Page tests for asking the old guide.
import random
import test_tabs { BrowserTab, css, open_tab, wait }

import ./steps { answer, ask, climb, draw, open_saved_game, plan, scout, write }

with test_tabs

fn tally(tab: BrowserTab) -> Text { tab.texts(css(".taken")).join("") }

// The camps that have her pointer drawn on them.
fn pointed_at(tab: BrowserTab) -> List<Int> {
  List.filled_by(tab.count(css(".camp")), camp => camp).filter(camp => {
    place = tab.attribute("Camp {camp}", "transform") else ""
    tab.count(css(".pointer[transform='{place}']")) == 1
  })
}

test "afresh, she offers a list for the planner, and it's the same on another hill" {
  tab = open_tab("/")
  expect tab.is_visible("An answer counts as one scout against the par of 7, but uses up no scout.")
  expect tally(tab) == "0 scouts sent · 0 answers taken"
  offer = ask(tab)
  expect plan(tab).is_empty() and pointed_at(tab).is_empty()
  write(tab, [1])
  tab.click("Put it in the planner")
  expect offer == "Send a scout with {plan(tab).join(", ")}."
  expect tab.texts(css(".facts dd")) == ["3 days", "10"]
  expect tally(tab) == "0 scouts sent · 1 answer taken"

  tab.reload()
  expect answer(tab) == offer and ask(tab) == offer
  wait(1s)
  expect tally(tab) == "0 scouts sent · 1 answer taken"
  tab.visit("/?grade=hill&number=2")
  expect answer(tab) == "" and ask(tab) == offer
}

test "she talks the player to a true map, and draws none of it herself" {
  tab = open_tab("/")
  scout(tab, [2, 4])
  scout(tab, [2])
  draw(tab, 3, 10)
  expect ask(tab).starts_with("Nothing begins at camp 3.") and pointed_at(tab) == [3]
  tab.click("Erase the rope from 3 to 10")
  expect answer(tab) == "" and pointed_at(tab).is_empty()
  expect ask(tab).starts_with("Camp 2 leads to camp 9.") and pointed_at(tab) == [2, 9]
  expect tab.count(css(".span")) == 0
  draw(tab, 2, 9)
  expect ask(tab).starts_with("Camp 13 leads to camp 6.") and pointed_at(tab) == [6, 13]
  draw(tab, 13, 6)
  expect ask(tab) == "Your map is true." and pointed_at(tab).is_empty()
  expect tally(tab) == "2 scouts sent · 4 answers taken"

  climb(tab, [2, 1, 4])
  expect tab.count(css(".earned")) == 3 and not tab.is_visible("Ask the guide")
  tab.click("Logbook")
  expect tab.texts(css("th"))[3..] == ["Scouts", "Answers", "Stars"]
  expect tab.texts(css("td"))[3..] == ["2", "4", "★★★"]
}

test "answers and scouts add up against the par" {
  tab = open_tab("/")
  scout(tab, [2, 4])
  scout(tab, [2])
  draw(tab, 3, 10)
  _ = ask(tab)
  tab.click("Erase the rope from 3 to 10")
  for (from, to) in [(2, 9), (13, 6)] {
    _ = ask(tab)
    draw(tab, from, to)
  }

  _ = ask(tab)
  (more, stars, spent): (Int, Int, Text) = each(
    (1, 3, "3 scouts and took 4 answers, which count as 7"),
    (2, 2, "4 scouts and took 4 answers, which count as 8"),
  )
  for _ in 0..more { scout(tab, [1]) }
  climb(tab, [2, 1, 4])
  expect tab.count(css(".earned")) == stars
  expect tab.is_visible("Do that with 7 scouts or fewer, like the old guide (you sent {spent})")
}

test "the help gives her price, and all that she assumes" {
  tab = open_tab("/")
  tab.click("How to play")
  for words in [
    "gives all your postcards",
    "the grade's numbers of ropes and slides",
    "5 to 10 camps long",
    "none touches base camp or the summit",
    "no loop",
    "on a hill or a fell no chain",
    "no use of the deadline or the par",
    "counts as one scout against the par",
  ] {
    expect tab.has_text(css("dialog h3 ~ ul"), words)
  }
}

test "with no scout left, she points at the camp in doubt until the last climber goes" {
  tab = open_tab("/")
  for _ in 0..10 { scout(tab, [1]) }
  expect ask(tab) == "Camp 2 is still in doubt." and pointed_at(tab) == [2]
  climb(tab, [1])
  expect pointed_at(tab).is_empty()
}

test "she reads the postcards on a fell, an alp and a giant" {
  (grade, first, second, words): (Text, List<Int>, List<Int>, Text) = each(
    ("fell", [4, 3], [3, 4], "Camp 7 leads to camp 2."),
    ("alp", [1], [1, 4], "Camp 5 leads to camp 9."),
    ("giant", [4, 4, 4], [4, 4, 4, 2], "Camp 14 leads to camp 19."),
  )
  tab = open_tab("/?grade={grade}&number=1")
  scout(tab, first)
  scout(tab, second)
  expect ask(tab).starts_with(words)
}

test "an answer outlasts a visit elsewhere, a new list, and drawing the same link again" {
  tab = open_tab("/")
  draw(tab, 3, 10)
  offer = ask(tab)
  tab.click("Fell")
  expect answer(tab) == "" and tally(tab) == "0 scouts sent · 0 answers taken"
  tab.back()
  write(tab, [1])
  draw(tab, 3, 10)
  expect answer(tab) == offer and tally(tab) == "0 scouts sent · 1 answer taken"
  expect tab.is_visible("Asking again is free, until you send a scout or change your map.")
  tab.click("Send Ada to scout")
  expect answer(tab) == "" and tally(tab) == "1 scout sent · 1 answer taken"
}

test "a double click, or two tabs that ask at once, pay for one answer" {
  (first, second) = (open_tab("/"), open_tab("/"))
  first.double_click("Ask the guide")
  expect first.is_visible("She's reading your postcards…")
  second.click("Ask the guide")
  wait(1s)
  expect answer(first) != "" and answer(second) == answer(first)
  expect [first, second].all(tab => tally(tab) == "0 scouts sent · 1 answer taken")
}

test "an answer that's overtaken by a move in either tab is neither shown nor paid for" {
  (first, second) = (open_tab("/"), open_tab("/"))
  first.click("Ask the guide")
  mover = if each(true, false) { first } else { second }
  if each(true, false) { scout(mover, [2]) } else { draw(mover, 3, 10) }
  wait(1s)
  expect answer(first) == "" and tally(first).ends_with("0 answers taken")
  expect first.has_text(css("body"), "changed while she was thinking, so no answer was counted.")
}

test "an answer that the player doesn't wait for is neither shown nor paid for" {
  tab = open_tab("/")
  tab.click("Ask the guide")
  if each(true, false) { tab.reload() } else { tab.visit("/?grade=hill&number=2") }
  wait(1s)
  expect answer(tab) == "" and tab.stored(:local, "logbook") is none
}

// Hill 2 would be asked the very same question, so only the mountain tells them apart.
test "an answer isn't charged to the next mountain" {
  tab = open_tab("/?grade=hill&number=2")
  tab.click("Alp")
  tab.click("Hill")
  tab.click("Ask the guide")
  tab.back()
  tab.back()
  wait(1s)
  expect tab.address() == "/?grade=hill&number=2" and tab.stored(:local, "logbook") is none
}

test "when long lists are too much for her, she says so for free" {
  set_time_limit(120s)
  var rng = random.new(1)
  tab = open_saved_game("giant", List.filled_by(14, _ => {
    `{"scout":[` + List.filled_by(12, _ => "{rng.between(1, 4)}").join(",") + "]}"
  }))

  expect ask(tab).starts_with("I can't tell, so this one's free.")
  tab.reload()
  expect answer(tab).starts_with("I can't tell")
    and tally(tab) == "14 scouts sent · 0 answers taken"
  tab.click("Logbook")
  expect tab.texts(css("td"))[3..5] == ["14", "0"]
}

test "a saved answer that names no camp on the mountain doesn't break the page" {
  tab = open_saved_game("giant", [`{"ask":{"draw":{"from":99,"to":3}}}`])
  expect pointed_at(tab) == [3] and tally(tab) == "0 scouts sent · 1 answer taken"
}

test "on a phone, her words and her pointers are on screen together" {
  tab = open_saved_game("giant", [`{"scout":[4,4,4]}`, `{"scout":[4,4,4,2]}`])
  tab.resize(320, 640)
  _ = ask(tab)
  (picture, words) = (tab.bounding_box(css(".picture")), tab.bounding_box(css(".answer")))
  expect words.y + words.height - picture.y < 640.0
  expect tab.bounding_boxes(css(".ring")).count(ring => ring.width > 26.0) == 2
  expect not tab.overflows_horizontally(css("html, .desk"))
}
