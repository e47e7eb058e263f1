// Page tests for asking the old guide.
import test_tabs { BrowserTab, css, open_tab, wait }

import ./app
import ./steps { answer, ask, climb, draw, plan, scout, write }

with test_tabs

fn tally(tab: BrowserTab) -> Text { tab.texts(css(".taken")).join("") }

// The camps that have her pointer drawn on them.
fn pointed_at(tab: BrowserTab) -> List<Int> {
  List.filled_by(tab.count(css(".camp")), camp => camp).filter(camp => {
    place = tab.attribute("Camp {camp}", "transform") else ""
    tab.count(css(".pointer[transform='{place}']")) == 1
  })
}

test "afresh, she offers a list for the planner, and it's the same on another hill" {
  tab = open_tab("/")
  expect tab.is_visible("An answer counts as one scout against the par of 7, but uses up no scout.")
  expect tally(tab) == "0 scouts sent · 0 answers taken"
  offer = ask(tab)
  expect plan(tab).is_empty() and pointed_at(tab).is_empty()
  write(tab, [1])
  tab.click("Put it in the planner")
  expect offer == "Send a scout with {plan(tab).join(", ")}."
  expect tab.texts(css(".facts dd")) == ["3 days", "10"]
  expect tally(tab) == "0 scouts sent · 1 answer taken"

  tab.reload()
  expect answer(tab) == offer and ask(tab) == offer
  wait(1s)
  expect tally(tab) == "0 scouts sent · 1 answer taken"
  tab.visit("/?grade=hill&number=2")
  expect answer(tab) == "" and ask(tab) == offer
}

test "she talks the player to a true map, and draws none of it herself" {
  tab = open_tab("/")
  scout(tab, [2, 4])
  scout(tab, [2])
  draw(tab, 3, 10)
  expect ask(tab).starts_with("Nothing begins at camp 3.") and pointed_at(tab) == [3]
  tab.click("Erase the rope from 3 to 10")
  expect answer(tab) == "" and pointed_at(tab).is_empty()
  expect ask(tab).starts_with("Camp 2 leads to camp 9.") and pointed_at(tab) == [2, 9]
  expect tab.count(css(".span")) == 0
  draw(tab, 2, 9)
  expect ask(tab).starts_with("Camp 13 leads to camp 6.") and pointed_at(tab) == [6, 13]
  draw(tab, 13, 6)
  expect ask(tab) == "Your map is true." and pointed_at(tab).is_empty()
  expect tally(tab) == "2 scouts sent · 4 answers taken"

  climb(tab, [2, 1, 4])
  expect tab.count(css(".earned")) == 3 and not tab.is_visible("Ask the guide")
  tab.click("Logbook")
  expect tab.texts(css("th"))[3..] == ["Scouts", "Answers", "Stars"]
  expect tab.texts(css("td"))[3..] == ["2", "4", "★★★"]
}

test "answers and scouts add up against the par" {
  tab = open_tab("/")
  scout(tab, [2, 4])
  scout(tab, [2])
  draw(tab, 3, 10)
  _ = ask(tab)
  tab.click("Erase the rope from 3 to 10")
  for (from, to) in [(2, 9), (13, 6)] {
    _ = ask(tab)
    draw(tab, from, to)
  }

  _ = ask(tab)
  (more, stars, spent): (Int, Int, Text) = each(
    (1, 3, "3 scouts and took 4 answers, which count as 7"),
    (2, 2, "4 scouts and took 4 answers, which count as 8"),
  )
  for _ in 0..more { scout(tab, [1]) }
  climb(tab, [2, 1, 4])
  expect tab.count(css(".earned")) == stars
  expect tab.is_visible("Do that with 7 scouts or fewer, like the old guide (you sent {spent})")
}

test "the help gives her price, and all that she assumes" {
  tab = open_tab("/")
  tab.click("How to play")
  for words in [
    "gives all your postcards",
    "the grade's numbers of ropes and slides",
    "5 to 10 camps long",
    "none touches base camp or the summit",
    "no loop",
    "on a hill or a fell no chain",
    "no use of the deadline or the par",
    "counts as one scout against the par",
  ] {
    expect tab.has_text(css("dialog h3 ~ ul"), words)
  }
}

test "with no scout left, she points at the camp in doubt until the last climber goes" {
  tab = open_tab("/")
  for _ in 0..10 { scout(tab, [1]) }
  expect ask(tab) == "Camp 2 is still in doubt." and pointed_at(tab) == [2]
  climb(tab, [1])
  expect pointed_at(tab).is_empty()
}

test "she reads the postcards on a fell, an alp and a giant" {
  (grade, first, second, words): (Text, List<Int>, List<Int>, Text) = each(
    ("fell", [4, 3], [3, 4], "Camp 7 leads to camp 2."),
    ("alp", [1], [1, 4], "Camp 5 leads to camp 9."),
    ("giant", [4, 4, 4], [4, 4, 4, 2], "Camp 14 leads to camp 19."),
  )
  tab = open_tab("/?grade={grade}&number=1")
  scout(tab, first)
  scout(tab, second)
  expect ask(tab).starts_with(words)
}
