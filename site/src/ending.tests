// Page tests for the last climber, and for what's shown once the cloud has lifted.
import test_tabs { BrowserTab, becomes_true, css, open_tab, wait }

import ./app
import ./guide
import ./layout
import ./mountain { Mountain, MountainId }
import ./route
import ./steps { camps, climb, draw, scout, set_off }

with test_tabs

fn stars(tab: BrowserTab) -> List<Bool> {
  [1, 2, 3].map(nth => tab.count(css(".debrief li.earned:nth-child({nth})")) == 1)
}

test "a true map and a route in time earn three stars" {
  tab = open_tab("/")
  scout(tab, [2])
  draw(tab, 2, 9)
  draw(tab, 13, 6)
  climb(tab, [2, 2, 3])
  expect tab.is_visible("Summit!") and tab.count(css(".cloud.lifted")) == 1
  expect tab.is_visible("Your climber stood on top after 3 days. No route is quicker.")
  expect tab.is_visible("Do that with 7 scouts or fewer, like the old guide (you sent 1)")
  expect stars(tab) == [true, true, true]
  wait(100ms)
  expect tab.count(css(".confetti")) > 0
  expect tab.texts(css(".mark")) == ["right", "right"]
}

test "a climber who trusts a wrong map slides, and the true trail is shown" {
  tab = open_tab("/")
  draw(tab, 2, 9)
  draw(tab, 12, 5)
  expect tab.count(css(".span.real")) == 0
  climb(tab, [2, 4, 1])
  expect tab.is_visible("Turned back") and stars(tab) == [false, false, false]
  expect tab.is_visible("After 3 days your climber was at camp 7, with 7 camps still to climb.")
  expect tab.texts(css(".mark")) == ["right", "wrong"]
  expect tab.attribute(css(".span.real.rope"), "aria-label") == "rope from 2 to 9"
  expect tab.attribute(css(".span.real.slide"), "aria-label") == "slide from 13 to 6"
  expect tab.attribute(css(".span.mistaken"), "aria-label") == "slide from 12 to 5"
  expect camps(tab, ".rope-foot") == ["2"] and camps(tab, ".slide-top") == ["13"]
}

// Alp 1 has a rope from 5 to 14, where a slide goes down to 9.
test "a rope that's drawn backward, as a slide, is marked wrong" {
  tab = open_tab("/?grade=alp&number=1")
  draw(tab, 14, 5)
  climb(tab, [1])
  expect tab.texts(css(".mark")) == ["wrong"]
  expect tab.attribute(css(".span.mistaken"), "aria-label") == "slide from 14 to 5"
}

test "the help says that each link of a chain needs a line, as the map's star does" {
  tab = open_tab("/?grade=alp&number=1")
  tab.click("How to play")
  expect tab.has_text(css("dialog"), "Each one in it needs a line on your map")
  tab.click("Got it")

  for (from, to) in [(4, 12), (5, 9), (16, 11), (22, 17)] { draw(tab, from, to) }
  has_both_lines = each(true, false)
  if has_both_lines { draw(tab, 14, 9) }
  climb(tab, [1])
  expect stars(tab) == [false, has_both_lines, has_both_lines]
}

test "the climber meets each link before the cloud lifts, and ends at the right camp" {
  tab = open_tab("/")
  scout(tab, [1])
  set_off(tab, [2, 4, 1])
  expect tab.is_visible("Day 1") and tab.count(css(".span")) == 0
  tab.click("Ada, from camp 1")
  expect becomes_true(2s, () => tab.is_visible("A rope!")) and tab.count(css(".span")) == 1
  expect becomes_true(4s, () => tab.is_visible("Whoooa!")) and tab.count(css(".span")) == 2
  expect tab.count(css(".rope-foot, .slide-top")) == 0
  expect not tab.is_visible("Turned back") and tab.count(css(".cloud.lifted")) == 0
  wait(3s)
  expect tab.is_visible("Turned back") and tab.count(css(".cloud.lifted")) == 1
  expect tab.attribute(css(".climber"), "transform")
    == "translate({layout.camp_point(:hill, 7).svg()})"
}

test "there's no walk for someone who has asked for less motion" {
  tab = open_tab("/")
  tab.set_reduced_motion(true)
  set_off(tab, [2, 3, 4])
  wait(100ms)
  expect tab.is_visible("Summit!")
}

test "a player who does as the guide did earns every star on a giant" {
  set_time_limit(120s)
  trail = Mountain.deal(MountainId { grade: :giant, number: 1 }).trail
  survey = guide.survey(35, 6, marches => trail.finish(marches)) else panic("the guide gave up")
  tab = open_tab("/?grade=giant&number=1")
  for marches in survey.scouts { scout(tab, marches.map(march => Int(march))) }
  for link in survey.map.links() { draw(tab, link.from, link.to) }
  expect tab.count(css(".comparison.fits")) == 22 and tab.count(css(".suspect")) == 0

  best = route.best_route(survey.map) else panic("the guide's map has no way up")
  climb(tab, best.map(march => Int(march)))
  expect stars(tab) == [true, true, true] and tab.count(css(".mistake")) == 0
}
