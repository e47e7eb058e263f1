// Page tests for the last climber's walk, and for what's shown once the cloud has lifted.
import test_tabs { BrowserTab, becomes_true, css, open_tab, wait }

import ./app
import ./layout { Curve, Point, point }
import ./link_curves
import ./mountain { Grade, Mountain, MountainId, last_number }
import ./par_method
import ./route
import ./steps { camps, climb, draw, drawn, scout, set_off }
import ./trail { Link }

with test_tabs

// The walk.

test "the climber meets each link before the cloud lifts, and ends at the right camp" {
  tab = open_tab("/")
  scout(tab, [1])
  set_off(tab, [2, 4, 1])
  expect tab.is_visible("Day 1") and tab.count(css(".span")) == 0
  tab.click("Ada, from camp 1")
  expect becomes_true(2s, () => tab.is_visible("A rope!")) and tab.count(css(".span")) == 1
  expect becomes_true(4s, () => tab.is_visible("Whoooa!")) and tab.count(css(".span")) == 2
  expect tab.count(css(".rope-foot, .slide-top")) == 0
  expect not tab.is_visible("Turned back") and tab.count(css(".cloud.lifted")) == 0
  wait(3s)
  expect tab.is_visible("Turned back") and tab.count(css(".cloud.lifted")) == 1
  expect tab.attribute(css(".climber"), "transform")
    == "translate({layout.camp_point(:hill, 7).svg()})"
}

test "the keys do nothing during the walk, and leaving the mountain ends it" {
  tab = open_tab("/")
  set_off(tab, [2, 4, 1])
  for key in ["1", "d", "s"] { tab.press(key) }
  expect not tab.is_visible("Stop drawing") and tab.count(css(".drawing")) == 0
  expect tab.texts(css(".facts dd")) == ["3 days", "10"]

  expect becomes_true(2s, () => tab.is_visible("A rope!"))
  tab.click("Fell")
  expect tab.address() == "/?grade=fell&number=1" and tab.is_visible("Daily marches")
  expect tab.count(css(".cloud:not(.lifted)")) == 1 and tab.count(css(".span")) == 0

  tab.back()
  expect tab.count(css(".cloud.lifted")) == 1 and tab.is_visible("Turned back")
  expect tab.is_visible("After 3 days your climber was at camp 7, with 7 camps still to climb.")
}

test "there's no walk for someone who has asked for less motion" {
  tab = open_tab("/")
  tab.set_reduced_motion(true)
  set_off(tab, [2, 3, 4])
  wait(100ms)
  expect tab.is_visible("Summit!")
}

// The stars, and the marks on the map.

fn stars(tab: BrowserTab) -> List<Bool> {
  [1, 2, 3].map(nth => tab.count(css(".debrief li.earned:nth-child({nth})")) == 1)
}

test "a true map and a route in time earn three stars" {
  tab = open_tab("/")
  scout(tab, [2])
  draw(tab, 2, 9)
  draw(tab, 13, 6)
  climb(tab, [2, 2, 3])
  expect tab.is_visible("Summit!") and tab.count(css(".cloud.lifted")) == 1
  expect tab.is_visible("Your climber stood on top after 3 days. No route is quicker.")
  expect tab.is_visible("Do that with 7 scouts or fewer, like the old guide (you sent 1)")
  expect stars(tab) == [true, true, true]
  wait(100ms)
  expect tab.count(css(".confetti")) > 0
  expect tab.texts(css(".mark")) == ["right", "right"]
}

test "a climber who trusts a wrong map slides, and the true trail is shown" {
  tab = open_tab("/")
  draw(tab, 2, 9)
  draw(tab, 12, 5)
  expect tab.count(css(".span.real")) == 0
  climb(tab, [2, 4, 1])
  expect tab.is_visible("Turned back") and stars(tab) == [false, false, false]
  expect tab.is_visible("After 3 days your climber was at camp 7, with 7 camps still to climb.")
  expect tab.texts(css(".mark")) == ["right", "wrong"]
  expect tab.attribute(css(".span.real.rope"), "aria-label") == "rope from 2 to 9"
  expect tab.attribute(css(".span.real.slide"), "aria-label") == "slide from 13 to 6"
  expect tab.attribute(css(".span.mistaken"), "aria-label") == "slide from 12 to 5"
  expect camps(tab, ".rope-foot") == ["2"] and camps(tab, ".slide-top") == ["13"]
}

// Alp 1 has a rope from 5 to 14, where a slide goes down to 9.
test "a rope that's drawn backward, as a slide, is marked wrong" {
  tab = open_tab("/?grade=alp&number=1")
  draw(tab, 14, 5)
  climb(tab, [1])
  expect tab.texts(css(".mark")) == ["wrong"]
  expect tab.attribute(css(".span.mistaken"), "aria-label") == "slide from 14 to 5"
}

test "the help says that each link of a chain needs a line, as the map's star does" {
  tab = open_tab("/?grade=alp&number=1")
  tab.click("How to play")
  expect tab.has_text(css("dialog"), "Each one in it needs a line on your map")
  tab.click("Got it")

  for (from, to) in [(4, 12), (5, 9), (16, 11), (22, 17)] { draw(tab, from, to) }
  has_both_lines = each(true, false)
  if has_both_lines { draw(tab, 14, 9) }
  climb(tab, [1])
  expect stars(tab) == [false, has_both_lines, has_both_lines]
}

test "a player who follows the par method earns every star on a giant" {
  set_time_limit(120s)
  trail = Mountain.deal(MountainId { grade: :giant, number: 1 }).trail
  survey =
    par_method.survey(35, 6, marches => trail.finish(marches)) else panic("the par method gave up")
  tab = open_tab("/?grade=giant&number=1")
  for marches in survey.scouts { scout(tab, marches.map(march => Int(march))) }
  for link in survey.map.links() { draw(tab, link.from, link.to) }
  expect tab.count(css(".comparison.fits")) == 22 and tab.count(css(".suspect")) == 0

  best = route.best_route(survey.map) else panic("the par method's map has no way up")
  climb(tab, best.map(march => Int(march)))
  expect stars(tab) == [true, true, true] and tab.count(css(".mistake")) == 0
}

// A player can tell where every real rope and slide goes.

// The middle of a link's stripe, at 101 points.
fn stripe(curve: Curve) -> List<Point> { List.filled_by(101, step => curve.at(F64(step) / 100.0)) }

// How much of this link's length, between its camps' discs, is under another link. With their
// edges, links are up to 14 wide. It doesn't matter which is drawn on top.
fn hidden_share(curves: [Curve], index: Size) -> F64 {
  own = stripe(curves[index])
  others = curves.filter(curve => curve != curves[index]).flat_map(curve => stripe(curve))
  var whole = 0.0, hidden = 0.0
  for step in 1..own.size {
    at = own[step]
    if [own[0], own[100]].any(camp => camp.minus(at).length() < 20.0) { continue }
    length = at.minus(own[step - 1]).length()
    whole += length
    if others.any(other => other.minus(at).length() < 8.0) { hidden += length }
  }

  hidden / whole
}

fn points_in(path: Str) -> List<Point> {
  numbers = path.split(' ').list().filter_map(word => word.to_float())
  numbers.chunks(2).map(pair => point(pair[0], pair[1]))
}

fn drawn_curve(tab: BrowserTab, name: Str, look: Str = "real") -> Curve {
  path = tab.attribute(css(".span.{look}[aria-label='{name}'] .body"), "d") else panic("no path")
  points = points_in(path)
  Curve { start: points[0], first_pull: points[1], second_pull: points[2], end: points[3] }
}

data Crowded { address: Text, ropes: List<(Int, Int)>, slides: List<(Int, Int)> }

const crowded: List<Crowded> = [
  Crowded {
    address: "/?grade=giant&number=82",
    ropes: [(5, 14), (11, 17), (20, 25)],
    slides: [(12, 5), (14, 9), (26, 16)],
  },
  Crowded {
    address: "/?grade=giant&number=282",
    ropes: [(2, 9), (8, 16), (15, 24)],
    slides: [(13, 8), (16, 10), (32, 22)],
  },
  Crowded {
    address: "/?grade=alp&number=173",
    ropes: [(4, 13), (9, 17)],
    slides: [(11, 6), (13, 7), (14, 5)],
  },
]

fn Crowded.names(self) -> List<Text> {
  @ropes.map(((from, to)) => "rope from {from} to {to}")
    + @slides.map(((from, to)) => "slide from {from} to {to}")
}

test "the picture shows every real link where they're crowded" {
  mountain = crowded[each(0..crowded.size)]
  tab = open_tab(mountain.address)
  climb(tab, [1])
  curves = mountain.names().map(name => drawn_curve(tab, name))
  expect tab.count(css(".span")) == curves.size
  for index in 0..curves.size { expect hidden_share(curves, index) < 0.5 }
}

fn named(tab: BrowserTab) -> List<Text> { tab.texts(css(".real-links li")) }

test "the ending names every real link, and still does after a reload" {
  mountain = crowded[each(0..crowded.size)]
  tab = open_tab(mountain.address)
  climb(tab, [1])
  for _ in 0..2 {
    expect named(tab) == mountain.names().map(name => "A {name}")
    tab.reload()
  }
}

test "the real links are named only once the climb is over, and apart from the map" {
  tab = open_tab("/")
  draw(tab, 3, 10)
  set_off(tab, [2, 1, 4])
  expect not tab.screen().contains("from 2 to 9")
  expect becomes_true(2s, () => tab.is_visible("A rope!")) and named(tab).is_empty()
  expect not tab.screen().contains("from 13 to 6")
  expect becomes_true(9s, () => tab.is_visible("Summit!"))
  expect named(tab) == ["A rope from 2 to 9", "A slide from 13 to 6"]
  expect drawn(tab) == ["3 ↗ 10"] and tab.texts(css(".mark")) == ["wrong"]
  expect tab.count(css(".earned")) == 1
}

// On Giant 82, this chain is crowded by a slide from 12 to 5 that these marches don't meet.
const chain: List<Text> = ["rope from 5 to 14", "slide from 14 to 9"]

test "a link that's met in the cloud doesn't bend for one that's still hidden" {
  tab = open_tab("/?grade=giant&number=82")
  draw(tab, 5, 14)
  draw(tab, 14, 9)
  guesses = chain.map(name => drawn_curve(tab, name, look: "guess"))
  set_off(tab, [4, 1, 1])
  expect becomes_true(6s, () => tab.is_visible("Whoooa!"))
  expect chain.map(name => drawn_curve(tab, name)) == guesses
  tab.click("Skip to the end")
  expect chain.map(name => drawn_curve(tab, name)) != guesses
}

test "a line that's right takes another way at the ending, if it's crowded" {
  tab = open_tab("/?grade=giant&number=82")
  rope = css(".span[aria-label='rope from 5 to 14'] .body")
  draw(tab, 5, 14)
  expect tab.attribute(rope, "d") == "M 513.7 710.6 C 443.8 647.9 176.8 703.4 112.6 616.5"
  climb(tab, [1])
  expect tab.texts(css(".mark")) == ["right"]
  expect tab.attribute(rope, "d") == "M 513.7 710.6 C 168.7 557.7 469.0 720.6 112.6 616.5"

  // There's no harder grade to go on to.
  expect tab.texts(css(".onward a")) == ["Another giant"]
  tab.click("Another giant")
  expect tab.address() == "/?grade=giant&number=1"
}

test "the climber rides a link where it's drawn, in the cloud and afterward" {
  tab = open_tab("/?grade=giant&number=82")
  set_off(tab, [4, 1])
  if each(true, false) {
    tab.click("Skip to the end")
    tab.click("Your climb")
  }

  for index, cry in ["A rope!", "Whoooa!"] {
    expect becomes_true(4s, () => tab.is_visible(cry))
    points = stripe(drawn_curve(tab, chain[index]))
    for _ in 0..3 {
      wait(200ms)
      place = tab.attribute(css(".climber"), "transform") else panic("the climber has no place")
      climber = points_in(place.replace("translate(", "").replace(")", ""))[0]
      expect points.any(at => at.minus(climber).length() < 4.0)
    }
  }
}

// A camp's number reaches about 15 from its middle.
fn joins_just_its_camps(grade: Grade, link: Link, curve: Curve) -> Bool {
  camps = List.filled_by(grade.summit() + 1, camp => layout.camp_point(grade, camp))
  points = stripe(curve)
  reached = camps.filter(camp => points.any(at => at.minus(camp).length() < 16.0))
  curve.start == camps[link.from] and curve.end == camps[link.to] and reached.size == 2
}

test "on no mountain is a real link mostly hidden by others, or drawn through a camp" {
  set_time_limit(5m)
  grade = each(Grade.hill, :fell, :alp, :giant)
  for number in 1..=last_number {
    links = Mountain.deal(MountainId { grade, number }).trail.links()
    curves = link_curves.together_at_ending(grade, links).values()
    hidden =
      List.filled_by(links.size, index => index).filter(index => hidden_share(curves, index) >= 0.5)
    expect (number, hidden.map(index => links[index])) == (number, [])
    for index, link in links { expect joins_just_its_camps(grade, link, curves[index]) }
  }
}
