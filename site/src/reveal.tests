// Tests that a player can tell where every real rope and slide goes, once the cloud has lifted.
import test_tabs { BrowserTab, becomes_true, css, open_tab, wait }

import ./app
import ./layout { Curve, Point, point }
import ./mountain { Grade, Mountain, MountainId, last_number }
import ./steps { climb, draw, drawn, set_off }
import ./trail { Link }

// The middle of a link's stripe, at 101 points.
fn stripe(curve: Curve) -> List<Point> { List.filled_by(101, step => curve.at(F64(step) / 100.0)) }

// How much of this link's length, between its camps' discs, is under another link. With their
// edges, links are up to 14 wide. It doesn't matter which is drawn on top.
fn hidden_share(curves: [Curve], index: Size) -> F64 {
  own = stripe(curves[index])
  others = curves.filter(curve => curve != curves[index]).flat_map(curve => stripe(curve))
  var whole = 0.0, hidden = 0.0
  for step in 1..own.size {
    at = own[step]
    if [own[0], own[100]].any(camp => camp.minus(at).length() < 20.0) { continue }
    length = at.minus(own[step - 1]).length()
    whole += length
    if others.any(other => other.minus(at).length() < 8.0) { hidden += length }
  }

  hidden / whole
}

fn points_in(path: Str) -> List<Point> {
  numbers = path.split(' ').list().filter_map(word => word.to_float())
  numbers.chunks(2).map(pair => point(pair[0], pair[1]))
}

fn drawn_curve(tab: BrowserTab, name: Str, look: Str = "real") -> Curve {
  path = tab.attribute(css(".span.{look}[aria-label='{name}'] .body"), "d") else panic("no path")
  points = points_in(path)
  Curve { start: points[0], first_pull: points[1], second_pull: points[2], end: points[3] }
}

data Crowded { address: Text, ropes: List<(Int, Int)>, slides: List<(Int, Int)> }

const crowded: List<Crowded> = [
  Crowded {
    address: "/?grade=giant&number=82",
    ropes: [(5, 14), (11, 17), (20, 25)],
    slides: [(12, 5), (14, 9), (26, 16)],
  },
  Crowded {
    address: "/?grade=giant&number=282",
    ropes: [(2, 9), (8, 16), (15, 24)],
    slides: [(13, 8), (16, 10), (32, 22)],
  },
  Crowded {
    address: "/?grade=alp&number=173",
    ropes: [(4, 13), (9, 17)],
    slides: [(11, 6), (13, 7), (14, 5)],
  },
]

fn Crowded.names(self) -> List<Text> {
  @ropes.map(((from, to)) => "rope from {from} to {to}")
    + @slides.map(((from, to)) => "slide from {from} to {to}")
}

test "the picture shows every real link where they're crowded" with test_tabs {
  mountain = crowded[each(0..crowded.size)]
  tab = open_tab(mountain.address)
  climb(tab, [1])
  curves = mountain.names().map(name => drawn_curve(tab, name))
  expect tab.count(css(".span")) == curves.size
  for index in 0..curves.size { expect hidden_share(curves, index) < 0.5 }
}

fn named(tab: BrowserTab) -> List<Text> { tab.texts(css(".real-links li")) }

test "the ending names every real link, and still does after a reload" with test_tabs {
  mountain = crowded[each(0..crowded.size)]
  tab = open_tab(mountain.address)
  climb(tab, [1])
  for _ in 0..2 {
    expect named(tab) == mountain.names().map(name => "A {name}")
    tab.reload()
  }
}

test "the real links are named only once the climb is over, and apart from the map" with test_tabs {
  tab = open_tab("/")
  draw(tab, 3, 10)
  set_off(tab, [2, 1, 4])
  expect not tab.screen().contains("from 2 to 9")
  expect becomes_true(2s, () => tab.is_visible("A rope!")) and named(tab).is_empty()
  expect not tab.screen().contains("from 13 to 6")
  expect becomes_true(9s, () => tab.is_visible("Summit!"))
  expect named(tab) == ["A rope from 2 to 9", "A slide from 13 to 6"]
  expect drawn(tab) == ["3 ↗ 10"] and tab.texts(css(".mark")) == ["wrong"]
  expect tab.count(css(".earned")) == 1
}

// On Giant 82, this chain is crowded by a slide from 12 to 5 that these marches don't meet.
const chain: List<Text> = ["rope from 5 to 14", "slide from 14 to 9"]

test "a link that's met in the cloud doesn't bend for one that's still hidden" with test_tabs {
  tab = open_tab("/?grade=giant&number=82")
  draw(tab, 5, 14)
  draw(tab, 14, 9)
  guesses = chain.map(name => drawn_curve(tab, name, look: "guess"))
  set_off(tab, [4, 1, 1])
  expect becomes_true(6s, () => tab.is_visible("Whoooa!"))
  expect chain.map(name => drawn_curve(tab, name)) == guesses
  tab.click("Skip to the end")
  expect chain.map(name => drawn_curve(tab, name)) != guesses
}

test "the climber rides a link where it's drawn, in the cloud and afterward" with test_tabs {
  tab = open_tab("/?grade=giant&number=82")
  set_off(tab, [4, 1])
  if each(true, false) {
    tab.click("Skip to the end")
    tab.click("Your climb")
  }

  for index, cry in ["A rope!", "Whoooa!"] {
    expect becomes_true(4s, () => tab.is_visible(cry))
    points = stripe(drawn_curve(tab, chain[index]))
    for _ in 0..3 {
      wait(200ms)
      place = tab.attribute(css(".climber"), "transform") else panic("the climber has no place")
      climber = points_in(place.replace("translate(", "").replace(")", ""))[0]
      expect points.any(at => at.minus(climber).length() < 4.0)
    }
  }
}

// A camp's number reaches about 15 from its middle.
fn joins_just_its_camps(grade: Grade, link: Link, curve: Curve) -> Bool {
  camps = List.filled_by(grade.summit() + 1, camp => layout.camp_point(grade, camp))
  points = stripe(curve)
  reached = camps.filter(camp => points.any(at => at.minus(camp).length() < 16.0))
  curve.start == camps[link.from] and curve.end == camps[link.to] and reached.size == 2
}

test "on no mountain is a real link mostly hidden by others, or drawn through a camp" {
  set_time_limit(5m)
  grade = each(Grade.hill, :fell, :alp, :giant)
  for number in 1..=last_number {
    links = Mountain.deal(MountainId { grade, number }).trail.links()
    curves = layout.link_curves(grade, links).values()
    hidden =
      List.filled_by(links.size, index => index).filter(index => hidden_share(curves, index) >= 0.5)
    expect (number, hidden.map(index => links[index])) == (number, [])
    for index, link in links { expect joins_just_its_camps(grade, link, curves[index]) }
  }
}
