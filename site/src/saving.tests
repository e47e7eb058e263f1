// Page tests for addresses, and for games that outlast the page.
import json
import test_tabs { css, open_blank_tab, open_tab }

import ./app
import ./logbook { Logbook }
import ./mountain { Grade, Mountain, MountainId }
import ./steps { advice, camps, climb, draw, drawn, open_saved_game, plan, scout, set_off, write }

with test_tabs

test "an address names a mountain" {
  tab = open_tab("/?grade=alp&number=1")
  expect tab.is_visible("Alp no. 1 hides 2 ropes and 3 slides.")
  expect tab.is_visible("Here one can end where another begins.")
  expect tab.texts(css(".facts dd")) == ["5 days", "20"] and camps(tab, ".terminus") == ["0", "27"]

  // Its rope from 5 ends at 14, where a slide goes down to 9.
  scout(tab, [3, 2])
  expect tab.is_visible("Ada, from camp 9")
}

test "an address that names no mountain leads to the first" {
  tab = open_tab(each("/", "/?grade=moon&number=2", "/?grade=alp&number=0", "/?grade=alp&number=x"))
  expect tab.address() == "/?grade=hill&number=1"
}

test "a game is still there after a reload, or a visit to another mountain" {
  tab = open_tab("/")
  scout(tab, [2])
  draw(tab, 2, 9)
  tab.reload()
  tab.click("Fell")
  expect tab.count(css(".postcard")) == 0 and drawn(tab).is_empty()
  tab.back()
  expect tab.is_visible("Ada, from camp 9") and drawn(tab) == ["2 ↗ 9"]
}

test "a plan and a half-drawn link don't follow the player to a smaller mountain" {
  tab = open_tab("/?grade=giant&number=1")
  write(tab, [4, 4])
  tab.click("Draw a rope or slide")
  tab.click("Camp 30")
  tab.click("Hill")
  tab.hover("Camp 3")
  expect plan(tab).is_empty() and tab.is_visible("Draw a rope or slide")
  expect tab.count(css(".span")) == 0
}

test "a reload during the last climb doesn't give a second try" {
  tab = open_tab("/")
  set_off(tab, [1])
  tab.reload()
  expect tab.is_visible("Turned back") and camps(tab, ".on-route") == ["1"]
}

test "a finished game leads on to a new mountain" {
  tab = open_tab("/")
  climb(tab, [1])
  tab.click("Another hill")
  expect tab.address() == "/?grade=hill&number=2" and tab.count(css(".cloud.lifted")) == 0
  climb(tab, [1])
  tab.click("On to the fells")
  expect tab.address() == "/?grade=fell&number=1"
}

test "two tabs share one mountain's scouts, and its one last climber" {
  (first, second) = (open_tab("/"), open_tab("/"))
  scout(first, [1])
  scout(second, [2])
  expect first.texts(css(".greeting")) == ["Bo, from camp 9", "Ada, from camp 1"]
  write(second, [2, 3, 4])
  second.click("Send the last climber")
  climb(first, [1])
  second.click("Go for the summit")
  expect first.is_visible("Turned back") and second.is_visible("Turned back")
}

test "the game goes on when nothing can be saved, or what was saved is damaged" {
  tab = open_tab("/")
  if each(true, false) { tab.set_storage_full(true) } else { tab.store(:local, "logbook", "[oops") }
  tab.reload()
  scout(tab, [1])
  scout(tab, [2])
  expect tab.texts(css(".greeting")) == ["Bo, from camp 9", "Ada, from camp 1"]
}

// This is the text that players already have, so a later version has to go on reading it.
const first_logbook = """
  \{"entries":[
    \{"id":\{"grade":"hill","number":1},"moves":[\{"scout":[2,4]},\{"draw":\{"from":2,"to":9}},
      \{"draw":\{"from":13,"to":6}},\{"climb":[2,3,4]}],"outcome":\{"has_summited":true,"stars":3}},
    \{"id":\{"grade":"alp","number":1},"moves":[\{"scout":[3,2]},\{"draw":\{"from":3,"to":9}},
      \{"erase":3},\{"draw":\{"from":5,"to":9}}]}
  ]}
  """

test "games that the first version saved carry on where they were" {
  tab = open_blank_tab()
  tab.store(:local, "logbook", first_logbook)
  tab.visit("/")
  expect tab.address() == "/?grade=alp&number=1"
  expect tab.texts(css(".greeting")) == ["Ada, from camp 9"] and drawn(tab) == ["5 ↗ 9"]
  tab.visit("/?grade=hill&number=1")
  expect tab.texts(css(".greeting")) == ["Ada, from camp 6"] and tab.count(css(".earned")) == 3
}

const unread_notice = "Your saved games couldn't be read"

test "the page says so when one bad move makes the whole logbook unreadable" {
  tab = open_blank_tab()
  tab.store(:local, "logbook", first_logbook.replace("[2,4]", "[2,5]"))
  tab.visit("/?grade=alp&number=1")
  expect tab.count(css(".postcard")) == 0 and tab.has_text(css("body"), unread_notice)
}

test "saved games are read, or else the player is told and their text is kept" (
  place: u8,
  damage: Text,
  is_open_already: Bool,
) {
  text = first_logbook[..place] + damage + first_logbook[place..]
  is_readable = json.try_decode<Logbook>(text) is not none
  tab = open_tab("/?grade=alp&number=1")
  tab.store(:local, "logbook", text)
  if not is_open_already { tab.reload() }
  expect tab.has_text(css("body"), unread_notice) == not is_readable

  scout(tab, [1])
  expect tab.stored(:local, "logbook.unread") == if is_readable { none } else { some(text) }
}

// mountain.tests pins the dealing as native code, and the page deals in JavaScript.
test "the page deals the mountains that are pinned" {
  id = MountainId { grade: each(Grade.hill, :fell, :alp, :giant), number: each(500, 999) }
  mountain = Mountain.deal(id)
  tab = open_tab("/?grade={id.grade.name}&number={id.number}")
  climb(tab, [1])
  expect tab.count(css(".span.real")) == mountain.trail.links().size
  for link in mountain.trail.links() {
    expect tab.count(css(".span.real[aria-label$=' from {link.from} to {link.to}']")) == 1
  }

  expect tab.is_visible("Reach the summit in {mountain.deadline} days")
  expect tab.has_text(css(".debrief"), "Do that with {mountain.par} scouts or fewer")
}

test "saved moves that were written by hand still have to keep the rules" {
  moves: List<Text> = [
    `{"scout":[]}`, `{"scout":[2]}`, `{"draw":{"from":3,"to":99}}`, `{"draw":{"from":3,"to":8}}`,
    `{"draw":{"from":8,"to":3}}`, `{"erase":99}`, `{"climb":[4,4,4,4]}`, `{"climb":[1]}`,
    `{"climb":[2,3,4]}`, `{"scout":[1]}`, `{"erase":3}`,
  ]
  tab = open_saved_game("hill", moves, address: "/?grade=hill&number=1")
  expect tab.texts(css(".greeting")) == ["Ada, from camp 9"] and drawn(tab) == ["3 ↗ 8"]
  expect tab.is_visible("Turned back") and camps(tab, ".on-route") == ["1"]
}

test "the logbook lists each mountain, newest first, and leads back to it" {
  tab = open_tab("/")
  tab.click("Logbook")
  expect tab.is_visible("0 summits and 0 stars")
  tab.click("Close")

  scout(tab, [2])
  scout(tab, [2, 4])
  draw(tab, 2, 9)
  draw(tab, 13, 6)
  climb(tab, [2, 3, 4])
  tab.click("Another hill")
  climb(tab, [1])
  tab.click("Alp")
  scout(tab, [1])
  tab.click("Logbook")
  expect tab.is_visible("1 summit and 3 stars")
  expect tab.texts(css("td:not(:first-child)")) == [
    "Alp no. 1", "In cloud", "1", "0", "☆☆☆",
    "Hill no. 2", "Turned back", "0", "0", "☆☆☆",
    "Hill no. 1", "Summit", "2", "0", "★★★",
  ]
  tab.click("The Shy Shepherd")
  expect tab.is_visible("Summit!") and tab.count(css("dialog")) == 0
}

test "the logbook's stars are in view" {
  tab = open_tab("/")
  climb(tab, [2, 3, 4])
  tab.click("Logbook")
  (stars, logbook) = (tab.bounding_box(css(".stars")), tab.bounding_box(css("dialog")))
  expect stars.x + stars.width < logbook.x + logbook.width
}

test "a shared link gives a friend the same mountain, with none of the postcards" {
  tab = open_tab("/?grade=fell&number=7")
  scout(tab, [1])
  tab.click("Share")
  (_, query) = (tab.copied() else "").cut('?')
  friend = open_tab("/?{query else ""}", browser: "phone")
  expect friend.is_visible("Fell no. 7 hides 1 rope and 2 slides.")
  expect friend.count(css(".postcard")) == 0
}

test "lines that were saved before the pencil refused them stay, and can be erased and marked" {
  tab = open_saved_game("hill", [`{"draw":{"from":1,"to":14}}`, `{"draw":{"from":3,"to":4}}`])
  expect drawn(tab) == ["1 ↗ 14", "3 ↗ 4"]
  expect advice(tab)
    == "Your map must be wrong, since it has a way up in 1 day and the best route takes 3."
  tab.click("Erase the rope from 1 to 14")
  draw(tab, 2, 9)
  draw(tab, 13, 6)
  climb(tab, [2, 3, 4])
  expect tab.texts(css(".mark")) == ["right", "wrong", "right"] and tab.count(css(".earned")) == 1
}
