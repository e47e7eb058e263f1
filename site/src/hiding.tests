// Page tests that play alike on two mountains, and compare all that the two pages hold.
import test_tabs { BrowserTab, css, open_tab }

import ./app
import ./mountain { Grade, Mountain, MountainId, Number }
import ./steps { ask, camps, draw, scout, write }
import ./trail { March }
import ./words

with test_tabs

// Two mountains with the same deadline and par, and no link that begins at the same camp. A scout
// with these marches takes different links on each, and writes from the same camp. Their numbers
// are a multiple of 11 apart, so that the scouts' gossip is the same.
data Twins { grade: Grade, numbers: List<Number>, marches: List<March> }

const all_twins: List<Twins> = [
  Twins { grade: :hill, numbers: [103, 114], marches: [4, 4, 1, 1] },
  Twins { grade: :fell, numbers: [100, 133], marches: [4, 1, 4, 1] },
  Twins { grade: :alp, numbers: [135, 168], marches: [4, 1, 2, 1] },
  Twins { grade: :giant, numbers: [109, 142], marches: [3, 3, 2, 1] },
]

// A test can't list an element's attributes, so it asks for these. Reading `style` would need
// Chromium, which takes six times as long.
const attributes: List<Text> = [
  "class", "hidden", "disabled", "tabindex", "role", "href", "title", "data-tip", "aria-label",
  "aria-description", "aria-disabled", "aria-pressed", "aria-current", "d", "transform", "fill",
  "opacity", "r", "x", "y",
]

// The landscape is drawn from the mountain's number, so it's meant to differ.
const landscape = ".picture > g:first-child"

// A line for this element and each one inside it, with its attributes.
fn elements(tab: BrowserTab, path: Str, names: [Text]) -> List<Text> {
  values = names.filter_map(name => tab.attribute(css(path), name).map(value => "{name}={value}"))
  var lines: List<Text> = ["{path} {values.join(" ")}"]
  children = tab.count(css("{path}:not({landscape}) > *"))
  if children == 0 { return lines }

  inner_names = names.filter(name => tab.count(css("{path} [{name}]")) > 0)
  for nth in 1..=children {
    lines.append(elements(tab, "{path} > :nth-child({nth})", inner_names))
  }

  lines
}

data Twin { id: MountainId, tab: BrowserTab }

fn Twin.without_name(self, line: Str) -> Text {
  line
    .replace(words.mountain_name(@id), "NAME")
    .replace("no. {@id.number}", "no. N")
    .replace("number={@id.number}", "number=N")
}

fn expect_alike(twins: [Twin], read_page: fn(BrowserTab) -> List<Text>) {
  pages = twins.map(twin => read_page(twin.tab).map(line => twin.without_name(line)))
  for index in 0..max(pages[0].size, pages[1].size) {
    expect pages[0].get(index) == pages[1].get(index)
  }
}

// Takes a step on both pages, which then have to read the same.
fn on_both(twins: [Twin], step: fn(BrowserTab)) {
  for twin in twins { step(twin.tab) }
  expect_alike(twins, tab => [tab.title()] + tab.screen().lines().map(line => Text(line)))
}

fn expect_same_elements(twins: [Twin]) {
  expect_alike(twins, tab => elements(tab, "body", attributes))
}

test "nothing on the page gives the trail away" {
  set_time_limit(5m)
  pair = all_twins[each(0..all_twins.size)]
  twins = pair.numbers.map(number => Twin {
    id: MountainId { grade: pair.grade, number },
    tab: open_tab("/?grade={pair.grade.name}&number={number}", browser: "player {number}"),
  })

  trails = twins.map(twin => Mountain.deal(twin.id).trail)
  expect trails[0].days(pair.marches) != trails[1].days(pair.marches)
  marches = pair.marches.map(march => Int(march))

  on_both(twins, tab => scout(tab, [1]))
  on_both(twins, tab => scout(tab, marches))
  on_both(twins, tab => { _ = ask(tab) })
  expect_same_elements(twins)
  expect twins.all(twin => twin.tab.count(css(".span")) == 0)

  // The map is made true of one mountain, and so is wrong about the other.
  for link in trails[0].links() { on_both(twins, tab => draw(tab, link.from, link.to)) }
  on_both(twins, tab => write(tab, marches[..3]))
  on_both(twins, tab => { _ = ask(tab) })
  expect_same_elements(twins)

  hidden = trails[1].links()[0]
  on_both(twins, tab => tab.click("Draw a rope or slide"))
  on_both(twins, tab => tab.click("Camp {hidden.from}"))
  on_both(twins, tab => tab.hover("Camp {hidden.to}"))
  expect_alike(twins, tab => camps(tab, ".in-reach"))
  on_both(twins, tab => tab.click("Stop drawing"))
  on_both(twins, tab => tab.click("How to play"))
  on_both(twins, tab => tab.click("Got it"))
  on_both(twins, tab => tab.click("Send the last climber"))

  // The last climber has set off, and hasn't yet come to a link.
  on_both(twins, tab => tab.click("Go for the summit"))
  expect_same_elements(twins)

  for twin in twins { twin.tab.click("Skip to the end") }
  expect twins.map(twin => twin.tab.count(css(".debrief li.earned:nth-child(2)"))) == [1, 0]
}
