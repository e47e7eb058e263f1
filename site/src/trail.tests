pub fn trail_with(summit: Camp, links: [(Camp, Camp)]) -> Trail {
  var trail = Trail(summit)
  for (from, to) in links { expect trail.add(Link { from, to }) }
  trail
}

test "a link acts where a march ends, and not where one passes" {
  trail = trail_with(14, [(2, 9), (7, 1)])
  expect trail.finish([2]) == 9
  expect trail.finish([3]) == 3
  expect trail.finish([4, 3]) == 1
  expect trail.finish([4, 4]) == 8
  expect trail.finish([]) == 0
}

test "a link doesn't work backward" { expect trail_with(14, [(2, 9)]).finish([4, 4, 1]) == 9 }

test "a chain is followed to its end in one night, whichever link was added first" {
  trail = trail_with(14, each([(2, 9), (9, 5), (5, 12)], [(5, 12), (9, 5), (2, 9)]))
  expect trail.days([2, 1])
    == [Day { start: 0, stop: 2, rest: 12 }, Day { start: 12, stop: 13, rest: 13 }]
  expect trail.chain(2).map(link => link.to) == [9, 5, 12]
  expect trail.without(9).finish([2]) == 9
}

test "a march stops at the summit, and the climber stays there" {
  expect Trail(6).finish([4, 4]) == 6
  expect Trail(6).finish([4, 2, 3]) == 6
}

test "a link is refused if it loops, is off the trail or shares its start" {
  var trail = trail_with(14, [(2, 9), (9, 5)])
  (from, to) = each((5, 2), (5, 9), (4, 4), (0, 3), (14, 3), (3, 15), (2, 7))
  expect not trail.add(Link { from, to })
}

type SmallCamp = Int where 0 <= it <= 9
type Edit = add(SmallCamp, SmallCamp) | remove(SmallCamp)

// Follows links one at a time, and returns none if they go round in a circle.
fn follow(links: Map<Int, Int>, from: Int) -> Int? {
  var camp = from
  for _ in 0..=links.size { camp = links.get(camp) else return camp }
  none
}

test "a trail matches a plain map of links" (edits: List<Edit>, marches: List<March>) {
  var trail = Trail(9), links = Map<Int, Int>()
  for change in edits {
    match change {
      :add(from, to) => {
        var wanted = copy links
        wanted[from] = to
        is_allowed = 0 < from < 9 and not links.has(from) and follow(wanted, from) is not none
        expect trail.add(Link { from, to }) == is_allowed
        if is_allowed { links = wanted }
      }
      :remove(from) => {
        trail = trail.without(from)
        _ = links.swap_remove(from)
      }
    }
  }

  expect trail.links().map(link => (Int(link.from), Int(link.to)))
    == links.map((from, to) => (from, to)).sorted()
  var camp = 0
  for march in marches {
    camp = follow(links, min(camp + march, 9)) else panic("a loop")
  }

  expect trail.finish(marches) == camp
}
