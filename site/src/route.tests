import ./trail { Link, trail_with }

test "with no links, the best route takes the longest marches" {
  expect best_route(Trail(14))?.size == 4
  expect best_route(Trail(1))?.size == 1
}

test "the best route takes a rope" { expect best_route(trail_with(14, [(2, 10)])) == [2, 4] }

test "the best route takes a slide on purpose, if that leads to a rope" {
  expect best_route(trail_with(20, [(3, 11), (12, 9), (9, 17)])) == [3, 1, 4]
}

test "there's no route past four slides in a row" {
  expect best_route(trail_with(14, [(5, 1), (6, 1), (7, 1), (8, 1)])) is none
}

type SmallCamp = Int where 0 <= it <= 13

// Spreads out from base camp a day at a time, which is the other way round from best_route.
fn fewest_days(trail: Trail) -> Int? {
  var camps = Set<Camp>.of([base_camp])
  for days in 0..50 {
    if camps.has(trail.summit()) { return days }
    var reached = Set<Camp>()
    for camp in camps {
      for march in 1..=4 { reached.add(trail.after(camp, march)) }
    }

    camps = reached
  }

  none
}

test "the best route matches a plain search" (links: List<(SmallCamp, SmallCamp)>) {
  var trail = Trail(13)
  for (from, to) in links { _ = trail.add(Link { from, to }) }
  expect best_route(trail)?.size == fewest_days(trail)
}
