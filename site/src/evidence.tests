import ./trail { Link, trail_with }

fn camps_with(verdict: Verdict, map: Trail, postcards: [Postcard]) -> List<Int> {
  found = verdicts(map, postcards)
  List.filled_by(found.size, camp => Int(camp)).filter(camp => found[camp] == verdict)
}

fn card(marches: [March], camp: Camp) -> Postcard { Postcard { marches, camp } }

test "a postcard that fits clears its camps of suspicion, whichever came first" {
  (stray, safe) = (card([1, 1, 1], 10), card([1, 2], 3))
  postcards = each([stray, safe], [safe, stray])
  expect camps_with(:checked, Trail(14), postcards) == [1, 3]
  expect camps_with(:suspect, Trail(14), postcards) == [2]
}

test "the right link makes a postcard fit" {
  map = trail_with(14, [(2, 9)])
  expect camps_with(:checked, map, [card([1, 1, 1], 10)]) == [1, 2, 10]
  expect camps_with(:suspect, map, [card([1, 1, 1], 10)]).is_empty()
}

test "a postcard from the summit checks nothing, and the summit is never a suspect" {
  expect camps_with(:checked, Trail(14), [card([4, 4, 4, 4], 14)]).is_empty()
  expect camps_with(:suspect, Trail(14), [card([4, 4, 4, 4], 9)]) == [4, 8, 12]
}

test "checked camps are suspects again if nothing else can be to blame" {
  postcards = [card([4, 4, 1, 1, 1], 11), card([4, 4, 1], 2)]
  expect camps_with(:suspect, Trail(14), postcards) == [4, 8, 9]
  expect camps_with(:checked, Trail(14), postcards) == [10, 11]
}

type SmallCamp = Int where 0 <= it <= 9

test "there's a suspect just when a postcard doesn't fit" (
  links: List<(SmallCamp, SmallCamp)>,
  lists: List<List<March>>,
) {
  var truth = Trail(9)
  for (from, to) in links { _ = truth.add(Link { from, to }) }
  postcards = lists.map(marches => card(marches, truth.finish(marches)))
  expect camps_with(:suspect, truth, postcards).is_empty()
  expect camps_with(:suspect, Trail(9), postcards).is_empty()
    == postcards.all(postcard => fits(Trail(9), postcard))
}
