// The method that sets a mountain's par. It maps a trail from postcards alone, in a way that anyone
// could follow. It works upward, sending a scout to sleep in each of the next few camps. If the
// postcard comes from the wrong place, it halves those camps until only one is left to blame.
//
// The page credits the par to the old guide, but her answers come from counsel.stet.
import ./route { all_marches }
import ./trail { Camp, Link, March, Trail, base_camp, longest_list, longest_march }

const camps_at_a_time = 4

pub data Survey { map: Trail, scouts: List<List<March>> }

// A scout who was meant to finish at `aim`, and wrote from `camp`.
data Stray { aim: Camp, camp: Camp }

// `send` gives a scout's final camp, and is all that the method learns of the trail. The result is
// none if it's left without a way forward. Two links that cancel out can fool it, so its map may
// also be wrong.
pub fn survey(summit: Camp, link_count: Int, send: fn([March]) -> Camp) -> Survey? {
  var map = Trail(summit), scouts = List<List<March>>()
  var first_unknown: Camp = base_camp + 1
  var stray: Stray? = none

  while map.links().size < link_count {
    if first_unknown == summit { return none }

    if stray is some(lost) and lost.aim == first_unknown {
      if not map.add(Link { from: lost.aim, to: lost.camp }) { return none }
      first_unknown += 1
      stray = none
      continue
    }

    aim = if stray is some(lost) {
      (first_unknown + lost.aim) / 2
    } else {
      min(first_unknown + camps_at_a_time, summit) - 1
    }

    marches = try through(map, first_unknown, aim)
    camp = send(marches)
    scouts.push(marches)
    if camp == aim { first_unknown = aim + 1 } else { stray = Stray { aim, camp } }
  }

  Survey { map, scouts }
}

// Marches that keep to the mapped camps below `first`, and then stop at each camp up to `last`.
fn through(map: Trail, first: Camp, last: Camp) -> List<March>? {
  var marches = List<March>(), camp: Camp = base_camp
  while first - camp > longest_march {
    march = try all_marches
      .filter(march => camp < map.after(camp, march) < first)
      .max_by(march => map.after(camp, march))
    marches.push(march)
    camp = map.after(camp, march)
  }

  marches.push(first - camp)
  marches.grow_by(last - first, 1)
  if marches.size <= longest_list { marches } else { none }
}
