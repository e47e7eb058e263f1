// The quickest way to the summit.
import ./trail { Camp, March, Trail, base_camp }

pub const all_marches: List<March> = [4, 3, 2, 1]

spec fn can_summit(trail: Trail, from: Camp, days: Int) -> Bool {
  if from == trail.summit() { return true }
  days > 0 and all_marches.any(march => can_summit(trail, trail.after(from, march), days - 1))
}

proof fn every_route_counts(trail: Trail, marches: [March], from: Camp, days: Int) {
  require marches.size <= days and trail.finish(marches, from: from) == trail.summit()
  claim can_summit(trail, from, days)

  if marches.size > 0 {
    every_route_counts(trail, marches[1..], trail.after(from, marches[0]), days - 1)
  }
}

proof fn every_route_is_longer(trail: Trail, days: Int) {
  require not can_summit(trail, base_camp, days)
  claim every marches: List<March> {
    if trail.finish(marches) == trail.summit() { marches.size > days }
  } by {
    if marches.size <= days { every_route_counts(trail, marches, base_camp, days) }
  }
}

// For each camp, a route from there to the summit, if there's one within some number of days.
type Routes = List<List<March>?>

spec fn are_within(trail: Trail, routes: Routes, days: Int) -> Bool {
  routes.size == trail.summit() + 1 and every camp, found in routes {
    match found {
      some(route) => route.size <= days and trail.finish(route, from: camp) == trail.summit()
      none => not can_summit(trail, camp, days)
    }
  }
}

// A route from this camp, which is a march and then one of `routes`.
fn route_from(trail: Trail, camp: Camp, routes: Routes) -> List<March>? {
  if camp == trail.summit() { return [] }
  march = try all_marches.first_where(march => routes[trail.after(camp, march)] is not none)
  [march] + try routes[trail.after(camp, march)]
}

// A route from base camp to the summit that no other beats. It's none if slides block the way.
pub fn best_route(trail: Trail) -> List<March>? {
  claim if result is some(best) { trail.finish(best) == trail.summit() }
  claim every marches: List<March> {
    if trail.finish(marches) == trail.summit() {
      marches.size >= (result?.size else trail.summit() + 1)
    }
  }

  summit = trail.summit()
  var routes: Routes = List.filled(summit + 1, none)
  routes[summit] = []

  // The best route never sleeps in a camp twice, so it has no more days than there are camps.
  for days in 0..summit {
    invariant are_within(trail, routes, days) and routes[base_camp] is none

    proof every_route_is_longer(trail, days)
    routes = List.filled_by(summit + 1, camp => route_from(trail, camp, routes))
    if routes[base_camp] is some(best) { return best }
  }

  proof every_route_is_longer(trail, summit)
  none
}
