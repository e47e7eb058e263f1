// The search for the curve that a rope or a slide takes, among the camps and the other links.
import ./layout { Curve, Point, camp_point, camp_radius, point }
import ./mountain { Grade }
import ./trail { Link }

// A link's curve is pulled to one side at each end, by pulls that reach this far along it.
data Bend { first_bow: F64, second_bow: F64, reach: F64 }

const shortest_reach = 0.2
const bends: List<Bend> = all_bends()
const ample_clearance = 32.0
const link_width = 14.0
const tolerable_crowding = 0.4

// Comparing two links takes shorter steps along them than missing the camps does.
const coarse_steps = 24
const fine_steps = 48

// Of two bends that do equally well the earlier is taken, so the plain arcs come first.
fn all_bends() -> List<Bend> {
  bows = [20.0, -20.0, 45.0, -45.0, 70.0, -70.0, 105.0, -105.0]
  var all = List<Bend>()
  for reach in [shortest_reach, 0.55, 0.9] {
    for first_bow in bows {
      for second_bow in bows { all.push(Bend { first_bow, second_bow, reach }) }
    }
  }

  all.sorted_by(bend => not bend.is_plain_arc())
}

fn Bend.is_plain_arc(self) -> Bool { @first_bow == @second_bow and @reach == shortest_reach }

// A link bends just enough to miss the other camps, so that it doesn't seem to stop at one. It
// takes no account of any other link, so it's safe to draw in the cloud.
pub fn alone(grade: Grade, link: Link) -> Curve {
  camps = other_camps(grade, link)
  ways(grade, link).min_by(way => -clearance(way, camps, coarse_steps))
    else panic("there's always a bend")
}

// Curves for links that are shown together, so that none hides another. Each one that's crowded
// takes another way, which may crowd one that has had its turn, so they all get a second.
//
// A link that makes room for another gives that one away, so these are only for the ending.
pub fn together_at_ending(grade: Grade, links: [Link]) -> Map<Link, Curve> {
  var curves = Map.of(links, link => (link, alone(grade, link)))
  for link in links + links {
    others =
      links.filter(other => other != link).flat_map(other => curves[other].points(fine_steps))
    if crowding(curves[link], others) <= tolerable_crowding { continue }
    if roomiest_way(grade, link, others) is some(way) { curves[link] = way }
  }

  curves
}

// It has to miss the camps. Beyond that, a unit more of clearance is worth 2% more crowding.
fn roomiest_way(grade: Grade, link: Link, others: [Point]) -> Curve? {
  camps = other_camps(grade, link)
  ways(grade, link)
    .map(way => (way, clearance(way, camps, fine_steps)))
    .filter(((_, room)) => room > camp_radius)
    .min_by(((way, room)) => crowding(way, others) - 0.02 * room)
    .map(((way, _)) => way)
}

// How much of a link's length between its camps touches the other links' points, from 0 to 1.
fn crowding(curve: Curve, others: [Point]) -> F64 {
  points = curve.points(fine_steps)
  var whole = 0.0, crowded = 0.0
  for step in 1..points.size {
    at = points[step]
    if [curve.start, curve.end].any(camp => camp.minus(at).length() < camp_radius) { continue }
    length = at.minus(points[step - 1]).length()
    whole += length
    if others.any(other => other.minus(at).length() < link_width) { crowded += length }
  }

  crowded / whole
}

fn other_camps(grade: Grade, link: Link) -> List<Point> {
  List
    .filled_by(grade.summit() + 1, camp => camp)
    .filter(camp => camp != link.from and camp != link.to)
    .map(camp => camp_point(grade, camp))
}

fn ways(grade: Grade, link: Link) -> List<Curve> {
  (start, end) = (camp_point(grade, link.from), camp_point(grade, link.to))
  bends.map(bend => bent(start, end, bend))
}

fn bent(start: Point, end: Point, bend: Bend) -> Curve {
  span = end.minus(start)
  aside = point(span.y, -span.x).times(1.0 / span.length())
  Curve {
    start,
    first_pull: start.plus(span.times(bend.reach)).plus(aside.times(bend.first_bow)),
    second_pull: end.minus(span.times(bend.reach)).plus(aside.times(bend.second_bow)),
    end,
  }
}

// How near the curve comes to any of these camps between its ends, up to what's ample.
fn clearance(curve: Curve, camps: [Point], steps: Size) -> F64 {
  points = curve.points(steps)
  var nearest = ample_clearance
  for at in points[1..steps] {
    for camp in camps { nearest = min(nearest, camp.minus(at).length()) }
  }

  nearest
}
