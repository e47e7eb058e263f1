// Where the camps are in the picture, and the curves between them.
import ./mountain { Grade }
import ./trail { Camp, Link }

pub const width = 760.0
pub const height = 800.0
pub const middle = width / 2.0

const lowest_y = 728.0
const summit_y = 118.0

// How much of the way to the next switchback each one rises along its length.
const row_rise = 0.28

pub data Point { x: F64, y: F64 }

pub fn point(x: F64, y: F64) -> Point { Point { x, y } }
pub fn Point.plus(self, other: Point) -> Point { point(@x + other.x, @y + other.y) }
pub fn Point.minus(self, other: Point) -> Point { point(@x - other.x, @y - other.y) }
pub fn Point.times(self, factor: F64) -> Point { point(@x * factor, @y * factor) }
pub fn Point.length(self) -> F64 { (@x * @x + @y * @y).sqrt() }
pub fn Point.svg(self) -> Text { "{@x.to_fixed(1)} {@y.to_fixed(1)}" }

// A cubic Bézier curve.
pub data Curve { start: Point, first_pull: Point, second_pull: Point, end: Point }

pub fn Curve.svg(self) -> Text {
  "M {@start.svg()} C {@first_pull.svg()} {@second_pull.svg()} {@end.svg()}"
}

// The point that's this far along the curve, from 0 to 1.
pub fn Curve.at(self, along: F64) -> Point {
  left = 1.0 - along
  @start.times(left * left * left)
    .plus(@first_pull.times(3.0 * left * left * along))
    .plus(@second_pull.times(3.0 * left * along * along))
    .plus(@end.times(along * along * along))
}

// The trail goes right along the lowest row, left along the next, and so on to the summit.
pub fn camp_point(grade: Grade, camp: Camp) -> Point {
  require camp <= grade.summit()

  var row = 0, place: Int = camp
  while place >= grade.rows - row {
    place -= grade.rows - row
    row += 1
  }

  gaps = F64(grade.rows - 1)
  last_place = F64(grade.rows - row - 1)
  spacing = (400.0 + 32.0 * gaps) / gaps
  direction = if row % 2 == 0 { 1.0 } else { -1.0 }
  climbed = F64(row) + row_rise * F64(place) / max(last_place, 1.0)
  point(
    middle + direction * spacing * (F64(place) - last_place / 2.0),
    lowest_y - (lowest_y - summit_y) * climbed / gaps,
  )
}

// The stretch of trail from this camp to the next.
pub fn stretch(grade: Grade, camp: Camp) -> Curve {
  start = camp_point(grade, camp)
  end = camp_point(grade, camp + 1)
  Curve {
    start,
    first_pull: start.plus(heading(grade, camp)),
    second_pull: end.minus(heading(grade, camp + 1)),
    end,
  }
}

// The trail passes through a camp in line with the camps on either side of it.
fn heading(grade: Grade, camp: Camp) -> Point {
  ahead = camp_point(grade, min(camp + 1, grade.summit()))
  ahead.minus(camp_point(grade, max(camp - 1, 0))).times(0.22)
}

// A path along the trail, from a camp to a higher one.
pub fn trail_path(grade: Grade, from: Camp, to: Camp) -> Text {
  List.filled_by(to - from, index => stretch(grade, from + index).svg()).join(" ")
}

// A link's curve is pulled to one side at each end, by pulls that reach this far along it.
data Bend { first_bow: F64, second_bow: F64, reach: F64 }

const bends: List<Bend> = all_bends()
const ample_clearance = 32.0

// Plain arcs come before curves that wind.
fn all_bends() -> List<Bend> {
  bows = [20.0, -20.0, 45.0, -45.0, 70.0, -70.0, 105.0, -105.0]
  var all = bows.map(bow => Bend { first_bow: bow, second_bow: bow, reach: 0.2 })
  for reach in [0.2, 0.55, 0.9] {
    for first_bow in bows {
      for second_bow in bows { all.push(Bend { first_bow, second_bow, reach }) }
    }
  }

  all
}

// A link bends just enough to miss the other camps, so that it doesn't seem to stop at one.
pub fn link_curve(grade: Grade, link: Link) -> Curve {
  camps = other_camps(grade, link)
  ways(grade, link).min_by(way => -clearance(way, camps)) else panic("there's always a bend")
}

const camp_radius = 20.0
const link_width = 14.0
const tolerable_crowding = 0.4

// Comparing two links takes shorter steps along them than missing the camps does.
const fine_steps = 48

// Curves for links that are shown together, so that none hides another. Each one that's crowded
// takes another way, which may crowd one that has had its turn, so they all get a second.
pub fn link_curves(grade: Grade, links: [Link]) -> Map<Link, Curve> {
  var curves = Map.of(links, link => (link, link_curve(grade, link)))
  for link in links + links {
    others = links.filter(other => other != link).flat_map(other => curves[other].points())
    if crowding(curves[link], others) <= tolerable_crowding { continue }
    if roomiest_way(grade, link, others) is some(way) { curves[link] = way }
  }

  curves
}

// It has to miss the camps. Beyond that, a unit more of clearance is worth 2% more crowding.
fn roomiest_way(grade: Grade, link: Link, others: [Point]) -> Curve? {
  camps = other_camps(grade, link)
  ways(grade, link)
    .map(way => (way, clearance(way, camps, steps: fine_steps)))
    .filter(((_, room)) => room > camp_radius)
    .min_by(((way, room)) => crowding(way, others) - 0.02 * room)
    .map(((way, _)) => way)
}

// How much of a link's length between its camps touches the other links' points, from 0 to 1.
fn crowding(curve: Curve, others: [Point]) -> F64 {
  points = curve.points()
  var whole = 0.0, crowded = 0.0
  for step in 1..points.size {
    at = points[step]
    if [curve.start, curve.end].any(camp => camp.minus(at).length() < camp_radius) { continue }
    length = at.minus(points[step - 1]).length()
    whole += length
    if others.any(other => other.minus(at).length() < link_width) { crowded += length }
  }

  crowded / whole
}

fn Curve.points(self) -> List<Point> {
  List.filled_by(fine_steps + 1, step => @at(F64(step) / F64(fine_steps)))
}

fn other_camps(grade: Grade, link: Link) -> List<Point> {
  List
    .filled_by(grade.summit() + 1, camp => camp)
    .filter(camp => camp != link.from and camp != link.to)
    .map(camp => camp_point(grade, camp))
}

fn ways(grade: Grade, link: Link) -> List<Curve> {
  (start, end) = (camp_point(grade, link.from), camp_point(grade, link.to))
  bends.map(bend => bent(start, end, bend))
}

fn bent(start: Point, end: Point, bend: Bend) -> Curve {
  span = end.minus(start)
  aside = point(span.y, -span.x).times(1.0 / span.length())
  Curve {
    start,
    first_pull: start.plus(span.times(bend.reach)).plus(aside.times(bend.first_bow)),
    second_pull: end.minus(span.times(bend.reach)).plus(aside.times(bend.second_bow)),
    end,
  }
}

fn clearance(curve: Curve, camps: [Point], steps: Int = 24) -> F64 {
  var nearest = ample_clearance
  for step in 1..steps {
    at = curve.at(F64(step) / F64(steps))
    for camp in camps { nearest = min(nearest, camp.minus(at).length()) }
  }

  nearest
}
