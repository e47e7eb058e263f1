// Where the camps are in the picture, and the trail between them.
import ./mountain { Grade }
import ./trail { Camp }

pub const width = 760.0
pub const height = 800.0
pub const middle = width / 2.0
pub const camp_radius = 20.0

const lowest_y = 728.0
const summit_y = 118.0

// How much of the way to the next switchback each one rises along its length.
const row_rise = 0.28

pub data Point { x: F64, y: F64 }

pub fn point(x: F64, y: F64) -> Point { Point { x, y } }
pub fn Point.plus(self, other: Point) -> Point { point(@x + other.x, @y + other.y) }
pub fn Point.minus(self, other: Point) -> Point { point(@x - other.x, @y - other.y) }
pub fn Point.times(self, factor: F64) -> Point { point(@x * factor, @y * factor) }
pub fn Point.length(self) -> F64 { (@x * @x + @y * @y).sqrt() }
pub fn Point.svg(self) -> Text { "{@x.to_fixed(1)} {@y.to_fixed(1)}" }

// A cubic Bézier curve.
pub data Curve { start: Point, first_pull: Point, second_pull: Point, end: Point }

pub fn Curve.svg(self) -> Text {
  "M {@start.svg()} C {@first_pull.svg()} {@second_pull.svg()} {@end.svg()}"
}

// The point that's this far along the curve, from 0 to 1.
pub fn Curve.at(self, along: F64) -> Point {
  left = 1.0 - along
  @start.times(left * left * left)
    .plus(@first_pull.times(3.0 * left * left * along))
    .plus(@second_pull.times(3.0 * left * along * along))
    .plus(@end.times(along * along * along))
}

// Both ends of the curve, and the points that divide it into this many steps.
pub fn Curve.points(self, steps: Size) -> List<Point> {
  List.filled_by(steps + 1, step => @at(F64(step) / F64(steps)))
}

// The trail goes right along the lowest row, left along the next, and so on to the summit.
pub fn camp_point(grade: Grade, camp: Camp) -> Point {
  require camp <= grade.summit()

  var row = 0, place: Int = camp
  while place >= grade.rows - row {
    place -= grade.rows - row
    row += 1
  }

  gaps = F64(grade.rows - 1)
  last_place = F64(grade.rows - row - 1)
  spacing = (400.0 + 32.0 * gaps) / gaps
  direction = if row % 2 == 0 { 1.0 } else { -1.0 }
  climbed = F64(row) + row_rise * F64(place) / max(last_place, 1.0)
  point(
    middle + direction * spacing * (F64(place) - last_place / 2.0),
    lowest_y - (lowest_y - summit_y) * climbed / gaps,
  )
}

// The stretch of trail from this camp to the next.
pub fn stretch(grade: Grade, camp: Camp) -> Curve {
  start = camp_point(grade, camp)
  end = camp_point(grade, camp + 1)
  Curve {
    start,
    first_pull: start.plus(heading(grade, camp)),
    second_pull: end.minus(heading(grade, camp + 1)),
    end,
  }
}

// The trail passes through a camp in line with the camps on either side of it.
fn heading(grade: Grade, camp: Camp) -> Point {
  ahead = camp_point(grade, min(camp + 1, grade.summit()))
  ahead.minus(camp_point(grade, max(camp - 1, 0))).times(0.22)
}

// A path along the trail, from a camp to a higher one.
pub fn trail_path(grade: Grade, from: Camp, to: Camp) -> Text {
  List.filled_by(to - from, index => stretch(grade, from + index).svg()).join(" ")
}
