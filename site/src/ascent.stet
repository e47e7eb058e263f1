// A climb as it's played out on the mountain, moment by moment.
import ./layout { Curve, Point }
import ./mountain { Grade }
import ./trail { Link, March, Trail }

pub type Motion = march | carried(Link) | pause

pub data Leg { day: Int, motion: Motion, curve: Curve }

fn Leg.seconds(self) -> F64 {
  match @motion {
    :march => 0.26
    :carried(link) => if link.is_rope() { 1.2 } else { 0.9 }
    :pause => 0.4
  }
}

// Each day has a leg for every stretch of its march, a pause, and a leg for every link after that.
pub fn legs(
  grade: Grade,
  trail: Trail,
  marches: [March],
  curve_of: fn(Link) -> Curve,
) -> List<Leg> {
  var legs = List<Leg>()
  for index, today in trail.days(marches) {
    if today.start == trail.summit() { break }
    day = index + 1
    for camp in today.start..today.stop {
      legs.push(Leg { day, motion: :march, curve: layout.stretch(grade, camp) })
    }

    at = layout.camp_point(grade, today.stop)
    legs.push(Leg {
      day,
      motion: :pause,
      curve: Curve { start: at, first_pull: at, second_pull: at, end: at },
    })

    for link in trail.chain(today.stop) {
      legs.push(Leg { day, motion: :carried(link), curve: curve_of(link) })
    }
  }

  legs
}

pub fn duration(legs: [Leg]) -> F64 { legs.sum(leg => leg.seconds()) }

// `index` is that of the leg that's under way, or of the last one if they're all done.
pub data Progress { index: Size, at: Point }

pub fn progress(legs: [Leg], seconds: F64) -> Progress? {
  var left = seconds
  for index, leg in legs {
    if left < leg.seconds() or index == legs.size - 1 {
      return Progress { index, at: leg.curve.at(min(left / leg.seconds(), 1.0)) }
    }

    left -= leg.seconds()
  }

  none
}
