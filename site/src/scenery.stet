// The sky, the mountain and its cloud. They run well past the picture's own width, to fill a wide
// window. Nothing here depends on the hidden trail.
import random { Rng }

import ./layout { Point, middle, point }
import ./mountain { Grade, MountainId }

const peak = Point { x: middle, y: 66.0 }
const foot_y = 820.0
const far_left = -900.0
const far_right = 1660.0
const ridge_steps = 12

table snow_line(grade: Grade) -> F64 {
  :hill  => 170.0
  :fell  => 250.0
  :alp   => 360.0
  :giant => 480.0
}

fn polygon(points: [Point]) -> Text { "M {points.map(at => at.svg()).join(" L ")} Z" }

fn jitter(edit rng: Rng, reach: F64) -> F64 { (rng.float() * 2.0 - 1.0) * reach }

// A line from the peak to the foot. `side` is -1 for the left edge and 1 for the right.
fn ridge(edit rng: Rng, side: F64) -> List<Point> {
  var points: List<Point> = [peak]
  for step in 1..=ridge_steps {
    down = F64(step) / F64(ridge_steps)
    shoulder = if (step % 3 == 0) == (side < 0.0) { 11.0 } else { 0.0 }
    reach = 14.0 + 470.0 * down + 210.0 * down * down * down + shoulder + jitter(edit rng, 10.0)
    y = peak.y + (foot_y - peak.y) * down - shoulder + jitter(edit rng, 10.0)
    points.push(point(middle + side * reach, y))
  }

  points
}

// Everything below a zigzag across the whole scene.
fn skyline(edit rng: Rng, y: F64, tooth_width: F64, tooth_height: F64) -> Text {
  var points: List<Point> = [point(far_right, 1400.0), point(far_left, 1400.0)]
  var x = far_left, is_up = true
  while x < far_right + tooth_width {
    rise = tooth_height * (0.25 + rng.float())
    points.push(point(x, if is_up { y - rise } else { y + rise / 3.0 }))
    x += tooth_width * (0.6 + 0.8 * rng.float())
    is_up = not is_up
  }

  polygon(points)
}

// Thin wedges that hang from a ridge, for gullies and buttresses.
fn wedges(edit rng: Rng, edge: [Point], side: F64) -> Text {
  edge[1..]
    .map(at => {
      tip = at.plus(point(-side * (20.0 + 50.0 * rng.float()), 110.0 + 90.0 * rng.float()))
      polygon([at, at.plus(point(-side * 44.0, 50.0)), tip, at.plus(point(-side * 8.0, 56.0))])
    })
    .join(" ")
}

fn pines(edit rng: Rng) -> Text {
  List
    .filled_by(110, index => {
      x = far_left + 23.0 * F64(index) + jitter(edit rng, 14.0)

      // The trees are low in the middle, so that they don't hide the first camps.
      size = 5.0 + 5.0 * rng.float() + min((x - middle).abs(), 600.0) / 38.0
      foot = point(x, 812.0 + jitter(edit rng, 10.0))
      [0.0, 1.0, 2.0]
        .map(tier => {
          half = size * (1.0 - tier * 0.24)
          bough = foot.minus(point(0.0, size * tier))
          polygon(
            [point(-half, 0.0), point(0.0, -1.9 * size), point(half, 0.0)].map(at => bough.plus(at))
          )
        })
        .join(" ")
    })
    .join(" ")
}

data Shapes {
  far: Text,
  near: Text,
  outline: Text,
  rock: Text,
  shade: Text,
  gullies: Text,
  buttresses: Text,
  turf: Text,
  pines: Text,
}

fn shapes_of(id: MountainId) -> Shapes {
  var rng = random.new(id.number * 10 + Int(id.grade))
  left = ridge(edit rng, -1.0)
  right = ridge(edit rng, 1.0)
  spine = right.map(at => point(middle + (at.y - peak.y) * (0.14 + jitter(edit rng, 0.07)), at.y))
  Shapes {
    far: skyline(edit rng, 560.0, 120.0, 130.0),
    near: skyline(edit rng, 690.0, 150.0, 90.0),
    outline: polygon(left.reversed() + right),
    rock: skyline(edit rng, snow_line(id.grade) + 20.0, 26.0, 36.0),
    shade: polygon(spine.reversed() + right),
    gullies: wedges(edit rng, left, -1.0),
    buttresses: wedges(edit rng, right, 1.0),
    turf: skyline(edit rng, 775.0, 190.0, 22.0),
    pines: pines(edit rng),
  }
}

pub view Landscape(id: MountainId) {
  live shapes = shapes_of(id)

  <g aria-hidden="true">
    <clipPath id="outline"><path d={@shapes.outline}/></clipPath>
    <circle class="halo" cx="640" cy="270" r="120"/>
    <circle class="halo" cx="640" cy="270" r="84"/>
    <circle class="sun" cx="640" cy="270" r="54"/>
    <path class="far" d={@shapes.far}/>
    <path class="near" d={@shapes.near}/>
    <g clip-path="url(#outline)">
      <path class="snow" d={@shapes.outline}/>
      <path class="rock" d={@shapes.rock}/>
      <path class="shade" d={@shapes.shade}/>
      <path class="gullies" d={@shapes.gullies}/>
      <path class="buttresses" d={@shapes.buttresses}/>
    </g>
    <path class="turf" d={@shapes.turf}/>
    <path class="pines" d={@shapes.pines}/>
    <g transform="translate({peak.svg()})">
      <path class="pole" d="M 0 4 V -40"/>
      <path class="flag" d="M 1 -40 q 16 0 32 9 q -16 9 -32 10 Z"/>
    </g>
  </g>
}

const bank_count = 6

// A bank of cloud is a row of billows, which are largest in its middle and thin out to wisps.
fn cloud_bank(index: Int) -> Text {
  var rng = random.new(index + 52)
  y = 292.0 + 86.0 * F64(index)
  half = 290.0 + 46.0 * F64(index)
  center = middle + if index % 2 == 0 { -96.0 } else { 112.0 }

  var path = "M {point(center - half, y).svg()}", across = -1.0
  while across < 1.0 {
    step = 26.0 + fullness(across) * (40.0 + 76.0 * rng.float())
    across = min(across + step / half, 1.0)
    lift = fullness(across) * (92.0 + jitter(edit rng, 16.0))
    radius = (step * 0.64).to_fixed(1)
    path.add(" A {radius} {radius} 0 0 1 {point(center + across * half, y - lift).svg()}")
  }

  "{path} Q {point(center, y + 60.0).svg()} {point(center - half, y).svg()} Z"
}

// This is 1 in the middle of a bank, and falls away to 0 at its ends, which are at -1 and 1.
fn fullness(across: F64) -> F64 { (1.0 - across * across).pow(1.4) }

pub view Cloud(is_lifted: Bool) {
  <g class="cloud" class.lifted={is_lifted} aria-hidden="true">
    <linearGradient id="billow" x1="0" y1="0" x2="0" y2="1">
      <stop offset="0" class="billow-top"/>
      <stop offset="0.7" class="billow-belly"/>
      <stop offset="1" class="billow-base"/>
    </linearGradient>
    for index in 0..bank_count {
      <g class="bank"><path d={cloud_bank(index)} fill="url(#billow)"/></g>
    }
  </g>
}
