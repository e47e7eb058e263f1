// A mountain is a hidden trail and a deadline. The same grade and number always deal the same one.
import json { Json }
import random { Rng }

import ./par_method
import ./route { best_route }
import ./trail { Camp, Link, March, Trail, longest_march }

// The trail has `rows` switchbacks, each with one camp fewer than the last. `chains` is how many
// links end where another begins.
pub table Grade | title: Str | rows: Size | ropes: Size | slides: Size | chains: Size
    | scouts: Size {
  hill  | "Hill"  | 5 | 1 | 1 | 0 | 10
  fell  | "Fell"  | 6 | 1 | 2 | 0 | 14
  alp   | "Alp"   | 7 | 2 | 3 | 1 | 20
  giant | "Giant" | 8 | 3 | 3 | 2 | 25
}

pub Grade is Json

pub fn Grade.summit(self) -> Camp { @rows * (@rows + 1) / 2 - 1 }

pub const last_number = 999
pub type Number = Int where 1 <= it <= last_number
pub data MountainId is Json { grade: Grade, number: Number }

// The player always has at least this many scouts more than the par.
const spare_scouts = 2

pub const shortest_link = 5
pub const longest_link = 10

// A chain leaves a climber at least this many camps from its start.
pub const shortest_chain = 2

pub type Mountain {
  pub readonly id: MountainId,
  pub readonly trail: Trail,
  pub readonly best: List<March>,
  pub readonly deadline: Size,
  // How many scouts the par method needed to map it.
  pub readonly par: Size,
}
  // The summit can always be reached in time.
  claim @trail.finish(@best) == @trail.summit() and @best.size <= @deadline
  // The deadline is tight, with no day to spare.
  claim every marches: List<March> {
    if @trail.finish(marches) == @trail.summit() { marches.size >= @deadline }
  }
  claim @par + spare_scouts <= @id.grade.scouts

// Lays trails at random until one makes a good puzzle.
pub fn Mountain.deal(id: MountainId) -> Mountain {
  claim result.id == id

  var rng = random.stream(id.number, Int(id.grade))
  loop {
    trail = random_trail(id.grade, edit rng) else continue
    mountain = Mountain.of(id, trail) else continue
    if mountain.is_worth_climbing() { return mountain }
  }
}

// This is none unless the summit can be reached, and the par method can map the trail with scouts
// to spare.
pub fn Mountain.of(id: MountainId, trail: Trail) -> Mountain? {
  claim if result is some(mountain) { mountain.id == id }

  best = try best_route(trail)
  survey =
    try par_method.survey(trail.summit(), trail.links().size, marches => trail.finish(marches))
  par = survey.scouts.size
  if not survey.map.acts_like(trail) or par + spare_scouts > id.grade.scouts { return none }

  Mountain { id, trail, deadline: best.size, best, par }
}

// The deadline needs a rope, and can't be met by just marching flat out. Nor is the last climb much
// shorter, or the map much quicker to make, than others of its grade.
fn Mountain.is_worth_climbing(self) -> Bool {
  days_on_foot = @trail.summit().ceil_div(longest_march)
  flat_out: List<March> = List.filled(@deadline, longest_march)

  @id.grade.rows - 2 <= @deadline < days_on_foot
    and @trail.finish(flat_out) != @trail.summit()
    and @par + 2 * spare_scouts >= @id.grade.scouts
}

fn random_trail(grade: Grade, edit rng: Rng) -> Trail? {
  summit = grade.summit()
  var trail = Trail(summit)
  for index in 0..grade.ropes + grade.slides {
    length = shortest_link + rng.below(longest_link - shortest_link + 1)
    low = 1 + rng.below(summit - 1 - length)
    link = if index < grade.ropes {
      Link { from: low, to: low + length }
    } else {
      Link { from: low + length, to: low }
    }

    if not trail.add(link) { return none }
  }

  if is_legible(trail, grade) { trail } else { none }
}

// No two links end at one camp. Whatever chain follows, a rope leaves a climber well above its
// start and a slide well below, so that the postcards tell ropes from slides.
fn is_legible(trail: Trail, grade: Grade) -> Bool {
  links = trail.links()

  links.count(link => not trail.is_quiet(link.to)) == grade.chains
    and Set.of(links.map(link => link.to)).size == links.size
    and links.all(link => {
      gain = trail.rest(link.from) - link.from
      if link.is_rope() { gain >= shortest_chain } else { gain <= -shortest_chain }
    })
}
