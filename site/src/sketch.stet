// How the guide looks for a possible trail. A giant has some 10^11 ways to lay its links, so she
// can't try them all. She sketches one link at a time, where a clue shows that one is missing.
import random { Rng }

import ./camp_set { CampSet }
import ./mountain { Grade, longest_link, shortest_link }
import ./trail { Camp, Link, March, Trail, base_camp }

// A climber who makes these marches from one camp finishes at another, or else doesn't.
pub data Clue { from: Camp, marches: List<March>, camp: Camp, is_reached: Bool = true }

// Part of a trail. The links that are still to come can begin only at the open camps.
pub data Sketch {
  trail: Trail,
  open: CampSet,
  ropes_left: Size,
  slides_left: Size,
  may_chain: Bool,
}

pub fn Sketch.new(grade: Grade) -> Sketch {
  var open = CampSet()
  for camp in base_camp + 1..grade.summit() { open = open.plus(camp) }

  Sketch {
    trail: Trail(grade.summit()),
    open,
    ropes_left: grade.ropes,
    slides_left: grade.slides,
    may_chain: grade.chains > 0,
  }
}

fn Sketch.links_left(self) -> Int { @ropes_left + @slides_left }

// The sketch with one more link, unless no possible trail could have them all.
pub fn Sketch.with_link(self, from: Camp, to: Int) -> Sketch? {
  is_rope = to > from
  if (if is_rope { @ropes_left } else { @slides_left }) == 0 { return none }
  if not (base_camp < to < @trail.summit()) { return none }
  if not @may_chain and not @trail.is_quiet(to) { return none }

  var trail = copy @trail
  if not trail.add(Link { from, to }) { return none }
  Sketch {
    trail,
    open: if @may_chain { @open.minus(from) } else { @open.minus(from).minus(to) },
    ropes_left: @ropes_left - Int(is_rope),
    slides_left: @slides_left - Int(not is_rope),
    may_chain: @may_chain,
  }
}

// Work is counted and not timed, so that every device comes to the same finding. A unit is about
// one day of one climb.
pub data Effort {
  work_left: Int,
  rng: Rng,
  // Working upward rules trails out soonest. Wandering finds more varied ones, but is too slow for
  // more than three links.
  is_wandering: Bool = false,
}

const work_per_sketch = 50

pub type Finding = found(Trail) | impossible | gave_up

// Looks for a way to finish the sketch, on which every clue holds.
pub fn Sketch.finish(take self, clues: [Clue], edit effort: Effort) -> Finding {
  if effort.work_left <= 0 { return :gave_up }
  effort.work_left -= work_per_sketch

  // For each clue that doesn't hold yet, the camps where a missing link could be to blame.
  var blames = List<CampSet>(), visited = CampSet()
  for clue in clues {
    effort.work_left -= clue.marches.size + 2
    (camp, nights) = walk(@trail, clue)
    visited = visited.union(nights)
    if (camp == clue.camp) == clue.is_reached { continue }

    blame = nights.within(@open)
    if @links_left() == 0 or blame.is_empty() { return :impossible }
    if @links_left() == 1 { @open = blame }
    blames.push(blame)
  }

  if @links_left() == 0 { return :found(@trail) }

  // A link begins at one of these, so each is tried in turn and then closed.
  starts = blames.min_by(blame => blame.size()) else copy @open
  while pick(starts.within(@open), visited, edit effort) is some(from) {
    if can_cover(blames, CampSet().plus(from), @open.minus(from), @links_left() - 1, edit effort) {
      finding = @finish_from(from, clues, edit effort)
      if finding is not :impossible { return finding }
    }

    @open = @open.minus(from)
  }

  :impossible
}

// The same, with a link that begins at this camp.
fn Sketch.finish_from(self, from: Camp, clues: [Clue], edit effort: Effort) -> Finding {
  turn = effort.rng.below(gains.size)
  for index in 0..gains.size {
    sketch = @with_link(from, from + gains[(turn + index) % gains.size]) else continue
    finding = sketch.finish(clues, edit effort)
    if finding is not :impossible { return finding }
  }

  :impossible
}

// How far up a link can lead.
const gains: List<Int> = List
  .filled_by(longest_link - shortest_link + 1, extra => shortest_link + extra)
  .flat_map(length => [length, -length])

// Where the clue's climber finishes, and every camp where they spend a night.
fn walk(trail: Trail, clue: Clue) -> (Camp, CampSet) {
  var camp = clue.from, nights = CampSet()
  for march in clue.marches {
    camp = trail.after(camp, march)
    nights = nights.plus(camp)
  }

  (camp, nights)
}

// A link at a camp that nobody visits upsets no clue, so those come first.
fn pick(camps: CampSet, visited: CampSet, edit effort: Effort) -> Camp? {
  if camps.is_empty() { return none }
  unvisited = camps.outside(visited)
  if not unvisited.is_empty() { return unvisited.nth(effort.rng.below(unvisited.size())) }
  camps.nth(if effort.is_wandering { effort.rng.below(camps.size()) } else { 0 })
}

// Whether each blame can be given a link, by those at the chosen camps and `spare` more.
fn can_cover(
  blames: [CampSet],
  chosen: CampSet,
  open: CampSet,
  spare: Int,
  edit effort: Effort,
) -> Bool {
  effort.work_left -= 2
  first = blames.find_where(blame => blame.within(chosen).is_empty()) else return true
  if spare == 0 { return false }

  var untried = open
  while blames[first].within(untried).lowest() is some(camp) {
    untried = untried.minus(camp)
    if can_cover(blames[first + 1..], chosen.plus(camp), untried, spare - 1, edit effort) {
      return true
    }
  }

  false
}
