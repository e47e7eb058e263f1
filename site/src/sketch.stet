// How the guide looks for a possible trail. A giant has some 10^11 ways to lay its links, so she
// can't try them all. She sketches one link at a time, where a clue shows that one is missing.
import random { Rng }

import ./camp_set { CampSet, most_camps }
import ./mountain { Grade, longest_link, shortest_link }
import ./trail {
  Camp, Link, March, Trail, a_part_leads_the_same_way, a_real_link_closes_no_loop, base_camp,
}

part sketch_lemmas

// A climber who makes these marches from one camp finishes at another, or else doesn't.
pub data Clue { from: Camp, marches: List<March>, camp: Camp, is_reached: Bool = true }

pub spec fn Clue.holds_on(self, trail: Trail) -> Bool {
  (trail.finish(@marches, from: @from) == @camp) == @is_reached
}

// Part of a trail. The links that are still to come can begin only at the open camps.
pub data Sketch {
  trail: Trail,
  open: CampSet,
  ropes_left: Size,
  slides_left: Size,
  may_chain: Bool,
}

// How far up the link at this camp leads, which is 0 if there's none.
spec fn gain(trail: Trail, camp: Int) -> Int {
  if 0 <= camp <= trail.summit() { trail.next(camp) - camp } else { 0 }
}

spec fn is_in(camps: CampSet, camp: Int) -> Bool { 0 <= camp < most_camps and camps.has(camp) }

spec fn ropes_at(trail: Trail, camps: CampSet) -> Int {
  range_list(0, most_camps).count(camp => is_in(camps, camp) and gain(trail, camp) > 0)
}

spec fn slides_at(trail: Trail, camps: CampSet) -> Int {
  range_list(0, most_camps).count(camp => is_in(camps, camp) and gain(trail, camp) < 0)
}

spec fn links_at(trail: Trail, camps: CampSet) -> Int {
  ropes_at(trail, camps) + slides_at(trail, camps)
}

spec fn has_link_at(trail: Trail, camps: CampSet) -> Bool {
  any camp: Camp { camps.has(camp) and gain(trail, camp) != 0 }
}

// A Trail never has a loop, or a link that begins at either end.
spec fn is_well_laid(trail: Trail, may_chain: Bool) -> Bool {
  every camp in 0..=trail.summit() {
    trail.is_quiet(camp)
      or ((5 <= gain(trail, camp) <= 10 or -10 <= gain(trail, camp) <= -5)
        and base_camp < trail.next(camp) < trail.summit()
        and (may_chain or trail.is_quiet(trail.next(camp))))
  }
}

// Whether the trail is a possible one, before any postcard has come.
pub spec fn suits(trail: Trail, grade: Grade) -> Bool {
  trail.summit() == grade.summit()
    and is_well_laid(trail, grade is :alp | :giant)
    and range_list(0, most_camps).count(camp => gain(trail, camp) > 0) == grade.ropes
    and range_list(0, most_camps).count(camp => gain(trail, camp) < 0) == grade.slides
}

// Whether the sketch can be completed as this trail.
pub spec fn Sketch.allows(self, trail: Trail) -> Bool {
  trail.summit() == @trail.summit()
    and is_well_laid(trail, @may_chain)
    and ropes_at(trail, @open) == @ropes_left
    and slides_at(trail, @open) == @slides_left
    and every camp in 0..=trail.summit() {
      @trail.next(camp) == if @open.has(camp) { camp } else { trail.next(camp) }
    }
}

// The same, with every clue holding on it.
pub spec fn Sketch.can_become(self, trail: Trail, clues: [Clue]) -> Bool {
  @allows(trail) and every clue in clues { clue.holds_on(trail) }
}

pub fn Sketch.new(grade: Grade) -> Sketch {
  claim result.trail.summit() == grade.summit()
  claim every trail: Trail {
    if suits(trail, grade) { result.allows(trail) }
  }

  var open = CampSet()
  for camp in base_camp + 1..grade.summit() {
    invariant every other: Camp { open.has(other) == (base_camp < other < camp) }

    open = open.plus(camp)
  }

  prove every trail: Trail {
    if suits(trail, grade) {
      ropes_at(trail, open) == grade.ropes and slides_at(trail, open) == grade.slides
    }
  } by {
    count_same(
      range_list(0, most_camps),
      at => gain(trail, at) > 0,
      at => is_in(open, at) and gain(trail, at) > 0,
    )
    count_same(
      range_list(0, most_camps),
      at => gain(trail, at) < 0,
      at => is_in(open, at) and gain(trail, at) < 0,
    )
  }

  Sketch {
    trail: Trail(grade.summit()),
    open,
    ropes_left: grade.ropes,
    slides_left: grade.slides,
    may_chain: grade.chains > 0,
  }
}

fn Sketch.links_left(self) -> Int { @ropes_left + @slides_left }

// Says that no link is still to come at this camp.
pub fn Sketch.close(edit self, camp: Camp) {
  require camp < most_camps
  claim identical(self, Sketch { ..old self, open: (old @open).minus(camp) })
  claim every trail: Trail {
    if (old self).allows(trail) and (camp > trail.summit() or trail.is_quiet(camp)) {
      @allows(trail)
    }
  }

  spec before = self
  @open = @open.minus(camp)
  prove every trail: Trail {
    if before.allows(trail) and gain(trail, camp) == 0 { @allows(trail) }
  } by {
    closing_counts(trail, before.open, camp)
  }
}

// Says that the last link begins at one of these open camps.
fn Sketch.narrow(edit self, camps: CampSet) {
  proved require @links_left() == 1 and every camp: Camp {
    if camps.has(camp) { @open.has(camp) }
  }

  claim identical(self, Sketch { ..old self, open: camps })
  claim every trail: Trail {
    if (old self).allows(trail) and has_link_at(trail, camps) { @allows(trail) }
  }

  spec before = self
  @open = camps
  prove every trail: Trail {
    if before.allows(trail) and has_link_at(trail, camps) { @allows(trail) }
  } by {
    the_last_link(trail, before.open, camps)
    same_links_count_alike(trail, before.open, camps)
  }
}

// The sketch with one more link, unless no possible trail could have them all.
pub fn Sketch.with_link(self, from: Camp, to: Int) -> Sketch? {
  claim every trail: Trail {
    if @allows(trail) and @open.has(from) and from != to and from + gain(trail, from) == to {
      result is some(sketch) and sketch.allows(trail)
    }
  }

  prove every trail: Trail {
    if @allows(trail) and @open.has(from) and from != to and from + gain(trail, from) == to {
      @trail.rest(to) != from
        and ropes_at(trail, @open.minus(from)) == @ropes_left - Int(to > from)
        and slides_at(trail, @open.minus(from)) == @slides_left - Int(to < from)
        and (if to > from { @ropes_left } else { @slides_left }) > 0
    }
  } by {
    a_real_link_closes_no_loop(@trail, trail, from)
    closing_counts(trail, @open, from)
  }

  is_rope = to > from
  if (if is_rope { @ropes_left } else { @slides_left }) == 0 { return none }
  if not (base_camp < to < @trail.summit()) { return none }
  if not @may_chain and not @trail.is_quiet(to) { return none }

  var longer = copy @trail
  if not longer.add(Link { from, to }) { return none }
  var sketch = Sketch {
    trail: longer,
    open: @open.minus(from),
    ropes_left: @ropes_left - Int(is_rope),
    slides_left: @slides_left - Int(not is_rope),
    may_chain: @may_chain,
  }

  if not @may_chain { sketch.close(to) }
  sketch
}

// Work is counted and not timed, so that every device comes to the same finding. A unit is about
// one day of one climb.
pub data Effort {
  work_left: Int,
  rng: Rng,
  // Working upward rules trails out soonest. Wandering finds more varied ones, but is too slow for
  // more than three links.
  is_wandering: Bool = false,
}

const work_per_sketch = 50

pub type Finding = found(Trail) | impossible | gave_up

// Looks for a way to complete the sketch, on which every clue holds.
pub fn Sketch.search(take self, clues: [Clue], edit effort: Effort) -> Finding {
  claim if result is :impossible {
    every trail: Trail { not (old self).can_become(trail, clues) }
  }

  if effort.work_left <= 0 { return :gave_up }
  effort.work_left -= work_per_sketch

  // For each clue that doesn't hold yet, the camps where a missing link could be to blame.
  var blames = List<CampSet>(), visited = CampSet()
  spec first = self
  for clue in clues {
    invariant every trail: Trail {
      if first.can_become(trail, clues) { @allows(trail) and explains(trail, blames, @open) }
    }

    effort.work_left -= clue.marches.size + 2
    (camp, nights) = walk(@trail, clue)
    visited = visited.union(nights)
    if (camp == clue.camp) == clue.is_reached { continue }

    blame = nights.within(@open)
    prove every trail: Trail {
      if first.can_become(trail, clues) { has_link_at(trail, blame) and @links_left() > 0 }
    } by {
      links_are_counted(trail, @open)
    }

    if @links_left() == 0 or blame.is_empty() { return :impossible }
    if @links_left() == 1 { @narrow(blame) }
    blames.push(blame)
  }

  if @links_left() == 0 { return :found(@trail) }

  // A link begins at one of these, so each is tried in turn and then closed.
  starts = blames.min_by(blame => blame.size()) else copy @open
  prove every trail: Trail {
    if first.can_become(trail, clues) { has_link_at(trail, starts.within(@open)) }
  } by {
    links_are_counted(trail, @open)
  }

  while pick(starts.within(@open), visited, edit effort) is some(from) {
    invariant every trail: Trail {
      if first.can_become(trail, clues) {
        @allows(trail)
          and explains(trail, blames, @open)
          and has_link_at(trail, starts.within(@open))
      }
    }

    prove every trail: Trail {
      if @allows(trail) and gain(trail, from) != 0 {
        links_at(trail, @open.minus(from)) == @links_left() - 1
      }
    } by {
      closing_counts(trail, @open, from)
    }

    if can_cover(blames, CampSet().plus(from), @open.minus(from), @links_left() - 1, edit effort) {
      finding = @search_from(from, clues, edit effort)
      if finding is not :impossible { return finding }
    }

    prove every trail: Trail {
      if first.can_become(trail, clues) { gain(trail, from) == 0 }
    }

    @close(from)
  }

  :impossible
}

// Whether each blame has one of the trail's links, at one of these camps.
spec fn explains(trail: Trail, blames: [CampSet], camps: CampSet) -> Bool {
  every blame in blames { has_link_at(trail, blame.within(camps)) }
}

// Searches with a link that begins at this camp.
fn Sketch.search_from(self, from: Camp, clues: [Clue], edit effort: Effort) -> Finding {
  claim if result is :impossible and @open.has(from) {
    every trail: Trail {
      if @can_become(trail, clues) { gain(trail, from) == 0 }
    }
  }

  turn = effort.rng.below(gains.size)
  for index in 0..gains.size {
    invariant every trail: Trail {
      if @can_become(trail, clues) and @open.has(from) {
        every tried in 0..index { gain(trail, from) != gains[(turn + tried) % gains.size] }
      }
    }

    sketch = @with_link(from, from + gains[(turn + index) % gains.size]) else continue
    finding = sketch.search(clues, edit effort)
    if finding is not :impossible { return finding }
  }

  prove every trail: Trail {
    if @can_become(trail, clues) and @open.has(from) { gain(trail, from) == 0 }
  } by {
    if gain(trail, from) != 0 { every_gain_has_its_turn(turn, gain(trail, from)) }
  }

  :impossible
}

// How far up a link can lead.
const gains: List<Int> = List
  .filled_by(longest_link - shortest_link + 1, extra => shortest_link + extra)
  .flat_map(length => [length, -length])

// Where the clue's climber finishes, and every camp where they spend a night.
fn walk(trail: Trail, clue: Clue) -> (Camp, CampSet) {
  claim every whole: Trail {
    if trail.is_part_of(whole) and not has_link_at(whole, result.1) {
      whole.finish(clue.marches, from: clue.from) == result.0
    }
  }

  claim every night: Camp {
    if result.1.has(night) { night <= trail.summit() and trail.is_quiet(night) }
  }

  var camp = clue.from, nights = CampSet()
  for day, march in clue.marches {
    invariant every whole: Trail {
      if trail.is_part_of(whole) and not has_link_at(whole, nights) {
        whole.finish(clue.marches, from: clue.from) == whole.finish(clue.marches[day..], from: camp)
      }
    }

    prove every whole: Trail {
      if trail.is_part_of(whole) {
        whole.rest(trail.after(camp, march)) == whole.after(camp, march)
      }
    } by {
      a_part_leads_the_same_way(trail, whole, trail.stop(camp, march))
    }

    camp = trail.after(camp, march)
    nights = nights.plus(camp)
  }

  (camp, nights)
}

// A link at a camp that nobody visits upsets no clue, so those come first.
fn pick(camps: CampSet, visited: CampSet, edit effort: Effort) -> Camp? {
  claim if result is some(camp) {
    camps.has(camp)
  } else {
    every camp: Camp { not camps.has(camp) }
  }

  if camps.is_empty() { return none }
  unvisited = camps.outside(visited)
  if not unvisited.is_empty() { return unvisited.nth(effort.rng.below(unvisited.size())) }
  camps.nth(if effort.is_wandering { effort.rng.below(camps.size()) } else { 0 })
}

spec fn is_covered(
  trail: Trail,
  blames: [CampSet],
  chosen: CampSet,
  open: CampSet,
  spare: Int,
) -> Bool {
  links_at(trail, open) <= spare and every blame in blames {
    any camp: Camp {
      blame.has(camp) and (chosen.has(camp) or (open.has(camp) and gain(trail, camp) != 0))
    }
  }
}

// Whether each blame can be given a link, by those at the chosen camps and `spare` more.
fn can_cover(
  blames: [CampSet],
  chosen: CampSet,
  open: CampSet,
  spare: Int,
  edit effort: Effort,
) -> Bool {
  claim result or every trail: Trail { not is_covered(trail, blames, chosen, open, spare) }

  effort.work_left -= 2
  first = blames.find_where(blame => blame.within(chosen).is_empty()) else return true
  prove every trail: Trail {
    if is_covered(trail, blames, chosen, open, spare) {
      has_link_at(trail, blames[first].within(open)) and spare > 0
    }
  } by {
    links_are_counted(trail, open)
  }

  if spare == 0 { return false }

  var untried = open
  while blames[first].within(untried).lowest() is some(camp) {
    invariant every trail: Trail {
      if is_covered(trail, blames, chosen, open, spare) {
        is_covered(trail, blames, chosen, untried, spare)
      }
    }

    prove every trail: Trail {
      if is_covered(trail, blames, chosen, untried, spare) {
        if gain(trail, camp) == 0 {
          is_covered(trail, blames, chosen, untried.minus(camp), spare)
        } else {
          is_covered(trail, blames[first + 1..], chosen.plus(camp), untried.minus(camp), spare - 1)
        }
      }
    } by {
      closing_counts(trail, untried, camp)
    }

    untried = untried.minus(camp)
    if can_cover(blames[first + 1..], chosen.plus(camp), untried, spare - 1, edit effort) {
      return true
    }
  }

  false
}
