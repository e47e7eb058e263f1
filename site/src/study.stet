// What the guide makes of the postcards: which camps are settled, and which are in doubt.
import random

import ./game { Postcard }
import ./mountain { Grade }
import ./sketch { Clue, Effort, Sketch, suits }
import ./trail { Camp, Trail, a_climb_ends_at_rest, a_climb_goes_on, base_camp }

// How much work she does before she passes over the rest. An alp or a giant gets about half a
// second of a laptop's time, which leaves room for a phone. The others need far less, and get all
// that they need.
table patience(grade: Grade) -> Int {
  :hill or :fell => Int.max_value()
  :alp or :giant => 200_000_000
}

// Every camp gets a glance and then a look, so that one hard camp can't hide the easy ones.
const glance = 100_000
const look = 1_000_000

// To vary a trail, she lays a few of its links afresh.
const variations = 50
const links_varied = 3

pub type Study {
  // For each camp that she knows to be settled, where a climber ends the night.
  pub readonly rests: List<Camp?>,
  // The possible trails that she has thought of.
  pub readonly trails: List<Trail> = [],
  // These two hold all that she knows, for each search to start from.
  start: Sketch,
  clues: List<Clue> = [],
  effort: Effort,
}

pub spec fn is_possible(trail: Trail, grade: Grade, postcards: [Postcard]) -> Bool {
  suits(trail, grade) and every card in postcards { trail.finish(card.marches) == card.camp }
}

// Whether all that she has settled is true of this trail.
pub spec fn Study.is_true_of(self, trail: Trail) -> Bool {
  @rests.size == trail.summit() + 1
    and every camp, rest in @rests { rest is none or rest == trail.rest(camp) }
}

spec fn Study.admits(self, trail: Trail) -> Bool {
  @is_true_of(trail) and @start.can_become(trail, @clues)
}

pub fn Study.of(grade: Grade, postcards: [Postcard], work: Int? = none) -> Study {
  claim every trail: Trail {
    if is_possible(trail, grade, postcards) { result.is_true_of(trail) }
  }

  var study = Study {
    rests: List.filled(grade.summit() + 1, none),
    start: Sketch(grade),
    effort: Effort { work_left: work else patience(grade), rng: random.new(1) },
  }

  study.settle(base_camp, base_camp)
  study.settle(grade.summit(), grade.summit())
  var long_clues = List<Clue>()
  for card in postcards {
    invariant every trail: Trail {
      if is_possible(trail, grade, postcards) {
        study.admits(trail) and every clue in long_clues { clue.holds_on(trail) }
      }
    }

    prove every trail: Trail {
      if is_possible(trail, grade, postcards) {
        card.camp <= trail.summit() and trail.is_quiet(card.camp)
      }
    } by {
      a_climb_ends_at_rest(trail, card.marches, base_camp)
    }

    study.settle(card.camp, card.camp)
    clue = clue_from(card, postcards)
    if clue.marches is [march] {
      study.settle(study.start.trail.stop(clue.from, march), card.camp)
    } else {
      long_clues.push(clue)
    }
  }

  // Single marches are worked through alone at first, so that no long list can get in their way.
  study.think()
  if not long_clues.is_empty() {
    study.trails = []
    study.clues.append(long_clues.sorted_by(clue => clue.marches.size))
    study.think()
  }

  study
}

// Whether two of her trails leave a climber at this camp in different places.
pub fn Study.is_in_doubt(self, camp: Camp) -> Bool {
  @trails.any(trail => trail.rest(camp) != @trails[0].rest(camp))
}

// If a list goes on from another card's, then its scout went on from that card's camp.
fn clue_from(card: Postcard, postcards: [Postcard]) -> Clue {
  claim every trail: Trail {
    if every other in postcards { trail.finish(other.marches) == other.camp } {
      result.holds_on(trail) == (trail.finish(card.marches) == card.camp)
    }
  }

  claim result.is_reached and result.camp == card.camp

  var clue = Clue { from: base_camp, marches: card.marches, camp: card.camp }
  for other in postcards {
    days_left = card.marches.size - other.marches.size
    if 0 < days_left < clue.marches.size and card.marches[..other.marches.size] == other.marches {
      prove every trail: Trail {
        trail.finish(card.marches)
          == trail.finish(card.marches[other.marches.size..], from: trail.finish(other.marches))
      } by {
        a_climb_goes_on(trail, card.marches, other.marches.size, base_camp)
      }

      clue = Clue { from: other.camp, marches: card.marches[other.marches.size..], camp: card.camp }
    }
  }

  clue
}

// Nothing begins where a climber ends the night, so that settles a second camp.
fn Study.settle(edit self, camp: Camp, rest: Camp) {
  claim every trail: Trail {
    if (old self).admits(trail) and camp <= trail.summit() and trail.rest(camp) == rest {
      @admits(trail)
    }
  }

  if camp != rest and @rests[camp] is none { @clues.insert(0, night_at(camp, rest)) }
  @rests[camp] = rest
  @rests[rest] = rest
  @start.close(rest)
}

fn night_at(camp: Camp, rest: Camp) -> Clue {
  claim result.is_reached and result.camp == rest
  claim every trail: Trail {
    if camp <= trail.summit() {
      trail.finish(result.marches, from: result.from) == trail.rest(camp)
    }
  }

  Clue { from: camp - 1, marches: [1], camp: rest }
}

fn Study.think(edit self) {
  claim every trail: Trail {
    if (old self).admits(trail) { @admits(trail) }
  }

  @go_over_camps(glance)
  @vary_trails()
  @go_over_camps(look)
  @vary_trails()
  @go_over_camps(@effort.work_left)
}

// Each camp is compared with her first trail, or with bare ground if she has none. It's settled if
// no possible trail differs there, and one that does puts it in doubt.
fn Study.go_over_camps(edit self, work: Int) {
  claim every trail: Trail {
    if (old self).admits(trail) { @admits(trail) }
  }

  if @trails.is_empty() { _ = @rules_out(copy @start, [], work / 2) }

  for camp in base_camp + 1..@rests.size {
    if @rests[camp] is not none or @is_in_doubt(camp) { continue }
    rest = @trails.first()?.rest(camp) else camp
    differs = Clue { ..night_at(camp, rest), is_reached: false }
    if @rules_out(copy @start, [differs], work) { @settle(camp, rest) }
  }
}

fn Study.vary_trails(edit self) {
  claim every trail: Trail {
    if (old self).admits(trail) { @admits(trail) }
  }

  @effort.is_wandering = true
  for _ in 0..variations {
    links = (@effort.rng.choice(@trails) else break).links()
    var sketch = copy @start
    for link in @effort.rng.sample(links, max(links.size - links_varied, 0)) {
      sketch = sketch.with_link(link.from, link.to) else panic("these links were on one trail")
    }

    _ = @rules_out(sketch, [], look / 2)
  }

  @effort.is_wandering = false
}

// Whether she can show, with this much work, that no possible trail fits the sketch and the
// suppositions. If she finds one, she keeps it.
fn Study.rules_out(edit self, take sketch: Sketch, suppositions: [Clue], work: Int) -> Bool {
  claim identical(self, Study { ..old self, trails: @trails, effort: @effort })
  claim if result {
    every trail: Trail {
      if (old sketch).can_become(trail, @clues) {
        any clue in suppositions { not clue.holds_on(trail) }
      }
    }
  }

  held_back = max(@effort.work_left - work, 0)
  @effort.work_left -= held_back
  finding = sketch.search(suppositions + @clues, edit @effort)
  @effort.work_left += held_back

  if finding is :found(trail) { @trails.push(trail) }
  finding is :impossible
}
