import random

import ./game { Postcard }
import ./model { any_trail, plain_trail, possible_trails }
import ./mountain { Mountain, MountainId, last_number }

fn search(grade: Grade, postcards: [Postcard], work: Int, is_wandering: Bool = false) -> Finding {
  clues = postcards.map(card => Clue { from: base_camp, marches: card.marches, camp: card.camp })
  var effort = Effort { work_left: work, rng: random.new(1), is_wandering }
  Sketch(grade).search(clues, edit effort)
}

// The model's words, and the proofs', have to agree on which trails suit a grade.
fn is_suitable(trail: Trail, grade: Grade) -> Bool {
  tested claim result == suits(trail, grade)

  plain_trail(trail).suits(grade)
}

// The guide is proved right about every possible trail, so all that she states rests on this.
test "every mountain's own trail is a possible one" {
  set_time_limit(120s)
  grade = each(Grade.hill, :fell, :alp, :giant)
  for number in 1..=last_number {
    expect is_suitable(Mountain.deal(MountainId { grade, number }).trail, grade)
  }
}

test "a possible trail is found on any grade" (grade: Grade, seed: Int, may_wander: Bool) {
  var rng = random.new(seed)
  is_wandering = may_wander and grade.ropes + grade.slides <= 3
  postcards = any_trail(grade, edit rng).any_postcards(rng.between(0, 6), 1, 5, edit rng)
  expect search(grade, postcards, 100_000_000, is_wandering: is_wandering) is :found(trail)
    and plain_trail(trail).suits(grade)
    and plain_trail(trail).gives(postcards)
}

test "a search finds nothing just when no trail gives the postcards" (seed: Int) {
  var rng = random.new(seed)
  postcards = any_trail(:hill, edit rng).any_postcards(2, 1, 6, edit rng)
    + any_trail(:hill, edit rng).any_postcards(2, 1, 6, edit rng)
  expect (search(:hill, postcards, 100_000_000) is :impossible)
    == possible_trails(:hill, postcards).is_empty()
}

test "only an alp or a giant has a chain" {
  // No one link is 2 long, but a rope and then a slide can be.
  postcards: List<Postcard> = [Postcard { marches: [2], camp: 4 }]
  expect search(each(Grade.hill, :fell), postcards, 100_000_000) is :impossible
  expect search(each(Grade.alp, :giant), postcards, 100_000_000) is :found(_)
}

test "a search that runs out of work doesn't call its trail impossible" {
  expect search(:giant, [Postcard { marches: [4, 4], camp: 3 }], 100) is :gave_up
}
