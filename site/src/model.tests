// Possible trails by the README's words, with none of the guide's code. It's slow and plain.
import random { Rng }

import ./game { Postcard }
import ./mountain { Grade }
import ./trail { March, Trail }

// For each camp, where its link ends, or else the camp itself.
pub data PlainTrail { ends: List<Int> }

pub fn plain_trail(trail: Trail) -> PlainTrail {
  PlainTrail { ends: List.filled_by(trail.summit() + 1, camp => Int(trail.next(camp))) }
}

// This is -1 if the links go round in a circle.
pub fn PlainTrail.rest(self, from: Int) -> Int {
  var camp = from
  for _ in 0..@ends.size {
    if @ends[camp] == camp { return camp }
    camp = @ends[camp]
  }

  -1
}

pub fn PlainTrail.final_camp(self, marches: [March]) -> Int {
  var camp = 0
  for march in marches { camp = @rest(min(camp + march, @ends.size - 1)) }
  camp
}

pub fn PlainTrail.gives(self, postcards: [Postcard]) -> Bool {
  postcards.all(card => @final_camp(card.marches) == card.camp)
}

pub fn PlainTrail.suits(self, grade: Grade) -> Bool {
  summit = grade.summit()
  var ropes = 0, slides = 0
  for from, to in @ends {
    if to == from { continue }
    if to > from { ropes += 1 } else { slides += 1 }
    if not (5 <= (to - from).abs() <= 10 and 0 < from < summit and 0 < to < summit) { return false }
    if @rest(from) < 0 or (grade is :hill | :fell and @ends[to] != to) { return false }
  }

  @ends.size == summit + 1 and (ropes, slides) == (grade.ropes, grade.slides)
}

fn bare(grade: Grade) -> PlainTrail {
  PlainTrail { ends: List.filled_by(grade.summit() + 1, camp => camp) }
}

// Every trail that gives these postcards. There are too many to list on an alp or a giant.
pub fn possible_trails(grade: Grade, postcards: [Postcard]) -> List<PlainTrail> {
  var laid = bare(grade), found = List<PlainTrail>()
  lay_from(1, grade.ropes, grade.slides, edit laid, grade, postcards, edit found)
  found
}

fn lay_from(
  lowest: Int,
  ropes: Int,
  slides: Int,
  edit laid: PlainTrail,
  grade: Grade,
  postcards: [Postcard],
  edit found: List<PlainTrail>,
) {
  if ropes + slides == 0 {
    if laid.suits(grade) and laid.gives(postcards) { found.push(laid) }
    return
  }

  for from in lowest..grade.summit() {
    for to in max(from - 10, 1)..min(from + 11, grade.summit()) {
      (ropes_left, slides_left) = (ropes - Int(to > from), slides - Int(to < from))
      if (to - from).abs() < 5 or ropes_left < 0 or slides_left < 0 { continue }
      laid.ends[from] = to
      lay_from(from + 1, ropes_left, slides_left, edit laid, grade, postcards, edit found)
    }

    laid.ends[from] = from
  }
}

// Any trail that suits the grade, including those that would never be dealt.
pub fn any_trail(grade: Grade, edit rng: Rng) -> PlainTrail {
  loop {
    var laid = bare(grade)
    for _ in 0..grade.ropes + grade.slides {
      from = rng.between(1, grade.summit() - 1)
      to = from + rng.between(-10, 10)
      if 0 <= to <= grade.summit() { laid.ends[from] = to }
    }

    if laid.suits(grade) { return laid }
  }
}

pub fn PlainTrail.postcard(self, marches: [March]) -> Postcard {
  Postcard { marches, camp: @final_camp(marches) }
}

// The postcards of `count` scouts, who each have from `shortest` to `longest` marches.
pub fn PlainTrail.any_postcards(
  self,
  count: Int,
  shortest: Int,
  longest: Int,
  edit rng: Rng,
) -> List<Postcard> {
  List.filled_by(count, _ => {
    marches: List<March> = List.filled_by(rng.between(shortest, longest), _ => rng.between(1, 4))
    @postcard(marches)
  })
}

// For each camp, where a climber ends the night, if that's the same on all of these trails.
pub fn settled_on(trails: [PlainTrail]) -> List<Int?> {
  first = trails[0]
  List.filled_by(first.ends.size, camp => {
    rest = first.rest(camp)
    if trails.all(trail => trail.rest(camp) == rest) { some(rest) } else { none }
  })
}
