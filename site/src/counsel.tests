import random { Rng }

import ./game { Game }
import ./lines
import ./model { PlainTrail, any_trail, plain_trail, possible_trails, settled_on }
import ./mountain { Grade, Mountain, MountainId, Number, last_number }
import ./trail { trail_with }

// The question on a grade's first mountain, after these scouts and with these links on the map.
fn first(grade: Grade, scouts: [List<March>], links: [(Camp, Camp)]) -> Question {
  hidden = plain_trail(Mountain.deal(MountainId { grade, number: 1 }).trail)
  postcards = scouts.map(marches => hidden.postcard(marches))
  Question { grade, postcards, map: trail_with(grade.summit(), links).rests() }
}

fn leads(from: Camp, to: Camp) -> Answer { :draw(Link { from, to }) }

fn tells_apart(trails: [PlainTrail], marches: [March]) -> Bool {
  1 <= marches.size <= 12
    and trails.any(trail => trail.final_camp(marches) != trails[0].final_camp(marches))
}

test "she has a wrong link erased, then the real ones drawn, and then calls the map true" {
  scouts: List<List<March>> = [[2, 4], [2]]
  expect answer(first(:hill, scouts, [(3, 10)])) == :erase(3)
  expect answer(first(:hill, scouts, [])) == leads(2, 9)
  expect answer(first(:hill, scouts, [(2, 9)])) == leads(13, 6)
  expect answer(first(:hill, scouts, [(2, 9), (13, 6)])) == :true_map
}

test "a map that fits every card isn't called true or wrong, while it may be either" {
  question = first(:hill, [[2, 4], [2, 1]], [(3, 10)])
  trails = possible_trails(:hill, question.postcards)
  expect trails.size == 23 and 0 < trails.count(trail => trail.ends[3] == 10) < 23
  expect answer(question) is :scout(marches) and tells_apart(trails, marches)
}

test "with no scout left, she names the lowest camp in doubt" {
  expect answer(first(:hill, List.filled(9, [1]), [])) is :scout(_)
  expect answer(first(:hill, List.filled(10, [1]), [])) == :in_doubt(2)
}

test "two cards can settle a camp that neither does alone" {
  expect answer(first(:fell, [[4, 3], [3, 4]], [])) == leads(7, 2)
}

test "she says where a chain ends, and doesn't call its first link wrong" {
  expect answer(first(:alp, [[1], [1, 4]], each([], [(5, 14)]))) == leads(5, 9)
  expect answer(first(:giant, [[4, 4, 4], [4, 4, 4, 2]], [])) == leads(14, 19)
}

test "a link at a chain's end is erased first, so that what she says can be drawn" {
  expect answer(first(:alp, [[1], [1, 4]], [(9, 5)])) == :erase(9)
}

test "with no time to think, she reads the single marches and otherwise can't tell" {
  question = first(:alp, [[1], [1, 4]], [])
  study = Study.of(:alp, question.postcards, work: 0)
  expect answer_from(study, question) == leads(5, 9)
  expect answer_from(study, first(:alp, [[1], [1, 4]], [(5, 9)])) == :cannot_tell
}

test "no list tells trails apart if they differ only behind a wall of slides" {
  wall: List<(Camp, Camp)> = [(6, 1), (7, 1), (8, 1), (9, 1)]
  expect telling_list([trail_with(27, wall + [(12, 20)]), trail_with(27, wall + [(13, 20)])])
    is none
  expect telling_list([trail_with(35, [(34, 29)]), trail_with(35, [(34, 28)])])?.size == 9
}

// Some of the real links, some that go straight to a chain's end, and a few guesses.
fn any_map(hidden: PlainTrail, edit rng: Rng) -> Trail {
  summit = hidden.ends.size - 1
  var map = Trail(summit)
  for _ in 0..max(rng.between(-2, 2), 0) {
    _ = map.add(Link { from: rng.below(summit), to: rng.below(summit + 1) })
  }

  for from, end in hidden.ends {
    to = if rng.chance(0.5) { end } else { hidden.rest(from) }
    if rng.chance(0.8) { _ = map.add(Link { from, to }) }
  }

  map
}

fn any_question(grade: Grade, hidden: PlainTrail, edit rng: Rng) -> (Question, PlainTrail) {
  scouts = min(rng.between(0, grade.scouts + 3), grade.scouts)
  postcards = hidden.any_postcards(scouts, 1, rng.between(1, 12), edit rng)
  map = any_map(hidden, edit rng)
  (Question { grade, postcards, map: map.rests() }, plain_trail(map))
}

test "on a hill or a fell, she gives the first answer that applies" (is_fell: Bool, seed: Int) {
  set_time_limit(120s)
  grade = if is_fell { Grade.fell } else { :hill }
  var rng = random.new(seed)
  (question, map) = any_question(grade, any_trail(grade, edit rng), edit rng)
  trails = possible_trails(grade, question.postcards)
  settled = settled_on(trails)
  camps = List.filled_by(settled.size, camp => camp)

  erasable = camps.first_where(camp => {
    map.ends[camp] != camp and trails.all(trail => trail.ends[camp] == camp)
  })

  drawable = camps.first_where(camp => settled[camp] is some(rest) and rest != map.rest(camp))
  if erasable is some(camp) {
    expect answer(question) == :erase(camp)
  } else if drawable is some(camp) {
    expect answer(question) == leads(camp, trails[0].rest(camp))
  } else if settled.find(none) is some(camp) {
    if question.postcards.size < grade.scouts {
      expect answer(question) is :scout(marches) and tells_apart(trails, marches)
    } else {
      expect answer(question) == :in_doubt(camp)
    }
  } else {
    expect answer(question) == :true_map
  }
}

test "on an alp or a giant, all that she says is true" (is_giant: Bool, seed: Int) {
  set_time_limit(120s)
  grade = if is_giant { Grade.giant } else { :alp }
  var rng = random.new(seed)
  hidden = any_trail(grade, edit rng)
  (question, map) = any_question(grade, hidden, edit rng)
  study = Study.of(grade, question.postcards, work: 10.pow(rng.between(3, 7)))
  trails = study.trails.map(plain_trail)
  match answer_from(study, question) {
    :erase(camp) => expect hidden.ends[camp] == camp and map.ends[camp] != camp
    :draw(link) => expect hidden.rest(link.from) == link.to and map.rest(link.from) != link.to
    :true_map => expect settled_on([hidden, map]).all(rest => rest is not none)
    :scout(marches) =>
      expect tells_apart(trails, marches) and question.postcards.size < grade.scouts
    :in_doubt(camp) => expect settled_on(trails)[camp] is none
    :cannot_tell => expect trails.is_empty() or not settled_on(trails).has(none)
  }
}

// Does just what she says until she calls the map true, and returns how many scouts that took.
fn follow_her(grade: Grade, number: Number) -> Int {
  var game = Game(Mountain.deal(MountainId { grade, number }))
  loop {
    match answer(game.question()) {
      :draw(link) => expect lines.refusal(grade, game.map, link) is none and game.play(:draw(link))
      :scout(marches) => expect game.play(:scout(marches))
      :true_map => break
      else => panic("she's stuck on {grade.name} {number}")
    }
  }

  expect game.play(:climb([1])) and game.ending()?.is_mapped == true
  game.postcards.size
}

test "a player who does as she says maps every hill and every fell" {
  set_time_limit(5m)
  (grade, most_scouts) = each((Grade.hill, 6), (Grade.fell, 10))
  for number in 1..=last_number { expect follow_her(grade, number) <= most_scouts }
}

// How many scouts each mountain takes. README.md reports the most.
const alp_scouts = [11, 12, 9, 11, 9, 6, 11, 9, 12, 13, 11, 10, 14, 11, 10, 9, 8, 15, 9, 13]

const giant_scouts = [
  18, 16, 11, 15, 15, 17, 15, 15, 14, 14, 19, 16, 18, 16, 12, 22, 14, 14, 14, 18,
]

test "a player who does as she says maps Alps 1 to 20, and Giants 1 to 20" {
  set_time_limit(5m)
  index = each(0..20)
  expect follow_her(:alp, index + 1) == alp_scouts[index]
  expect follow_her(:giant, index + 1) == giant_scouts[index]
}
