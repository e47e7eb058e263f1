import ./model { any_trail, plain_trail, possible_trails, settled_on }
import ./trail { March }

fn card(marches: List<March>, camp: Camp) -> Postcard { Postcard { marches, camp } }

test "with no postcards, only the two ends are settled" {
  grade = each(Grade.hill, :fell, :alp, :giant)
  study = Study.of(grade, [])
  for camp in 0..=grade.summit() {
    is_end = camp == 0 or camp == grade.summit()
    expect (study.rests[camp] is not none) == is_end and study.is_in_doubt(camp) != is_end
  }
}

test "on a hill or a fell, she settles just what all the possible trails agree on" (
  is_fell: Bool,
  seed: Int,
) {
  set_time_limit(120s)
  grade = if is_fell { Grade.fell } else { :hill }
  var rng = random.new(seed)
  postcards = any_trail(grade, edit rng)
    .any_postcards(rng.between(1, grade.scouts), 1, rng.between(1, 12), edit rng)
  study = Study.of(grade, postcards)
  for camp, rest in settled_on(possible_trails(grade, postcards)) {
    expect study.rests[camp].map(found => Int(found)) == rest
    expect study.is_in_doubt(camp) == (rest is none)
  }
}

test "however soon her patience ends, what she settles is true and her trails are possible" (
  grade: Grade,
  seed: Int,
) {
  set_time_limit(120s)
  var rng = random.new(seed)
  hidden = any_trail(grade, edit rng)
  postcards = hidden.any_postcards(rng.between(1, grade.scouts), 1, rng.between(1, 12), edit rng)
  study = Study.of(grade, postcards, work: 10.pow(rng.between(3, 7)))
  for camp, rest in study.rests { expect rest is none or rest == Camp(hidden.rest(camp)) }
  expect study.trails.map(plain_trail).all(trail => trail.suits(grade) and trail.gives(postcards))
}

test "she needs no time to read a single march, or one more than another card has" (
  grade: Grade,
  seed: Int,
  first: March,
  last: March,
) {
  var rng = random.new(seed)
  hidden = any_trail(grade, edit rng)
  var postcards = hidden.any_postcards(grade.scouts - 2, 1, 11, edit rng)
  shorter = copy postcards[0]
  postcards.extend([hidden.postcard([first]), hidden.postcard(shorter.marches + [last])])
  rng.shuffle(edit postcards)

  study = Study.of(grade, postcards, work: 0)
  for camp in [Int(first), min(shorter.camp + last, grade.summit())] {
    expect study.rests[camp] == Camp(hidden.rest(camp))
  }
}

test "she follows single marches through to all that they settle" (is_giant: Bool, seed: Int) {
  set_time_limit(120s)
  grade = if is_giant { Grade.giant } else { :alp }
  var rng = random.new(seed)
  hidden = any_trail(grade, edit rng)
  var postcards = List<Postcard>()
  for _ in 0..rng.between(1, grade.scouts) {
    var marches = rng.choice(postcards[max(postcards.size - 3, 0)..])?.marches else []
    if marches.size == 12 or rng.chance(0.1) { marches = [] }
    marches.push(rng.between(1, 4))
    postcards.push(hidden.postcard(marches))
  }

  study = Study.of(grade, postcards)
  for camp, rest in study.rests { expect (rest is none) == study.is_in_doubt(camp) }
}

test "one march can settle the middle of a chain" {
  // Only two ropes of 10 lead from 1 to 21, and an alp has no more.
  study = Study.of(:alp, [card([1], 21)])
  expect study.rests[11] == 21 and study.rests[2] == 2 and study.is_in_doubt(7)
}
