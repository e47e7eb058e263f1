// How the old guide answers a player who asks. She's shown nothing of the hidden trail.
import ./answer { Answer }
import ./game { Question }
import ./route { all_marches }
import ./study { Study, is_possible }
import ./trail { Camp, Link, March, Trail, base_camp, longest_list }

// Whether what she states is so, and is news to a player with this map.
spec fn is_true_of(answer: Answer, trail: Trail, map: [Camp]) -> Bool {
  require map.size == trail.summit() + 1

  match answer {
    :erase(camp) => camp <= trail.summit() and trail.is_quiet(camp) and map[camp] != camp
    :draw(link) =>
      link.from <= trail.summit() and trail.rest(link.from) == link.to and map[link.from] != link.to
    :true_map => every camp in 0..=trail.summit() { map[camp] == trail.rest(camp) }
    :scout(_) | :in_doubt(_) | :cannot_tell => true
  }
}

export fn answer(question: Question) -> Answer {
  require question.map.size == question.grade.summit() + 1

  // She never has a real link erased or a false one drawn, and never calls a wrong map true.
  claim every trail: Trail {
    if is_possible(trail, question.grade, question.postcards) {
      is_true_of(result, trail, question.map)
    }
  }

  // She offers no list unless there's a scout to take it.
  claim if result is :scout(_) { question.postcards.size < question.grade.scouts }

  answer_from(Study.of(question.grade, question.postcards), question)
}

fn answer_from(study: Study, question: Question) -> Answer {
  claim every trail: Trail {
    if study.is_true_of(trail) and question.map.size == study.rests.size {
      is_true_of(result, trail, question.map)
    }
  }

  claim if result is :scout(_) { question.postcards.size < question.grade.scouts }

  map = question.map
  for camp, rest in study.rests {
    if rest == camp and map[camp] != camp { return :erase(camp) }
  }

  for from, rest in study.rests {
    if rest is some(to) and map[from] != to { return :draw(Link { from, to }) }
  }

  if study.rests.all(rest => rest is not none) { return :true_map }
  has_scout = question.postcards.size < question.grade.scouts
  if has_scout and telling_list(study.trails) is some(marches) { return :scout(marches) }

  for camp in 0..study.rests.size {
    if study.is_in_doubt(camp) { return :in_doubt(camp) }
  }

  :cannot_tell
}

// A longer venture would tell more, but she might not be able to read its postcard in time.
const most_days_in_doubt = 4

// How many lists of each length she goes on with, besides those that tell nothing yet.
const lists_kept = 8

// A list of marches, and where it ends on each trail.
data Venture { marches: List<March>, camps: List<Camp>, days_in_doubt: Int = 0 }

// The list that best tells these trails apart, or none if no list does. She writes it a day at a
// time.
fn telling_list(trails: [Trail]) -> List<March>? {
  start = Venture { marches: [], camps: List.filled(trails.size, base_camp) }
  var best = start, ventures: List<Venture> = [start], seen = Set<List<Camp>>()
  for _ in 0..longest_list {
    var longer = List<Venture>()
    for venture in ventures {
      if venture.days_in_doubt == most_days_in_doubt { continue }
      for march in all_marches {
        next = venture.then(march, trails)
        if seen.has(next.camps) { continue }
        seen.add(next.camps)
        longer.push(next)
      }
    }

    longer.sort_by(venture => venture.ties())
    if longer.first() is some(first) and first.ties() < best.ties() { best = first }
    ventures = []
    for rank, venture in longer {
      if rank < lists_kept or venture.days_in_doubt == 0 { ventures.push(venture) }
    }
  }

  if best.marches.is_empty() { none } else { best.marches }
}

fn Venture.then(self, march: March, trails: [Trail]) -> Venture {
  camps = List.filled_by(trails.size, index => trails[index].after(@camps[index], march))
  is_in_doubt = camps.any(camp => camp != camps[0])
  Venture { marches: @marches + [march], camps, days_in_doubt: @days_in_doubt + Int(is_in_doubt) }
}

// How many pairs of trails would give the same postcard.
fn Venture.ties(self) -> Int {
  var counts = List.filled((@camps.max() else 0) + 1, 0), ties = 0
  for camp in @camps {
    ties += counts[camp]
    counts[camp] += 1
  }

  ties
}
