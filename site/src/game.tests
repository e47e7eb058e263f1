import ./lines
import ./mountain { Grade, last_number }
import ./par_method
import ./route

// Hill 1 has a rope from 2 to 9 and a slide from 13 to 6. Its deadline is 3, and its par is 7.
fn hill_after(moves: [Move]) -> Game {
  Game.replay(Mountain.deal(MountainId { grade: :hill, number: 1 }), moves)
}

fn draw(from: Camp, to: Camp) -> Move { :draw(Link { from, to }) }

test "a postcard names the final camp, whatever the map says" {
  game = hill_after([draw(3, 12), :scout([1, 1, 1]), :scout([2, 4]), :scout([3])])
  expect game.postcards.map(postcard => postcard.camp) == [10, 6, 3]
  expect game.scouts_left() == 7 and game.ending() is none
}

test "scouts run out, but the last climber can still go" {
  var game = hill_after(List.filled(10, Move.scout([1])))
  expect not game.play(:scout([1]))
  expect game.play(:climb([2, 3, 4])) and game.ending()?.has_summited == true
}

test "a list that's empty or too long is refused" {
  var game = hill_after([])
  expect not game.play(:scout([])) and not game.play(:scout(List.filled(13, March(1))))
  expect not game.play(:climb([])) and not game.play(:climb([4, 4, 4, 4]))
  expect game.play(:scout(List.filled(12, March(1))))
}

test "drawing from a camp again moves its link, unless that would loop" {
  var game = hill_after([draw(2, 8), draw(2, 9), draw(10, 2)])
  expect not game.play(draw(2, 10))
  expect game.map.links() == [Link { from: 2, to: 9 }, Link { from: 10, to: 2 }]
  expect game.play(:erase(2)) and game.map.links() == [Link { from: 10, to: 2 }]
}

test "a link that's off the trail is refused, and the one that it would replace stays" {
  var game = hill_after([draw(2, 9)])
  (from, to) = each((2, 15), (2, 2), (0, 5), (14, 5), (15, 5))
  expect not game.play(draw(from, to))
  expect game.map.links() == [Link { from: 2, to: 9 }]
}

test "there's a star for the summit, one for a true map, and one for mapping it within par" {
  true_map: List<Move> = [draw(2, 9), draw(13, 6)]
  win: List<Move> = [:climb([2, 2, 3])]
  lose: List<Move> = [:climb([2, 4, 4])]
  expect hill_after(lose).ending()?.stars() == 0
  expect hill_after([draw(2, 9)] + win).ending()?.stars() == 1
  expect hill_after(true_map + [draw(5, 1)] + win).ending()?.stars() == 1
  expect hill_after(List.filled(8, Move.scout([1])) + true_map + win).ending()?.stars() == 2
  expect hill_after(List.filled(7, Move.scout([1])) + true_map + win).ending()?.stars() == 3
  expect hill_after(true_map + lose).ending()?.stars() == 2
}

test "an answer counts as a scout against the par, and uses none up" {
  scouts = each(3, 4)
  asking: List<Move> = [
    draw(3, 10), :ask(:erase(3)),
    :erase(3), :ask(:draw(Link { from: 2, to: 9 })),
    draw(2, 9), :ask(:draw(Link { from: 13, to: 6 })),
    draw(13, 6), :ask(:true_map),
  ]
  game = hill_after(List.filled(scouts, Move.scout([2])) + asking + [:climb([2, 1, 4])])
  expect game.paid_answers.size == 4 and game.scouts_left() == 10 - scouts
  expect game.ending()?.stars() == if scouts == 3 { 3 } else { 2 }
}

test "an answer stays, and isn't charged again, until a scout is sent or the map changes" {
  var game = hill_after([draw(3, 10), :ask(:in_doubt(2))])
  for idle in [draw(3, 10), draw(10, 3), :erase(4), :erase(99), :scout([]), :ask(:true_map)] {
    _ = game.play(idle)
    expect game.answer == :in_doubt(2) and game.paid_answers.size == 1
  }

  expect game.play(each(draw(3, 11), draw(4, 9), :erase(3), :scout([1]))) and game.answer is none
  expect game.play(:ask(:in_doubt(2))) and game.paid_answers.size == 2
}

test "it's free when she can't tell, and she can't be asked after the last climb" {
  var game = hill_after([:ask(:cannot_tell)])
  expect game.answer == :cannot_tell and game.paid_answers.is_empty()
  expect game.play(:climb([1])) and game.answer is none and not game.play(:ask(:true_map))
}

test "any moves can be replayed, and none counts after the last climb" (moves: List<Move>) {
  _ = hill_after(moves).ending()
  game = hill_after([Move.climb([1])] + moves)
  expect game.postcards.is_empty() and game.map.links().is_empty()
  expect game.ending()?.marches == [1]
}

test "a true link is no mistake, even if the rest of its chain was missed" {
  // Alp 1 has ropes from 4 to 12 and from 5 to 14, and a slide from 14 to 9.
  alp = Mountain.deal(MountainId { grade: :alp, number: 1 })
  ending = Game.replay(alp, [draw(5, each(14, 9)), draw(12, 4), :climb([1])]).ending()
  expect ending?.mistakes == [Link { from: 12, to: 4 }]
}

test "a link that runs back up its chain is a mistake, unless the whole map is true" {
  alp = Mountain.deal(MountainId { grade: :alp, number: 1 })
  others: List<Move> = [draw(4, 12), draw(16, 11), draw(22, 17)]
  backward: List<Move> = [draw(14, 5), draw(5, 9), :climb([1])]
  expect Game.replay(alp, backward).ending()?.mistakes == [Link { from: 14, to: 5 }]
  expect Game.replay(alp, others + backward).ending()?.mistakes == []
}

test "a chain earns the map's star link by link or as one link, but not if it's left half drawn" {
  alp = Mountain.deal(MountainId { grade: :alp, number: 1 })
  others = alp.trail.links().filter(link => link.from != 5).map(link => Move.draw(link))
  (more, is_mapped): (List<Move>, Bool) =
    each(([draw(5, 14)], true), ([draw(5, 9)], true), ([draw(5, 14), :erase(14)], false))
  ending = Game.replay(alp, others + more + [:climb([1])]).ending()
  expect ending?.is_mapped == is_mapped and ending?.mistakes == []
}

// The par method learns only what the game's own postcards say. The climb is planned on its map.
test "every mountain can be won with three stars, and two scouts to spare" {
  set_time_limit(120s)
  grade = each(Grade.hill, :fell, :alp, :giant)
  for number in 1..=last_number {
    var game = Game(Mountain.deal(MountainId { grade, number }))
    survey = par_method.survey(grade.summit(), grade.ropes + grade.slides, marches => {
      expect game.play(:scout(marches))
      game.postcards[game.postcards.size - 1].camp
    }) else panic("the par method gave up")

    for link in survey.map.links() {
      expect lines.refusal(grade, game.map, link) is none and game.play(:draw(link))
    }

    expect game.play(:climb(route.best_route(game.map) else []))
    expect game.ending()?.stars() == 3
    expect game.postcards.size == game.par() and game.scouts_left() >= 2
  }
}
