import json

import ./answer { Answer }
import ./trail { Link, March }

fn id(grade: Grade, number: Number) -> MountainId { MountainId { grade, number } }

test "each mountain keeps its own moves, and only those that were allowed" {
  var book = Logbook {}
  (hill, alp) = (Mountain.deal(id(:hill, 1)), Mountain.deal(id(:alp, 1)))
  expect book.record(hill, :scout([1])) and book.record(alp, :scout([2]))
  expect book.record(hill, :climb([2, 3, 4])) and not book.record(hill, :scout([3]))
  expect book.moves(hill.id) == [:scout([1]), :climb([2, 3, 4])]
  expect book.moves(alp.id) == [:scout([2])]
  expect book.entries.map(entry => entry.outcome)
    == [none, Outcome { has_summited: true, stars: 1 }]
}

test "a player comes back to an unfinished mountain, or else to a new one" {
  var book = Logbook {}
  expect book.resume() == id(:hill, 1)
  _ = book.record(Mountain.deal(id(:fell, 2)), :scout([1]))
  expect book.resume() == id(:fell, 2)
  _ = book.record(Mountain.deal(id(:fell, 2)), :climb([1]))
  expect book.resume() == id(:fell, 1)
  _ = book.record(Mountain.deal(id(:fell, 1)), :climb([1]))
  expect book.resume() == id(:fell, 3) and book.next(:alp) == id(:alp, 1)
}

// Few camps are used, so that links often meet, loop or are true. Both trails are written out
// below, and camp 15 is past the hill's summit.
type Place = Int where 0 <= it <= 7
const places: List<Size> = [0, 2, 5, 6, 9, 13, 14, 15]

type Act =
  | scout(List<March>)
  | many_scouts
  | draw(Place, Place)
  | draw_truly
  | erase(Place)
  | climb(List<March>)
  | ask(Answer)

// A game by the README's rules, with none of the real code.
data Model {
  summit: Int,
  deadline: Int,
  scouts: Int,
  par: Int,
  trail: Map<Int, Int>,
  map: Map<Int, Int> = Map(),
  cards: List<Int> = [],
  answer: Answer? = none,
  answers: Int = 0,
  outcome: Outcome? = none,
}

// This is none if the links go round in a circle.
fn chain_end(links: Map<Int, Int>, from: Int) -> Int? {
  var camp = from
  for _ in 0..=links.size { camp = links.get(camp) else return camp }
  none
}

fn Model.final_camp(self, marches: [March]) -> Int {
  var camp = 0
  for march in marches {
    camp = chain_end(@trail, min(camp + march, @summit)) else panic("a loop")
  }

  camp
}

fn Model.play(edit self, move: Move) -> Bool {
  if @outcome is not none { return false }
  map_before = copy @map
  match move {
    :scout(marches) => {
      if marches.is_empty() or marches.size > 12 or @cards.size == @scouts { return false }
      @cards.push(@final_camp(marches))
    }
    :draw(link) => {
      var map = copy @map
      map[link.from] = link.to
      if link.from == 0 or link.from >= @summit or link.to > @summit { return false }
      if chain_end(map, link.from) is none { return false }
      @map = map
    }
    :erase(camp) => _ = @map.swap_remove(camp)
    :climb(marches) => {
      if marches.is_empty() or marches.size > @deadline { return false }
      has_summited = @final_camp(marches) == @summit
      is_true = List
        .filled_by(@summit, camp => camp)
        .all(camp => chain_end(@map, camp) == chain_end(@trail, camp))
      stars = Int(has_summited) + Int(is_true) + Int(is_true and @cards.size + @answers <= @par)
      @outcome = Outcome { has_summited, stars }
    }
    :ask(answer) => {
      if @answer is not none { return false }
      @answer = answer
      if answer != :cannot_tell { @answers += 1 }
    }
  }

  if move is :scout(_) | :climb(_) or @map != map_before { @answer = none }
  true
}

fn moves_of(act: Act, model: Model) -> List<Move> {
  match act {
    :scout(marches) => [:scout(marches)]
    :many_scouts => List.filled(7, Move.scout([2, 3]))
    :draw(from, to) => [:draw(Link { from: places[from], to: places[to] })]
    :draw_truly => model.trail.map((from, to) => Move.draw(Link { from, to }))
    :erase(camp) => [:erase(places[camp])]
    :climb(marches) => [:climb(marches)]
    :ask(answer) => [:ask(answer)]
  }
}

test "two games in one logbook match a plain model, through every save" (acts: List<(Bool, Act)>) {
  mountains = [Mountain.deal(id(:hill, 1)), Mountain.deal(id(:alp, 1))]
  hill: List<(Int, Int)> = [(2, 9), (13, 6)]
  alp: List<(Int, Int)> = [(4, 12), (5, 14), (14, 9), (16, 11), (22, 17)]
  var models = [
    Model { summit: 14, deadline: 3, scouts: 10, par: 7, trail: Map.of(hill, link => link) },
    Model { summit: 27, deadline: 5, scouts: 20, par: 18, trail: Map.of(alp, link => link) },
  ]

  var book = Logbook {}
  for (is_alp, act) in acts {
    which = Int(is_alp)
    for move in moves_of(act, models[which]) {
      expect book.record(mountains[which], move) == models[which].play(move)
    }

    book = json.decode<Logbook>(json.encode(book))
    for index, model in models {
      mountain = mountains[index]
      game = Game.replay(mountain, book.moves(mountain.id))
      expect game.postcards.map(card => Int(card.camp)) == model.cards
      expect game.scouts_left() == model.scouts - model.cards.size
      expect Map.of(game.map.links(), link => (Int(link.from), Int(link.to))) == model.map
      expect game.answer == model.answer and game.paid_answers.size == model.answers
      expect book.entry(mountain.id)?.outcome == model.outcome
    }
  }
}
