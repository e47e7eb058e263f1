// One attempt at a mountain. The page sees the hidden trail only through this file.
import json { Json }

import ./answer { Answer }
import ./mountain { Grade, Mountain, MountainId }
import ./trail { Camp, Link, March, Trail, base_camp, chains_end_at_the_cut, longest_list }

// The guide's answer is kept in its move, so that a replay doesn't wait for her to think again.
pub type Move = scout(List<March>) | draw(Link) | erase(Camp) | climb(List<March>) | ask(Answer)
pub Move is Json

pub data Postcard { marches: List<March>, camp: Camp }

// All that the guide is shown. For each camp, `map` has where the player's map leaves a climber.
pub data Question { grade: Grade, postcards: List<Postcard>, map: List<Camp> }

pub type Game {
  mountain: Mountain,
  pub readonly postcards: List<Postcard> = [],
  // The slides and ropes that the player has drawn, rightly or wrongly.
  pub readonly map: Trail,
  pub readonly last_climb: List<March>? = none,
  // What the guide has said about these very postcards and this map.
  pub readonly answer: Answer? = none,
  pub readonly paid_answers: List<Answer> = [],
}
  claim every postcard in @postcards { postcard.camp == @mountain.trail.finish(postcard.marches) }
  claim @postcards.size <= @mountain.id.grade.scouts
  claim if @last_climb is some(marches) { marches.size <= @mountain.deadline }
  claim @map.summit() == @mountain.trail.summit()
  // No answer is on show without having been paid for, unless it's that she can't tell.
  claim if @answer is some(shown) and shown != :cannot_tell { @paid_answers.last() == shown }

pub fn Game.new(mountain: Mountain) -> Game {
  claim identical(result.mountain, mountain)
  claim result.postcards.is_empty() and result.last_climb is none
  claim result.answer is none and result.paid_answers.is_empty()
  claim every camp in 0..=result.map.summit() { result.map.is_quiet(camp) }

  Game { map: Trail(mountain.trail.summit()), mountain }
}

// The game after these moves, leaving out any that are refused.
pub fn Game.replay(mountain: Mountain, moves: [Move]) -> Game {
  // No saved moves can crash the page or hang it, even if they were written by hand.
  claim never panics except ["deep recursion"]
  claim terminates

  claim identical(result.mountain, mountain)
  claim identical(result, played_out(mountain, moves))

  var game = Game(mountain)
  for move in moves { _ = game.play(move) }

  game
}

// A new game, in which each of these moves has been played in turn.
pub spec fn played_out(mountain: Mountain, moves: [Move]) -> Game {
  last = moves.last() else return Game(mountain)
  played_out(mountain, moves[..moves.size - 1]).after(last)
}

// A claim can't call `play`, which edits its game, so these two say what it would do. They aren't
// spec functions, since the prover can't follow one into code that builds a list.
pub fn Game.after(self, move: Move) -> Game {
  var game = copy self
  _ = game.play(move)
  game
}

pub fn Game.accepts(self, move: Move) -> Bool {
  var game = copy self
  game.play(move)
}

pub fn Game.id(self) -> MountainId { @mountain.id }
pub fn Game.deadline(self) -> Size { @mountain.deadline }
pub fn Game.par(self) -> Size { @mountain.par }
pub fn Game.scouts_left(self) -> Size { @mountain.id.grade.scouts - @postcards.size }
pub fn Game.is_over(self) -> Bool { @last_climb is not none }

pub fn Game.question(self) -> Question {
  claim result.grade == @mountain.id.grade and result.postcards == @postcards
  claim every card in result.postcards { @mountain.trail.finish(card.marches) == card.camp }
  claim result.map.size == @map.summit() + 1
    and every camp, rest in result.map { rest == @map.rest(camp) }

  Question { grade: @mountain.id.grade, postcards: @postcards, map: @map.rests() }
}

pub fn Game.can_ask(self) -> Bool { not @is_over() and @answer is none }

pub fn Game.can_scout(self, marches: [March]) -> Bool {
  claim result
    == (@last_climb is none
      and @postcards.size < @mountain.id.grade.scouts
      and 1 <= marches.size <= longest_list)

  not @is_over() and @scouts_left() > 0 and 1 <= marches.size <= longest_list
}

pub fn Game.can_climb(self, marches: [March]) -> Bool {
  // However the scouting has gone, the best route is still open to the last climber.
  claim if @last_climb is none and marches == @mountain.best { result }
  claim result == (@last_climb is none and 1 <= marches.size <= @mountain.deadline)

  not @is_over() and 1 <= marches.size <= @deadline()
}

// A link may be drawn if it's on the trail, and wouldn't bring a climber back to its start.
spec fn can_draw(map: Trail, link: Link) -> Bool {
  base_camp < link.from < map.summit()
    and link.to <= map.summit()
    and not map.leads_to(link.to, link.from)
}

spec fn have_same_links(a: Trail, b: Trail) -> Bool {
  a.summit() == b.summit() and every camp in 0..=a.summit() { a.next(camp) == b.next(camp) }
}

// Returns false if the move isn't allowed.
pub fn Game.play(edit self, move: Move) -> Bool {
  claim identical(@mountain, old @mountain)
  claim if not result { identical(self, old self) }
  claim if old @is_over() { not result }
  claim if move is :scout(marches) { result == old @can_scout(marches) }
  claim if move is :climb(marches) { result == old @can_climb(marches) }
  claim if move is :draw(link) { result == (not old @is_over() and can_draw(old @map, link)) }
  claim if move is :erase(_) { result == not old @is_over() }
  claim if move is :ask(_) { result == (old @last_climb is none and old @answer is none) }

  // A scout sends just one postcard, and no postcard is ever lost.
  claim @postcards
    == if result and move is :scout(marches) {
      old @postcards + [Postcard { marches, camp: @mountain.trail.finish(marches) }]
    } else {
      old @postcards
    }

  claim @last_climb == if result and move is :climb(marches) { marches } else { old @last_climb }

  // Drawing or erasing changes the link at one camp, and nothing else touches the map.
  claim if move is :scout(_) | :climb(_) | :ask(_) { identical(@map, old @map) }
  claim if result {
    every camp in 0..=@map.summit() {
      @map.next(camp) == match move {
        :draw(link) if link.from == camp => link.to
        :erase(from) if from == camp => camp
        else => old @map.next(camp)
      }
    }
  }

  // Each answer is paid for once, unless she can't tell, and nothing else costs an answer.
  claim @paid_answers
    == if result and move is :ask(given) and given != :cannot_tell {
      old @paid_answers + [given]
    } else {
      old @paid_answers
    }

  // An answer stays until somebody is sent, or the map really changes.
  claim if result {
    @answer == match move {
      :ask(given) => some(given)
      :scout(_) | :climb(_) => none
      :draw(_) | :erase(_) => if have_same_links(@map, old @map) { old @answer } else { none }
    }
  }

  if @is_over() { return false }

  match move {
    :scout(marches) => {
      if not @can_scout(marches) { return false }
      @postcards.push(Postcard { marches, camp: @mountain.trail.finish(marches) })
      @answer = none
    }
    :draw(link) => {
      var map = @map.without(link.from)
      proof if link.to <= map.summit() { chains_end_at_the_cut(@map, map, link.from, link.to) }
      if not map.add(link) { return false }
      if @map.next(link.from) != link.to { @answer = none }
      @map = map
    }
    :erase(camp) => {
      if camp <= @map.summit() and not @map.is_quiet(camp) { @answer = none }
      @map = @map.without(camp)
    }
    :climb(marches) => {
      if not @can_climb(marches) { return false }
      @last_climb = marches
      @answer = none
    }
    :ask(given) => {
      if not @can_ask() { return false }
      if given.is_paid() { @paid_answers.push(given) }
      @answer = given
    }
  }

  true
}

// What the player learns when the cloud lifts.
pub data Ending {
  trail: Trail,
  best: List<March>,
  marches: List<March>,
  // The drawn links whose end a climber is never carried to from their start. So a line to a
  // chain's far end isn't one of them. A true map has none, whatever its lines are.
  mistakes: List<Link>,
  has_summited: Bool,
  is_mapped: Bool,
  is_up_to_par: Bool,
}

pub fn Game.ending(self) -> Ending? {
  claim never panics except ["deep recursion"]

  // The trail is given out only once the last climber has gone.
  claim (result is none) == (@last_climb is none)
  claim if result is some(ending) and @last_climb is some(marches) {
    ending.has_summited == (@mountain.trail.finish(marches) == @mountain.trail.summit())
      and if ending.has_summited { marches.size == @mountain.deadline }
  }

  // What's shown is this mountain, and the climb that was really made.
  claim if result is some(ending) {
    identical(ending.trail, @mountain.trail)
      and ending.best == @mountain.best
      and @last_climb == ending.marches
  }

  // The second star is for a true map, and the third for making it within par.
  claim if result is some(ending) {
    ending.is_mapped
      == every camp in 0..=@map.summit() { @map.rest(camp) == @mountain.trail.rest(camp) }
  }

  claim if result is some(ending) {
    ending.is_up_to_par
      == (ending.is_mapped and @postcards.size + @paid_answers.size <= @mountain.par)
  }

  // Unless the map is true, a drawn link is a mistake if the real chain from its start misses its
  // end.
  claim if result is some(ending) {
    every link: Link {
      ending.mistakes.has(link)
        == (@map.links().has(link)
          and not ending.is_mapped
          and not @mountain.trail.leads_to(link.from, link.to))
    }
  }

  marches = try @last_climb
  trail = @mountain.trail
  is_mapped = @map.acts_like(trail)
  Ending {
    trail,
    best: @mountain.best,
    marches,
    mistakes: @map.links().filter(link => not is_mapped and not is_real(link, trail)),
    has_summited: trail.finish(marches) == trail.summit(),
    is_mapped,
    is_up_to_par: is_mapped and @postcards.size + @paid_answers.size <= @par(),
  }
}

// A link may be drawn to its own end, or straight to any later camp in its chain.
fn is_real(link: Link, trail: Trail) -> Bool {
  require link.from != link.to and link.from <= trail.summit()
  claim result == trail.leads_to(link.from, link.to)
  claim if trail.next(link.from) == link.to { result }

  trail.chain(link.from).any(step => step.to == link.to)
}

pub fn Ending.stars(self) -> Int {
  claim result
    == (if @has_summited { 1 } else { 0 })
      + (if @is_mapped { 1 } else { 0 })
      + (if @is_up_to_par { 1 } else { 0 })

  [@has_summited, @is_mapped, @is_up_to_par].count(is_earned => is_earned)
}

// Whether two games agree in all that the player has been told, whatever their trails are.
spec fn look_alike(a: Game, b: Game) -> Bool {
  a.id() == b.id()
    and a.deadline() == b.deadline()
    and a.par() == b.par()
    and a.postcards == b.postcards
    and identical(a.map, b.map)
    and a.last_climb == b.last_climb
    and a.answer == b.answer
    and a.paid_answers == b.paid_answers
}

// Nothing but a postcard tells one trail from another. Neither a count nor a refusal does, so a
// player can't find a link by trying to draw it.
pub proof fn only_postcards_tell(a: Game, b: Game, move: Move, marches: [March]) {
  require look_alike(a, b)
  claim a.scouts_left() == b.scouts_left() and a.is_over() == b.is_over()
  claim a.can_scout(marches) == b.can_scout(marches)
    and a.can_climb(marches) == b.can_climb(marches)
  claim a.accepts(move) == b.accepts(move)
  claim identical(a.question(), b.question())
  claim if a.after(move).postcards == b.after(move).postcards {
    look_alike(a.after(move), b.after(move))
  }
}
