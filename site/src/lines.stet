// Which lines the pencil draws. It goes by the grade and the map, so it gives nothing away.
//
// The game itself takes a line of any length. Games are saved as their moves, and a line that was
// drawn before the pencil refused it has to replay as it always did.
import ./game { Game }
import ./mountain { Grade, longest_link, shortest_chain, shortest_link }
import ./sketch { suits }
import ./trail { Camp, Link, Trail, a_part_never_leads_back, base_camp }

pub type Refusal = bad_start | bad_end | wrong_length(Size) | makes_loop

// A line may go straight to a chain's far end, and that's where the guide says that a camp leads.
// So where there are chains, it can be shorter or longer than any one rope or slide.
pub fn shortest(grade: Grade) -> Size {
  if grade.chains == 0 { shortest_link } else { shortest_chain }
}

pub fn longest(grade: Grade) -> Size { (grade.chains + 1) * longest_link }

pub fn can_start_at(map: Trail, camp: Camp) -> Bool { base_camp < camp < map.summit() }

// The first reason not to draw this line, if there is one.
pub fn refusal(grade: Grade, map: Trail, line: Link) -> Refusal? {
  spec span = max(line.from, line.to) - min(line.from, line.to)
  spec is_right_length = match grade {
    :hill | :fell => 5 <= span <= 10
    :alp => 2 <= span <= 20
    :giant => 2 <= span <= 30
  }

  claim if line.from == 0 or line.from >= map.summit() {
    result is some(:bad_start)
  } else if line.to == 0 or line.to >= map.summit() {
    result is some(:bad_end)
  } else if not is_right_length {
    result is some(:wrong_length(told)) and told == span
  } else if map.leads_to(line.to, line.from) {
    result is some(:makes_loop)
  } else {
    result is none
  }

  if not can_start_at(map, line.from) { return :bad_start }
  if not (base_camp < line.to < map.summit()) { return :bad_end }

  length = (line.to - line.from).abs()
  if not (shortest(grade) <= length <= longest(grade)) { return :wrong_length(length) }
  if map.chain(line.to).any(step => step.to == line.from) { return :makes_loop }
  none
}

// A player who has drawn only real ropes and slides is never refused another.
pub proof fn a_real_link_can_be_drawn(grade: Grade, map: Trail, truth: Trail, from: Camp) {
  require suits(truth, grade) and map.is_part_of(truth)
  require from <= truth.summit() and not truth.is_quiet(from)
  claim refusal(grade, map, Link { from, to: truth.next(from) }) is none

  a_part_never_leads_back(map, truth, truth.next(from), from)
}

// So no camp is lit for a line that the game would then turn down.
pub proof fn the_game_takes_what_the_pencil_does(game: Game, line: Link) {
  require not game.is_over() and refusal(game.id().grade, game.map, line) is none
  claim game.accepts(:draw(line))
}
