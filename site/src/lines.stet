// Which lines the pencil draws. It goes by the grade and the map, so it gives nothing away.
//
// The game itself takes a line of any length. Games are saved as their moves, and a line that was
// drawn before the pencil refused it has to replay as it always did.
import ./mountain { Grade, longest_link, shortest_chain, shortest_link }
import ./trail { Link, Trail, base_camp }

pub type Refusal = bad_start | bad_end | wrong_length(Size) | makes_loop

// A line may go straight to a chain's far end, and that's where the guide says that a camp leads.
// So where there are chains, it can be shorter or longer than any one rope or slide.
pub fn shortest(grade: Grade) -> Size {
  if grade.chains == 0 { shortest_link } else { shortest_chain }
}

pub fn longest(grade: Grade) -> Size { (grade.chains + 1) * longest_link }

// The first reason not to draw this line, if there is one.
pub fn refusal(grade: Grade, map: Trail, line: Link) -> Refusal? {
  if not (base_camp < line.from < map.summit()) { return :bad_start }
  if not (base_camp < line.to < map.summit()) { return :bad_end }

  length = (line.to - line.from).abs()
  if not (shortest(grade) <= length <= longest(grade)) { return :wrong_length(length) }
  if map.chain(line.to).any(step => step.to == line.from) { return :makes_loop }
  none
}
