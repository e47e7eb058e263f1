// The last climber's walk, and what the page may show of the hidden trail.
//
// The game is over as soon as the last climber sets off, but the cloud lifts only when the walk
// ends. So there are two questions that a view can ask:
// - Can the player still make a move? That's `not play.game.is_over()`.
// - May the trail, the stars and the marks be shown? That's `cloud.ending`.
//
// `play.game.ending()` would give them away during the walk, so a claim in app.stet keeps it from
// every view but the climber, who needs the trail to walk on.
import ./game { Ending }
import ./play
import ./trail { Link }

pub var is_climbing = false

// A link shows through the cloud once the last climber has met it.
pub var links_met: List<Link> = []

pub live ending = ending_once_lifted()

// The player's own map stands in for the trail until the cloud lifts.
pub live known_trail = @ending?.trail else play.game.map

// This is a function so that the claim can name it.
fn ending_once_lifted() -> Ending? {
  if @is_climbing { none } else { play.game.ending() }
}

pub fn begin_walk() { @is_climbing = true }

pub fn meet(link: Link) {
  if @is_climbing and not @links_met.has(link) { @links_met.push(link) }
}

pub fn end_walk() {
  @is_climbing = false
  @links_met = []
}
