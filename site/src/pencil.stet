// Drawing a rope or a slide on the map, by picking its two camps or by dragging between them.
import ./lines { Refusal }
import ./mountain { longest_link, shortest_link }
import ./notice
import ./play
import ./trail { Camp, Link, base_camp }

pub type Pencil = put_away | picking_start | picking_end(Camp)

// A pointer that has gone down on a camp, and may be dragged to another.
data Press { pointer: Int, camp: Camp }

pub var state = Pencil.put_away
var pressed: Press? = none
var hovered: Camp? = none

pub live is_out = @state != :put_away and not play.game.is_over()
live picked = if @is_out and @state is :picking_end(camp) { some(camp) } else { none }

// A drag draws from its own camp, whichever one was picked before it.
pub live start = if @pressed is some(held) and @hovered != held.camp {
  some(held.camp)
} else {
  @picked
}

// A drag draws even with the pencil put away.
pub live is_drawing = @is_out or (@start is not none and not play.game.is_over())

// The link that would be drawn to the camp under the pointer.
pub live preview = if (@start, @hovered) is (some(from), some(to)) and can_end_at(to) {
  some(Link { from, to })
} else {
  none
}

// Whether a line from the start to this camp would be accepted.
fn can_end_at(camp: Camp) -> Bool {
  @start is some(from) and refusal(Link { from, to: camp }) is none
}

// Every camp is lit until there's a start, and then just those where the line may end.
pub fn lights(camp: Camp) -> Bool { @start is none or can_end_at(camp) }

pub fn toggle() {
  @state = if @is_out { :put_away } else { :picking_start }
}

pub fn put_away() {
  @state = :put_away
  @pressed = none
  @hovered = none
  notice.clear()
}

pub fn pick(camp: Camp) {
  match @state {
    :picking_end(from) if from == camp => @state = :picking_start
    :picking_end(from) => draw_or_refuse(Link { from, to: camp })
    else => if can_start_at(camp) { @state = :picking_end(camp) }
  }
}

pub fn hover(camp: Camp?) { @hovered = camp }

pub fn press(pointer: Int, camp: Camp) {
  @pressed = Press { pointer, camp }
  @hovered = camp
}

// Ends this pointer's drag, which draws a link if it began on one camp and was let go on another.
pub fn release(pointer: Int, camp: Camp?) {
  if @pressed?.pointer != pointer { return }
  from = @pressed.take()?.camp else return
  if camp is some(to) and to != from { draw_or_refuse(Link { from, to }) }
}

fn can_start_at(camp: Camp) -> Bool {
  is_allowed = base_camp < camp < play.summit
  if not is_allowed { explain(:bad_start) }
  is_allowed
}

fn refusal(link: Link) -> Refusal? { lines.refusal(play.id.grade, play.game.map, link) }

fn draw_or_refuse(link: Link) {
  if refusal(link) is some(reason) { return explain(reason) }

  // Another tab may have just drawn the rest of a loop.
  if play.make(:draw(link)) { put_away() } else { explain(:makes_loop) }
}

fn explain(reason: Refusal) {
  notice.refuse(match reason {
    :bad_start => "Nothing begins at base camp or the summit."
    :bad_end => "Nothing ends at base camp or the summit."
    :wrong_length(length) => "A rope or slide is {shortest_link} to {longest_link} camps long, and that one would be {length}."
    :makes_loop => "That would send a climber round and round forever."
  })
}
