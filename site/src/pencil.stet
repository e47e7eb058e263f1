// Drawing a rope or a slide on the map, by picking its two camps or by dragging between them.
import ./lines { Refusal }
import ./mountain { longest_link, shortest_link }
import ./notice
import ./play
import ./trail { Camp, Link }

type Pencil = put_away | picking_start | picking_end(Camp)

// A pointer that has gone down on a camp, and may be dragged to another.
data Press { pointer: Int, camp: Camp }

// How a camp looks while a line is being drawn.
pub type Light = start | lit | unlit

var state = Pencil.put_away
var pressed: Press? = none
var hovered: Camp? = none

// While the pencil is out, choosing a camp picks it, and doesn't write a march.
pub live is_out = @state != :put_away and not play.game.is_over()

// Where the line begins. A drag draws from its own camp, whichever one was picked before it, and
// even with the pencil put away.
live start = if @pressed is some(held) and @hovered != held.camp {
  some(held.camp)
} else if @is_out and @state is :picking_end(camp) {
  some(camp)
} else {
  none
}

// The link that would be drawn to the camp under the pointer.
pub live preview = if (@start, @hovered) is (some(from), some(to)) and can_join(from, to) {
  some(Link { from, to })
} else {
  none
}

// Every camp is lit until there's a start, and then just those where the line may end. This is none
// if no line is being drawn.
pub fn light_at(camp: Camp) -> Light? {
  if play.game.is_over() { return none }
  from = @start else return if @is_out { :lit } else { none }
  if camp == from { return :start }
  if can_join(from, camp) { :lit } else { :unlit }
}

// What to pick next, while the pencil is out.
pub fn instruction() -> Text? {
  if not @is_out { return none }
  :picking_end(camp) = @state else return "Pick the camp where you think it begins."
  "Now pick where it ends: above camp {camp} for a rope, or below for a slide."
}

pub fn toggle() {
  @state = if @is_out { :put_away } else { :picking_start }
}

// Unlike `toggle`, this gives up a drag too.
pub fn put_away() {
  @state = :put_away
  @pressed = none
  @hovered = none
}

pub fn pick(camp: Camp) {
  match @state {
    :picking_end(from) if from == camp => @state = :picking_start
    :picking_end(from) => draw_or_refuse(Link { from, to: camp })
    _ if lines.can_start_at(play.game.map, camp) => @state = :picking_end(camp)
    else => explain(:bad_start)
  }
}

pub fn hover(camp: Camp?) { @hovered = camp }

pub fn press(pointer: Int, camp: Camp) {
  @pressed = Press { pointer, camp }
  @hovered = camp
}

// Ends this pointer's drag, which draws a link if it began on one camp and was let go on another.
pub fn release(pointer: Int, camp: Camp?) {
  if @pressed?.pointer != pointer { return }
  from = @pressed.take()?.camp else return
  if camp is some(to) and to != from { draw_or_refuse(Link { from, to }) }
}

fn can_join(from: Camp, to: Camp) -> Bool { refusal(Link { from, to }) is none }

fn refusal(link: Link) -> Refusal? { lines.refusal(play.id.grade, play.game.map, link) }

fn draw_or_refuse(link: Link) {
  if refusal(link) is some(reason) { return explain(reason) }

  // Another tab may have just drawn the rest of a loop.
  if not play.make(:draw(link)) { return explain(:makes_loop) }
  put_away()

  // A refusal that stayed would seem to be about this line.
  notice.clear()
}

fn explain(reason: Refusal) {
  notice.refuse(match reason {
    :bad_start => "Nothing begins at base camp or the summit."
    :bad_end => "Nothing ends at base camp or the summit."
    :wrong_length(length) => "A rope or slide is {shortest_link} to {longest_link} camps long, and that one would be {length}."
    :makes_loop => "That would send a climber round and round forever."
  })
}
