// The list of marches that's being written, for the next scout or the last climber.
import extra/sortable

import ./notice
import ./play
import ./shown
import ./trail { Camp, March, longest_list, longest_march }
import ./words

// A march has an id, so that it can be dragged to another day.
pub data Step { key id: Int, march: March }

var steps: List<Step> = []
var steps_written = 0

pub live marches = @steps.map(step => step.march)
pub live has_room = @steps.size < longest_list

// Where the list ends, if the player's map is right.
pub live end = play.game.map.finish(@marches)

pub live board = sortable.board(
  [@steps],
  step => step.id,
  step => "march of {step.march}",
  flow: :across,
  on.move: move_step(value),
)

// While a march is held out of its place, the order on screen isn't that of `marches`.
pub live is_moving = @board.planned is some(move) and move.from != move.to

// Every change to the list comes through here, so that the mountain goes back to showing it.
fn rewrite(change: fn(edit List<Step>)) {
  change(edit @steps)
  shown.set(:plan)
}

pub fn add_march(march: March) {
  if play.game.is_over() { return }
  if not @has_room {
    return notice.refuse("A list has room for only {longest_list} marches.")
  }

  @steps_written += 1
  step = Step { id: @steps_written, march }
  rewrite(list => list.push(step))
}

// The march that would take the list on to this camp, if it's near enough.
pub fn march_to(camp: Camp) -> March? { March.of(camp - @end) }

pub fn choose_camp(camp: Camp) {
  if march_to(camp) is some(march) { return add_march(march) }
  notice.refuse(
    "A march goes 1 to {longest_march} camps up, and your list has got to {words.place(@end, play.summit)}."
  )
}

fn move_step(move: sortable.Move<Int>) { rewrite(list => move.apply(edit list, step => step.id)) }

pub fn remove_last_march() {
  rewrite(list => { _ = list.pop() })
}

pub fn clear() { rewrite(list => list.clear()) }

pub fn reuse(earlier: [March]) {
  clear()
  for march in earlier { add_march(march) }
  Window.scroll_into_view("planner")
}
