// The game that's being played, and the list of marches that's being written for it.
import extra/sortable
import widgets/toasts

import ./evidence
import ./game { Game, Move }
import ./mountain { Mountain, MountainId }
import ./trail { Camp, March, longest_list, longest_march }
import ./words

// A march has an id, so that it can be dragged to another day.
pub data Step { key id: Int, march: March }

pub var id = MountainId { grade: :hill, number: 1 }
pub var game = Game(Mountain.deal(@id))
pub var steps: List<Step> = []
var steps_written = 0

// The postcard whose route is on the mountain, in place of the plan's.
pub var selected: Size? = none

pub live summit = @id.grade.summit()
pub live plan = @steps.map(step => step.march)
pub live plan_end = @game.map.finish(@plan)
pub live has_room = @steps.size < longest_list

pub live selected_postcard = if @selected is some(index) {
  @game.postcards.get(index)
} else {
  none
}

pub live known_trail = @game.map
pub live verdicts = evidence.verdicts(@game.map, @game.postcards)
pub live shown_days = @game.map.days(@selected_postcard?.marches else @plan)

pub fn make(move: Move) -> Bool { @game.play(move) }

pub fn add_march(march: March) {
  if not @has_room {
    return toasts.show("A list has room for only {longest_list} marches.")
  }

  @steps_written += 1
  @steps.push(Step { id: @steps_written, march })
  @selected = none
}

// The march that would take the plan on to this camp, if it's near enough.
pub fn march_to(camp: Camp) -> March? { March.of(camp - @plan_end) }

pub fn choose_camp(camp: Camp) {
  if march_to(camp) is some(march) { return add_march(march) }
  toasts.show(
    "A march goes 1 to {longest_march} camps up, and your list has got to {words.place(@plan_end, @summit)}."
  )
}

pub fn move_step(move: sortable.Move<Int>) {
  move.apply(edit @steps, step => step.id)
  @selected = none
}

pub fn remove_last_march() {
  _ = @steps.pop()
  @selected = none
}

pub fn set_plan(marches: [March]) {
  @steps = []
  @selected = none
  for march in marches { add_march(march) }
}

pub fn send_scout() {
  if not make(:scout(@plan)) { return }
  @steps = []
  @selected = @game.postcards.size - 1
}

pub fn toggle_postcard(index: Size) {
  @selected = if @selected == index { none } else { index }
}
