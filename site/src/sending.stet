// Who may be sent up the mountain, and sending them.
import widgets/dialog
import widgets/toasts

import ./cloud
import ./plan
import ./play
import ./shown
import ./words

// Whoever is sent takes the list that's on screen. So until a march that's out of its place is
// dropped, there's no list to take.
live list_to_take = if plan.is_moving { none } else { some(plan.marches) }

pub live can_send_scout = @list_to_take is some(marches) and play.game.can_scout(marches)
pub live can_send_last_climber = @list_to_take is some(marches) and play.game.can_climb(marches)

pub fn send_scout() {
  marches = @list_to_take else return
  if not play.make(:scout(marches)) { return }
  plan.clear()
  shown.set(:postcard(play.game.postcards.size - 1))
}

// There's no going back from this, so it asks first.
pub action send_last_climber() {
  skip if running

  (asked_on, marches) = (play.id, copy plan.marches)
  is_sure = await dialog.confirm(
    "Send the last climber?",
    detail: last_warning(),
    accept: "Go for the summit",
    decline: "Not yet",
  )
  if not is_sure or play.id != asked_on { return }

  // A finger that was already on a march can move it while the question is open.
  if @list_to_take != marches { return toasts.show("Your list changed, so nobody was sent.") }

  if not play.make(:climb(marches)) { return }
  plan.clear()
  shown.set(:last_climb)
  cloud.begin_walk()
  Window.scroll_into_view("stage")
}

fn last_warning() -> Text {
  forecast = if plan.end == play.summit {
    "By your map, these marches reach the summit in time."
  } else {
    "By your map, these marches end at {words.place(plan.end, play.summit)}, short of the summit."
  }

  "{forecast} There's only one try, and your map is marked as it stands now."
}
