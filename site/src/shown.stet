// Whose route is drawn on the mountain.
import ./cloud
import ./plan
import ./play
import ./trail { March }

pub type Shown = plan | postcard(Size) | last_climb | best_route

var chosen = Shown.plan

// This counts the player's choices, so that choosing a route again plays it again.
pub var times_chosen = 0

pub live route = if @chosen == :plan and play.game.is_over() { Shown.last_climb } else { @chosen }
pub live postcard = if @route is :postcard(index) { play.game.postcards.get(index) } else { none }
pub live days = cloud.known_trail.days(marches())

pub fn marches() -> List<March> {
  match @route {
    :plan => plan.marches
    :postcard(_) => @postcard?.marches else []
    :last_climb => play.game.last_climb else []
    :best_route => cloud.ending?.best else []
  }
}

// The page changes the route by itself when the list changes, or somebody is sent.
pub fn set(wanted: Shown) { @chosen = wanted }

// The player chooses a route. Choosing the postcard that's already shown goes back to the plan.
pub fn choose(wanted: Shown) {
  if cloud.is_climbing { return }
  set(if @route == wanted and not play.game.is_over() { :plan } else { wanted })
  @times_chosen += 1
  Window.scroll_into_view("stage")
}
