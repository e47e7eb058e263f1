// The strip of advice under the mountain, with the button that's beside it.
import icons { Icon }

import ./cloud
import ./evidence
import ./game { Postcard }
import ./pencil
import ./play
import ./route
import ./shown
import ./words

pub view AdviceStrip() {
  <div class="strip">
    <p class="advice" role="status">{about_this_moment()}</p>
    if cloud.is_climbing {
      <button autofocus on.click={cloud.end_walk()}>"Skip to the end"</button>
    } else if cloud.ending is none {
      <button class="pencil" on.click={pencil.toggle()}>
        <Icon name={icons.pencil}/>
        if pencil.is_out { "Stop drawing" } else { "Draw a rope or slide" }
      </button>
    }
  </div>
}

fn about_this_moment() -> Text {
  if cloud.is_climbing { return "The last climber is on the way." }
  if cloud.ending is not none {
    return "The cloud has lifted. Choose a route or a postcard, to see where it really went."
  }

  if pencil.instruction() is some(instruction) { return instruction }
  if shown.route is :postcard(index) and shown.postcard is some(postcard) {
    return about_postcard(words.scout_name(index), postcard)
  }

  about_the_game()
}

fn about_postcard(scout: Str, postcard: Postcard) -> Text {
  place = words.place(postcard.camp, play.summit)
  if evidence.fits(play.game.map, postcard) {
    return about_shortcut() else "{scout} wrote from {place}, just as your map says."
  }

  expected = words.place(play.game.map.finish(postcard.marches), play.summit)
  "{scout} wrote from {place}, but your map says {expected}. It's wrong about one of the camps where those marches end."
}

fn about_the_game() -> Text {
  if about_shortcut() is some(warning) {
    warning
  } else if play.game.postcards.is_empty() {
    "Ropes and slides act only where a march ends. Send a scout to stop in a few camps, and see where the postcard comes from."
  } else if play.game.scouts_left() == 0 {
    "There are no scouts left. Finish your map, and send the last climber."
  } else if play.verdicts.has(:suspect) {
    "Your map doesn't explain every postcard. Test the camps marked ?, or draw what you think is there."
  } else if route.best_route(play.game.map)?.size == play.game.deadline() {
    "Your map explains every postcard, and has a way up in time. Scout some more, or send the last climber."
  } else {
    "Your map explains every postcard so far, but has no way up in time. Keep looking."
  }
}

// No route on the trail beats the deadline, so a map on which one does can't be true.
fn about_shortcut() -> Text? {
  days = try route.best_route(play.game.map)?.size
  if days >= play.game.deadline() { return none }

  warning = "Your map must be wrong, since it has a way up in {days.with_noun("day", "days")} and the best route takes {play.game.deadline()}."
  can_test = play.game.scouts_left() > 0 and play.verdicts.has(:suspect)
  if can_test { "{warning} Test the camps marked ?." } else { warning }
}
