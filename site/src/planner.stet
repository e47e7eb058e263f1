// The list of marches, and the buttons that write it and send it up the mountain.
import icons { Icon }
import extra/sortable

import ./play
import ./trail { longest_march }
import ./words

pub view Planner() {
  // A key that's pressed here while a march is out of its place isn't a shortcut.
  <section
    id="planner"
    class="planner"
    aria-label="The list of marches"
    on.keydown={if play.is_moving { event.stop_propagation() }}
  >
    <header>
      <h2>"Daily marches"</h2>
      <button
        class="ghost small"
        disabled={play.steps.is_empty()}
        on.click={play.remove_last_march()}
      >
        <Icon name={icons.delete}/>"Take one off"
      </button>
      <button class="ghost small" disabled={play.steps.is_empty()} on.click={play.set_plan([])}>
        "Clear"
      </button>
    </header>
    <div class="march-buttons">
      for march in 1..=longest_march {
        <button
          aria-label="March {march}"
          disabled={not play.has_room}
          on.click={play.add_march(march)}
        >
          "+{march}"
        </button>
      }
    </div>
    <div class="itinerary">
      if play.steps.is_empty() {
        <p>"Press a number, or a camp on the mountain, for each day's march."</p>
      } else {
        <sortable.Column board={play.board} index={0} label="Marches">
          view row(step) { <b class="march">"{step.march}"</b> }
        </sortable.Column>
      }
    </div>
    <p class="forecast">{forecast()}</p>
    <div class="send">
      <ScoutButton/>
      <button
        class="last-climber"
        disabled={play.is_moving or not play.game.can_climb(play.plan)}
        on.click={play.send_last_climber()}
      >
        <Icon name={icons.flag}/>"Send the last climber"
      </button>
    </div>
  </section>
}

fn forecast() -> Text {
  if play.plan.is_empty() { return "Every climber starts from base camp." }
  ending = "By your map, day {play.plan.size} ends at {words.place(play.plan_end, play.summit)}."
  if play.plan.size <= play.game.deadline() { return ending }
  "{ending} That's past the deadline, so only a scout can go."
}

view ScoutButton() {
  <button
    class="primary"
    disabled={play.is_moving or not play.game.can_scout(play.plan)}
    on.click={play.send_scout()}
  >
    if play.game.scouts_left() == 0 {
      "No scouts left"
    } else {
      <Icon name={icons.footprints}/>"Send {words.scout_name(play.game.postcards.size)} to scout"
    }
  </button>
}
