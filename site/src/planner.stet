// The list of marches, and the buttons that write it and send it up the mountain.
import icons { Icon }
import extra/sortable

import ./plan
import ./play
import ./sending
import ./trail { longest_march }
import ./words

pub view Planner() {
  // A key that's pressed here while a march is out of its place isn't a shortcut.
  <section
    id="planner"
    class="planner"
    aria-label="The list of marches"
    on.keydown={if plan.is_moving { event.stop_propagation() }}
  >
    <header>
      <h2>"Daily marches"</h2>
      <button
        class="ghost small"
        disabled={plan.marches.is_empty()}
        on.click={plan.remove_last_march()}
      >
        <Icon name={icons.delete}/>"Take one off"
      </button>
      <button class="ghost small" disabled={plan.marches.is_empty()} on.click={plan.clear()}>
        "Clear"
      </button>
    </header>
    <div class="march-buttons">
      for march in 1..=longest_march {
        <button
          aria-label="March {march}"
          disabled={not plan.has_room}
          on.click={plan.add_march(march)}
        >
          "+{march}"
        </button>
      }
    </div>
    <div class="itinerary">
      if plan.marches.is_empty() {
        <p>"Press a number, or a camp on the mountain, for each day's march."</p>
      } else {
        <sortable.Column board={plan.board} index={0} label="Marches">
          view row(step) { <b class="march">"{step.march}"</b> }
        </sortable.Column>
      }
    </div>
    <p class="forecast">{forecast()}</p>
    <div class="send">
      <ScoutButton/>
      <button
        class="last-climber"
        disabled={not sending.can_send_last_climber}
        on.click={sending.send_last_climber()}
      >
        <Icon name={icons.flag}/>"Send the last climber"
      </button>
    </div>
  </section>
}

fn forecast() -> Text {
  if plan.marches.is_empty() { return "Every climber starts from base camp." }
  ending = "By your map, day {plan.marches.size} ends at {words.place(plan.end, play.summit)}."
  if plan.marches.size <= play.game.deadline() { return ending }
  "{ending} That's past the deadline, so only a scout can go."
}

view ScoutButton() {
  <button class="primary" disabled={not sending.can_send_scout} on.click={sending.send_scout()}>
    if play.game.scouts_left() == 0 {
      "No scouts left"
    } else {
      <Icon name={icons.footprints}/>"Send {words.scout_name(play.game.postcards.size)} to scout"
    }
  </button>
}
