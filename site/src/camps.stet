// A camp on the mountain, which is also a button.
import ./layout { camp_point }
import ./play
import ./trail { Camp, base_camp }

pub view CampButton(camp: Camp) {
  live is_in_reach = play.has_room and play.march_to(camp) is not none
  live days = days_ending_at(camp)

  <g
    class="camp"
    class.terminus={camp == base_camp or camp == play.summit}
    class.in-reach={@is_in_reach}
    class.on-route={not @days.is_empty()}
    transform="translate({camp_point(play.id.grade, camp).svg()})"
    role="button"
    aria-label="Camp {camp}"
    tabindex={if @is_in_reach { 0 } else { -1 }}
    on.click={play.choose_camp(camp)}
    on.keydown.enter={play.choose_camp(camp)}
    on.keydown.space.prevent={play.choose_camp(camp)}
  >
    <circle class="reach" r="30"/>
    <circle class="disc" r="20"/>
    <text class="camp-number">"{camp}"</text>
    if not @days.is_empty() { <text class="day" y="34">"day {@days.join(", ")}"</text> }
    if play.selected_postcard?.camp == camp { <Envelope/> }
  </g>
}

// The days on which the route that's shown has a march that ends here.
fn days_ending_at(camp: Camp) -> List<Text> {
  var numbers = List<Text>()
  for index, day in play.shown_days {
    if day.stop == camp and day.start != camp { numbers.push("{index + 1}") }
  }

  numbers
}

// Marks the camp that the chosen postcard came from.
view Envelope() {
  <g class="envelope">
    <path d="M -19 -58 h 38 v 26 h -13 l -6 9 l -6 -9 h -13 Z"/>
    <path d="M -19 -58 l 19 15 l 19 -15"/>
  </g>
}
