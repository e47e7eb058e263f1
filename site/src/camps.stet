// A camp on the mountain, which is also a button.
import ./cloud
import ./evidence { Verdict }
import ./layout { camp_point, camp_radius }
import ./pencil
import ./plan
import ./play
import ./shown
import ./trail { Camp, base_camp }

pub view CampButton(camp: Camp) {
  live is_open = not play.game.is_over()
  live is_next = plan.has_room and plan.march_to(camp) is not none
  live light = pencil.light_at(camp)
  live is_in_reach = if @light is some(light) { light == :lit } else { @is_open and @is_next }

  // The keys reach the unlit camps too, to let go of the start or to hear why a line is refused.
  live is_tab_stop = pencil.is_out or @is_in_reach
  live verdict = if @is_open { play.verdicts[camp] } else { Verdict.untried }
  live days = days_ending_at(camp)

  fn choose() {
    if not @is_open { return }
    if pencil.is_out { pencil.pick(camp) } else { plan.choose_camp(camp) }
  }

  <g
    class="camp {@verdict.name}"
    class.drawing={@light is not none}
    class.anchor={@light is some(:start)}
    class.terminus={camp == base_camp or camp == play.summit}
    class.rope-foot={cloud.known_trail.next(camp) > camp}
    class.slide-top={cloud.known_trail.next(camp) < camp}
    class.in-reach={@is_in_reach}
    class.on-route={not @days.is_empty()}
    transform="translate({camp_point(play.id.grade, camp).svg()})"
    role="button"
    aria-label="Camp {camp}"
    aria-description={if @verdict != :untried { @verdict.name }}
    aria-disabled={not @is_open}
    tabindex={if @is_tab_stop { 0 } else { -1 }}
    on.click={choose()}
    on.keydown.enter={choose()}
    on.keydown.space.prevent={choose()}
    on.pointerenter={pencil.hover(camp)}
    on.pointerleave={pencil.hover(none)}
    on.pointerdown={if @is_open and event.button == 0 { pencil.press(event.id, camp) }}
    on.pointerup={pencil.release(event.id, camp)}
  >
    <circle class="reach" r="30"/>
    <circle class="disc" r={camp_radius}/>
    <text class="camp-number">"{camp}"</text>
    <Badge verdict={@verdict}/>
    if not @days.is_empty() { <text class="day" y="34">"day {@days.join(", ")}"</text> }
    if shown.postcard?.camp == camp { <Envelope/> }
  </g>
}

// The days on which the route that's shown has a march that ends here.
fn days_ending_at(camp: Camp) -> List<Text> {
  var numbers = List<Text>()
  for index, day in shown.days {
    if day.stop == camp and day.start != camp { numbers.push("{index + 1}") }
  }

  numbers
}

view Badge(verdict: Verdict) {
  if verdict == :untried { return }
  <g class="verdict" transform="translate(19 -17)">
    <circle r="10"/>
    if verdict == :checked { <path d="M -4.5 0 l 3 3.5 l 6 -7"/> } else { <text>"?"</text> }
  </g>
}

// Marks the camp that the chosen postcard came from.
view Envelope() {
  <g class="envelope">
    <path d="M -19 -58 h 38 v 26 h -13 l -6 9 l -6 -9 h -13 Z"/>
    <path d="M -19 -58 l 19 15 l 19 -15"/>
  </g>
}
