// The little climber, who marks the end of the plan and acts out the real climbs.
import ./ascent { Leg }
import ./cloud
import ./layout
import ./links
import ./plan
import ./play
import ./shown
import ./trail { March, Trail }

pub view Climber() {
  // The last climber walks on the real trail before the cloud lifts, so `cloud.ending` is too late.
  if play.game.ending() is some(ending) {
    <Climbing key={shown.times_chosen} trail={ending.trail} marches={shown.marches()}/>
  } else if shown.route == :plan {
    <Planning/>
  }
}

view Planning() {
  live at = layout.camp_point(play.id.grade, plan.end)

  <g class="climber planning" style.translate="{@at.x}px {@at.y}px">
    <Figure/>
  </g>
}

view Climbing(trail: Trail, marches: List<March>) {
  live legs = ascent.legs(play.id.grade, trail, marches, links.curve_of)
  var seconds = 0.0
  live progress = ascent.progress(@legs, @seconds)
  live is_done = @seconds >= ascent.duration(@legs)

  task walk {
    is_last_climb = cloud.is_climbing
    is_still = Window.matches_media("(prefers-reduced-motion: reduce)")
    var last_frame = await Window.next_frame()
    while not @is_done and not is_still {
      frame = await Window.next_frame()

      // A hidden tab gets no frames, so a long gap counts as a short one.
      @seconds += min(frame - last_frame, 100.0) / 1000.0
      last_frame = frame
      if @progress is some(now) and @legs[now.index].motion is :carried(link) { cloud.meet(link) }

      // The player has skipped to the end.
      if is_last_climb and not cloud.is_climbing { break }
    }

    @seconds = ascent.duration(@legs)
    cloud.end_walk()
  }

  now = @progress else return
  leg = @legs[now.index]

  <g class="climber" class.marching={leg.motion == :march} transform="translate({now.at.svg()})">
    <Figure/>
    if not @is_done {
      <text class="cry" y="-78">{cry(leg)}</text>
    } else if trail.finish(marches) == trail.summit() {
      <Confetti/>
    }
  </g>
}

fn cry(leg: Leg) -> Text {
  :carried(link) = leg.motion else return "Day {leg.day}"
  if link.is_rope() { "A rope!" } else { "Whoooa!" }
}

view Figure() {
  <g class="figure" aria-hidden="true">
    <path class="limbs" d="M -2 -31 l -5 13 M 2 -31 l 5 6 v 7 M 1 -43 l 11 5 M 14 -45 l 2 27"/>
    <rect class="pack" x="-15" y="-49" width="11" height="18" rx="4"/>
    <rect class="coat" x="-6" y="-49" width="13" height="21" rx="5"/>
    <circle class="face" cx="1" cy="-55" r="6.5"/>
    <path class="hat" d="M -6 -56 a 7 8 0 0 1 14 0 Z M 1 -68 a 2.5 2.5 0 1 0 0.1 0"/>
  </g>
}

view Confetti() {
  for index in 0..30 {
    <g transform="translate(0 -30) rotate({index * 12})">
      <rect class="confetti" x="-3" width="6" height="11"/>
    </g>
  }
}
