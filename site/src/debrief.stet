// How the climb went, once the cloud has lifted.
import icons { Icon }

import ./address
import ./game { Ending }
import ./links
import ./mountain { Grade }
import ./play
import ./shown { Shown }
import ./trail { Link, March }
import ./words

pub view Debrief(ending: Ending) {
  <section class="debrief" aria-label="How it went">
    <h2 tabindex="-1" autofocus>
      {if ending.has_summited { "Summit!" } else { "Turned back" }}
    </h2>
    <p class="outcome">{outcome(ending)}</p>
    <ul>
      <Star is_earned={ending.has_summited}>"Reach the summit in {play.game.deadline()} days"</Star>
      <Star is_earned={ending.is_mapped}>"Map every rope and slide, and nothing else"</Star>
      <Star is_earned={ending.is_up_to_par}>
        "Do that with {play.game.par()} scouts or fewer, like the old guide ({spent()})"
      </Star>
    </ul>
    <div class="replays">
      <Replay route={:last_climb} label="Your climb" marches={ending.marches}/>
      <Replay route={:best_route} label="A best route" marches={ending.best}/>
    </div>
    <Onward/>
    <RealLinks real={ending.trail.links()}/>
  </section>
}

// A crowded picture is hard to read, so each link is named too. The ropes come first.
view RealLinks(real: [Link]) {
  <section class="real-links" aria-labelledby="real-links">
    <h3 id="real-links">"What the cloud hid"</h3>
    <ul>
      for link in real.sorted_by(link => not link.is_rope()) key link.from {
        <li class.down={not link.is_rope()}>"A {links.describe(link)}"</li>
      }
    </ul>
  </section>
}

// What counted against the par.
fn spent() -> Text {
  (scouts, answers) = (play.game.postcards.size, play.game.paid_answers.size)
  if answers == 0 { return "you sent {scouts}" }
  "you sent {scouts.with_noun("scout", "scouts")} and took {answers.with_noun("answer", "answers")}, which count as {scouts + answers}"
}

view Onward() {
  live grade = play.id.grade

  <div class="onward">
    <a class="button primary" href={address.of(play.logbook.next(@grade))}>
      "Another {@grade.name}"
    </a>
    if Grade.all.get(Int(@grade) + 1) is some(harder) {
      <a class="button" href={address.of(play.logbook.next(harder))}>"On to the {harder.name}s"</a>
    }
  </div>
}

fn outcome(ending: Ending) -> Text {
  days = ending.marches.size.with_noun("day", "days")
  if ending.has_summited {
    return "Your climber stood on top after {days}. No route is quicker."
  }

  camp = ending.trail.finish(ending.marches)
  camps_left = (play.summit - camp).with_noun("camp", "camps")
  "After {days} your climber was at {words.place(camp, play.summit)}, with {camps_left} still to climb."
}

view Star(is_earned: Bool, children: view()) {
  <li class.earned={is_earned}>
    <span class="star" role="img" aria-label={if is_earned { "Earned" } else { "Not earned" }}>
      <Icon name={icons.star}/>
    </span>
    <span>children()</span>
  </li>
}

view Replay(route: Shown, label: Str, marches: [March]) {
  <button aria-label={label} aria-pressed={shown.route == route} on.click={shown.choose(route)}>
    {label}
    <small>{marches.map(march => "{march}").join(" · ")}</small>
  </button>
}
