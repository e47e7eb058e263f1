// The links that the player has drawn, and the strip of advice under the mountain.
import icons { Icon }

import ./evidence
import ./game { Postcard }
import ./links
import ./pencil
import ./play
import ./words

pub view MapNotes() {
  live drawn = play.game.map.links()
  live ropes = @drawn.count(link => link.is_rope())

  <section class="notes" aria-label="Your map">
    <header>
      <h2>"Your map"</h2>
      <p class="tally">
        "Ropes {@ropes} of {play.id.grade.ropes} · Slides {@drawn.size - @ropes} of {play.id.grade.slides}"
      </p>
    </header>
    <ul tabindex="-1">
      for link in @drawn key link.from {
        <li class.rope={link.is_rope()}>
          <span class="ends">"{link.from} {if link.is_rope() { "↗" } else { "↘" }} {link.to}"</span>
          <button
            class="plain"
            aria-label="Erase the {links.describe(link)}"
            on.click={_ = play.make(:erase(link.from))}
          >
            <Icon name={icons.x}/>
          </button>
        </li>
      }
    </ul>
  </section>
}

pub view AdviceStrip() {
  <div class="strip">
    <p class="advice" role="status">{advice()}</p>
    <button class="pencil" on.click={pencil.toggle()}>
      <Icon name={icons.pencil}/>
      if pencil.is_out { "Stop drawing" } else { "Draw a rope or slide" }
    </button>
  </div>
}

fn advice() -> Text {
  match pencil.state {
    :picking_start => "Pick the camp where you think it begins."
    :picking_end(camp) =>
      "Now pick where it ends: above camp {camp} for a rope, or below for a slide."
    :put_away => if (play.selected, play.selected_postcard) is (some(index), some(postcard)) {
      about_postcard(words.scout_name(index), postcard)
    } else {
      about_the_game()
    }
  }
}

fn about_postcard(scout: Str, postcard: Postcard) -> Text {
  place = words.place(postcard.camp, play.summit)
  if evidence.fits(play.game.map, postcard) {
    return "{scout} wrote from {place}, just as your map says."
  }

  expected = words.place(play.game.map.finish(postcard.marches), play.summit)
  "{scout} wrote from {place}, but your map says {expected}. It's wrong about one of the camps where those marches end."
}

fn about_the_game() -> Text {
  if play.game.postcards.is_empty() {
    "Ropes and slides act only where a march ends. Send a scout to stop in a few camps, and see where the postcard comes from."
  } else if play.verdicts.has(:suspect) {
    "Your map doesn't explain every postcard. Test the camps marked ?, or draw what you think is there."
  } else {
    "Your map explains every postcard so far."
  }
}
