// The list of the lines that the player has drawn on the map.
import icons { Icon }

import ./cloud
import ./links
import ./play
import ./trail { Link }

pub view MapList() {
  live drawn = play.game.map.links()
  live ropes = @drawn.count(link => link.is_rope())

  <section class="map-list" aria-label="Your map">
    <header>
      <h2>"Your map"</h2>
      <p class="tally">
        "Ropes {@ropes} of {play.id.grade.ropes} · Slides {@drawn.size - @ropes} of {play.id.grade.slides}"
      </p>
    </header>
    if @drawn.is_empty() { <p class="blank">"There's nothing drawn on it."</p> }
    <ul tabindex="-1">
      for link in @drawn key link.from { <Chip link={link}/> }
    </ul>
  </section>
}

view Chip(link: Link) {
  live is_mistake = cloud.ending?.mistakes.has(link) == true

  <li class.rope={link.is_rope()} class.mistake={@is_mistake}>
    <span class="ends">"{link.from} {if link.is_rope() { "↗" } else { "↘" }} {link.to}"</span>
    if cloud.ending is not none {
      <small class="mark">
        {if @is_mistake { "wrong" } else { "right" }}
      </small>
    } else {
      <button
        class="plain"
        aria-label="Erase the {links.describe(link)}"
        disabled={play.game.is_over()}
        on.click={_ = play.make(:erase(link.from))}
      >
        <Icon name={icons.x}/>
      </button>
    }
  </li>
}
