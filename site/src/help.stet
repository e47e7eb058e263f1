// How to play, in brief and in full.
import widgets/dialog
import widgets/shortcuts

import ./keys
import ./lines
import ./mountain { longest_link, shortest_link }
import ./play
import ./trail { longest_list, longest_march }

// This stands where the postcards will be, until the first one comes.
pub view Briefing() {
  <section class="briefing" aria-label="Briefing">
    <p>
      "Somewhere in the cloud, ropes lead up and slides lead down. Camp at the start of one, and it takes you."
    </p>
    <ol>
      <li><b>"Send scouts. "</b>"Each posts you one card, from their final camp."</li>
      <li><b>"Compare the cards, "</b>"and draw what must be up there."</li>
      <li>
        <b>"Send the last climber, "</b>
        "who has {play.game.deadline()} days to reach camp {play.summit}."
      </li>
    </ol>
  </section>
}

pub view HelpDialog(on.close) {
  <dialog.Dialog class="help" aria-label="How to play" on.close={on.close()}>
    <h2 tabindex="-1" autofocus>"How to play"</h2>
    <p>
      "Give a scout up to {longest_list} marches, one for each day, of 1 to {longest_march} camps each. "
      "If a march ends where a rope or a slide begins, the scout is carried to its other end. Passing by does nothing."
    </p>
    <Example/>
    <ul>
      <li>
        "Ropes and slides are {shortest_link} to {longest_link} camps long. A march that would pass the summit stops there."
      </li>
      <li>
        "On the alps and giants, one can end where another begins. The whole chain acts that night. Each one in it needs a line on your map, which may go straight to the chain's far end."
      </li>
      <li>
        "Draw a guess with the pencil button, or by dragging a mouse from one camp to another. Every postcard is compared with your map."
      </li>
      <li>
        "The pencil refuses a line that touches base camp or the summit, isn't {shortest_link} to {longest_link} camps long, or would make a loop. "
        "To allow for chains, a line may be {lines.shortest(:alp)} to {lines.longest(:alp)} camps long on an alp, and {lines.shortest(:giant)} to {lines.longest(:giant)} on a giant. "
        "Once you've picked a start, the camps where it may end light up."
      </li>
      <li>
        "A camp gets a "
        <b>"?"</b>
        " if a march ends there on a card that doesn't fit, and a "
        <b>"✓"</b>
        " on one that does, unless it's from the summit. A tick outweighs a ? while another camp could be to blame, but it isn't proof: a rope and a slide can cancel out."
      </li>
      <li>"The last climber has one try. The deadline is exactly as long as the best route."</li>
      <li>
        "There's a star for the summit, one for a true map, and one for making that map within par, which is how many scouts the old guide needed."
      </li>
    </ul>
    <AboutTheGuide/>
    <shortcuts.Sheet commands={keys.commands}/>
    <footer><button class="primary" on.click={on.close()}>"Got it"</button></footer>
  </dialog.Dialog>
}

view AboutTheGuide() {
  <h3>"Asking the guide"</h3>
  <p>
    "Until the last climber goes, you can ask the old guide. She can't see through the cloud either, so she reasons from your postcards."
  </p>
  <ul>
    <li>
      "She thinks of every possible trail. That's one which gives all your postcards, and has the grade's numbers of ropes and slides. Each is {shortest_link} to {longest_link} camps long, and none touches base camp or the summit. There's no loop, and on a hill or a fell no chain. She makes no use of the deadline or the par."
    </li>
    <li>
      "A camp is settled if a climber who camps there ends the night in the same place on every possible trail."
    </li>
    <li>
      "She tells you the first of these that she can: a line to erase, where a settled camp really leads, that your map is true, a list worth scouting, or a camp that's still in doubt. She never draws, erases or sends anything herself."
    </li>
    <li>
      "On the alps and giants she may pass over what she can't work out in time. If she can't tell at all, that's free."
    </li>
    <li>
      "Any other answer counts as one scout against the par, for the third star, but uses up no scout. It stays until you send a scout or change your map, and asking again before then costs nothing."
    </li>
  </ul>
}

view Example() {
  <figure>
    <svg
      viewBox="-22 -70 444 134"
      role="img"
      aria-label="A trail with a rope from camp 3 to camp 8"
    >
      <path class="ground" d="M 0 0 H 400"/>
      <path class="rope" d="M 120 -12 C 150 -56 290 -56 314 -20 m -13 -3 l 13 3 l 1 -13"/>
      <path class="hop" d="M 0 12 q 20 28 40 0 q 40 36 80 0 M 320 12 q 40 36 80 0"/>
      <text class="rope-name" x="220" y="-58">"hidden rope"</text>
      <text class="hop-name" x="20" y="44">"+1"</text>
      <text class="hop-name" x="80" y="44">"+2"</text>
      <text class="hop-name" x="360" y="44">"+2"</text>
      for camp in 0..=10 {
        <circle cx={camp * 40} r="14"/>
        <text x={camp * 40}>"{camp}"</text>
      }
    </svg>
    <figcaption>
      "Marches of 1, 2 and 2 should end at camp 5. This scout writes from camp 10, so something at 1, 3 or 5 gave them a lift."
    </figcaption>
  </figure>
}
