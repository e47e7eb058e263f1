// The pile of postcards, with the newest on top.
import icons { Icon }

import ./game { Postcard }
import ./plan
import ./play
import ./shown
import ./trail { Camp }
import ./words

pub view Postcards() {
  live postcards = play.game.postcards

  <section class="pile" aria-label="Postcards">
    <header>
      <h2>"Postcards"</h2>
      <p class="par">"{@postcards.size} sent · The old guide needed {play.game.par()}"</p>
    </header>
    <ol>
      for age, postcard in @postcards.reversed() key @postcards.size - age {
        <Card index={@postcards.size - 1 - age} postcard={postcard}/>
      }
    </ol>
  </section>
}

view Card(index: Size, postcard: Postcard) {
  live scout = words.scout_name(index)
  live is_shown = shown.route == :postcard(index)

  <li class="postcard" class.selected={@is_shown}>
    <Vignette camp={postcard.camp}/>
    <div class="writing">
      <button
        class="plain greeting"
        aria-pressed={@is_shown}
        on.click={shown.choose(:postcard(index))}
      >
        "{@scout}, from {words.place(postcard.camp, play.summit)}"
      </button>
      <q>{words.message(play.id, index, postcard.camp)}</q>
      <p class="marches">
        <span class="sr-only">"Marches: "</span>
        for day, march in postcard.marches key day { <b>"{march}"</b>" " }
      </p>
      <Comparison postcard={postcard}/>
    </div>
    <button
      class="ghost icon small reuse"
      hidden={play.game.is_over()}
      aria-label="Reuse {@scout}'s marches"
      data-tip="Reuse these marches"
      on.click={plan.reuse(postcard.marches)}
    >
      <Icon name={icons.repeat}/>
    </button>
  </li>
}

view Comparison(postcard: Postcard) {
  live gap = postcard.camp - play.game.map.finish(postcard.marches)

  <p class="comparison" class.fits={@gap == 0}>
    if @gap == 0 {
      "Fits your map"
    } else {
      "{@gap.abs()} {if @gap > 0 { "higher" } else { "lower" }} than your map says"
    }
  </p>
}

// The picture on a postcard. The higher the camp, the more of the peak shows above the cloud.
view Vignette(camp: Camp) {
  live cloud_y = 30 + 26 * camp / play.summit

  <svg class="vignette" viewBox="0 0 72 88" preserveAspectRatio="xMidYMid slice" aria-hidden="true">
    <circle cx="58" cy="15" r="7" fill="var(--sun)"/>
    <path d="M -14 88 L 30 12 L 46 38 L 54 30 L 90 88 Z" fill="var(--rock)"/>
    <path d="M 30 12 L 40 28 L 34 26 L 29 33 L 26 26 L 20 29 Z" fill="var(--snow)"/>
    <path
      d="M -6 {@cloud_y} a 12 12 0 0 1 22 0 a 11 11 0 0 1 20 2 a 13 13 0 0 1 24 -1 a 10 10 0 0 1 18 0 V 88 H -6 Z"
      fill="#fff"
      opacity="0.94"
    />
    <path d="M 6 88 L 36 44 L 66 88 Z" fill="var(--slide)"/>
    <text x="36" y="81">"{camp}"</text>
  </svg>
}
