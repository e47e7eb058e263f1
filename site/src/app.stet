// The whole page, and the claims that cover all of it.
import router
import site
import widgets/dialog
import widgets/toasts
import widgets/tooltips

import ./address
import ./advice { AdviceStrip }
import ./asking { GuidePanel }
import ./climber
import ./cloud
import ./debrief { Debrief }
import ./game { Game }
import ./mountain { Mountain, MountainId }
import ./help { Briefing }
import ./keys
import ./map_list { MapList }
import ./masthead { Masthead }
import ./notice { Notice }
import ./pencil
import ./picture { Picture }
import ./plan
import ./planner { Planner }
import ./play
import ./postcards { Postcards }
import ./words

// The guide works on 64-bit words, which JavaScript is slow at.
const config = site.Config { wasm: ["site/src/counsel"] }

// Only play.stet has the mountain. No view can deal it again, or try a move on a copy of the game
// to see what would happen.
claim never uses Mountain.deal except [play.mountain]
claim never uses Game.play except [play.saved_game, play.make]

// The ending holds the trail, so the views get it from cloud.stet, once the cloud has lifted.
claim never uses Game.ending except [cloud.ending_once_lifted, climber.Climber, play.make]

// The page saves only by making a move.
claim never uses Storage.set except [play.make]

// An address that names no mountain is replaced by one that does.
task follow_address {
  restart on router.url

  wanted = address.mountain() else play.logbook.resume()
  if address.mountain() is none { router.replace(address.of(wanted)) }
  if wanted != play.id { go_to(wanted) }
}

// Whatever was under way belongs to the mountain that's being left, and so does any refusal.
fn go_to(wanted: MountainId) {
  pencil.put_away()
  notice.clear()
  asking.ask_guide.stop()
  plan.clear()
  cloud.end_walk()
  play.open(wanted)
}

view Page() {
  <title>"{words.mountain_name(play.id)} · The Mountain in Cloud"</title>
  <div class="page light grade-{play.id.grade.name}" on.keydown={keys.press(event)}>
    <Masthead/>
    <main class="game" key={play.id}>
      <section class="stage" id="stage"><Signpost/><Picture/><Notice/><AdviceStrip/></section>
      <div class="desk">
        if cloud.ending is some(ending) {
          <Debrief ending={ending}/>
        } else if cloud.is_climbing {
          <section class="waiting">
            <h2>"Into the cloud…"</h2><p>"Everyone at base camp is holding their breath."</p>
          </section>
        } else {
          <Planner/>
          <GuidePanel/>
        }
        <MapList/>
        if not play.game.postcards.is_empty() {
          <Postcards/>
        } else if not play.game.is_over() {
          <Briefing/>
        }
      </div>
    </main>
    <dialog.ConfirmDialog/>
    <toasts.ToastList/>
    <tooltips.Tooltips/>
  </div>
}

// The mountain's name, and all that's known of it before anyone has climbed.
view Signpost() {
  live grade = play.id.grade

  <div class="signpost">
    <hgroup>
      <h1>{words.mountain_name(play.id)}</h1>
      <p>
        "{@grade.title} no. {play.id.number} hides {@grade.ropes.with_noun("rope", "ropes")} and {@grade.slides.with_noun("slide", "slides")}."
      </p>
      if @grade.chains > 0 { <p>"Here one can end where another begins."</p> }
    </hgroup>
    <dl class="facts">
      <div><dt>"Deadline"</dt><dd>"{play.game.deadline()} days"</dd></div>
      <div><dt>"Scouts left"</dt><dd>"{play.game.scouts_left()}"</dd></div>
    </dl>
  </div>
}
