import widgets/dialog
import widgets/toasts
import widgets/tooltips

import ./debrief { Debrief }
import ./notes { AdviceStrip, MapNotes }
import ./picture { Picture }
import ./planner { Planner }
import ./play
import ./postcards { Postcards }
import ./words

view Page() {
  <div class="page light grade-{play.id.grade.name}">
    <main class="game">
      <section class="stage" id="stage"><Signpost/><Picture/><AdviceStrip/></section>
      <div class="desk">
        if play.ending is some(ending) {
          <Debrief ending={ending}/>
        } else if play.is_climbing {
          <section class="waiting">
            <h2>"Into the cloud…"</h2><p>"Everyone at base camp is holding their breath."</p>
          </section>
        } else {
          <Planner/>
        }
        <MapNotes/>
        <Postcards/>
      </div>
    </main>
    <dialog.ConfirmDialog/>
    <toasts.ToastList/>
    <tooltips.Tooltips/>
  </div>
}

// The mountain's name, and all that's known of it before anyone has climbed.
view Signpost() {
  live grade = play.id.grade

  <div class="signpost">
    <hgroup>
      <h1>{words.mountain_name(play.id)}</h1>
      <p>
        "{@grade.title} no. {play.id.number} hides {@grade.ropes.with_noun("rope", "ropes")} and {@grade.slides.with_noun("slide", "slides")}."
      </p>
    </hgroup>
    <dl class="facts">
      <div><dt>"Deadline"</dt><dd>"{play.game.deadline()} days"</dd></div>
      <div><dt>"Scouts left"</dt><dd>"{play.game.scouts_left()}"</dd></div>
    </dl>
  </div>
}
