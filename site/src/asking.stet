// Asking the old guide, and her answer in words and on the mountain.
import icons { Icon }
import worker
import widgets/toasts

import ./answer { Answer }
import ./counsel
import ./layout { camp_point }
import ./plan
import ./play

// She thinks in a worker, so play goes on meanwhile. Her answer is shown only from the logbook, so
// it's never seen without being paid for.
pub action ask_guide() {
  skip if running

  if not play.game.can_ask() { return }
  question = play.game.question()
  answer = await worker.run(() => counsel.answer(question)) else return toasts.show(
    "The guide couldn't be reached, so no answer was counted.",
    kind: :error,
  )

  if not play.make(:ask(answer), in_answer_to: question) and play.game.can_ask() {
    toasts.show("Your map or postcards changed while she was thinking, so no answer was counted.")
  }
}

pub view GuidePanel() {
  live sent = play.game.postcards.size.with_noun("scout", "scouts")
  live taken = play.game.paid_answers.size.with_noun("answer", "answers")

  <section class="guide" aria-label="The old guide">
    <header>
      <button aria-describedby="price" aria-busy={ask_guide.running} on.click={ask_guide()}>
        <Icon name={icons.compass}/>"Ask the guide"
      </button>
      <p class="taken">"{@sent} sent · {@taken} taken"</p>
    </header>
    <p id="price" class="price">{price()}</p>
    <div class="reply" role="status">
      if play.game.answer is some(answer) {
        <p class="answer">{in_words(answer)}</p>
        if answer is :scout(marches) {
          <button on.click={plan.reuse(marches)}>"Put it in the planner"</button>
        }
      } else if ask_guide.running {
        <p class="thinking">"She's reading your postcards…"</p>
      }
    </div>
  </section>
}

fn price() -> Text {
  if play.game.can_ask() {
    "An answer counts as one scout against the par of {play.game.par()}, but uses up no scout."
  } else {
    "Asking again is free, until you send a scout or change your map."
  }
}

fn in_words(answer: Answer) -> Text {
  match answer {
    :erase(camp) => "Nothing begins at camp {camp}. Erase the line that starts there."
    :draw(link) =>
      "Camp {link.from} leads to camp {link.to}. That's where a climber ends the night."
    :true_map => "Your map is true."
    :scout(marches) => "Send a scout with {marches.map(march => "{march}").join(", ")}."
    :in_doubt(camp) => "Camp {camp} is still in doubt."
    :cannot_tell => "I can't tell, so this one's free. Short lists are easier for me to read."
  }
}

// A ring and an arrow at each camp that she names.
pub view Pointers() {
  live named = play.game.answer?.camps() else []

  for camp in 0..=play.summit {
    if not @named.has(camp) { continue }
    <g
      class="pointer"
      role="img"
      aria-label="The guide points at camp {camp}"
      transform="translate({camp_point(play.id.grade, camp).svg()})"
    >
      <circle class="halo" r="34"/>
      <circle class="ring" r="34"/>
      <path d="M 0 -36 l 19 -24 h -11 v -18 h -16 v 18 h -11 Z" transform="rotate(-40)"/>
    </g>
  }
}
