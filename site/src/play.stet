// The game that's being played, and the list of marches that's being written for it.
import storage
import worker
import extra/sortable
import widgets/dialog
import widgets/toasts

import ./address
import ./cloud
import ./counsel
import ./evidence
import ./game { Game, Move, Question }
import ./logbook { Logbook }
import ./mountain { Mountain, MountainId }
import ./notice
import ./trail { Camp, March, longest_list, longest_march }
import ./words

// A march has an id, so that it can be dragged to another day.
pub data Step { key id: Int, march: March }

// Whose route is drawn on the mountain.
pub type Shown = plan | postcard(Size) | last_climb | best_route

live saved = storage.slot("logbook", Logbook {})
pub live logbook = @saved.value

pub var id = address.mountain() else @logbook.resume()
live mountain = Mountain.deal(@id)
pub live game = saved_game()

pub var steps: List<Step> = []
var steps_written = 0
var chosen = Shown.plan

// This counts the choices, so that choosing a route again plays it again.
pub var showings = 0

pub live shown = if @chosen == :plan and @game.is_over() { Shown.last_climb } else { @chosen }
pub live summit = @id.grade.summit()
pub live plan = @steps.map(step => step.march)
pub live plan_end = @game.map.finish(@plan)
pub live has_room = @steps.size < longest_list

pub live board = sortable.board(
  [@steps],
  step => step.id,
  step => "march of {step.march}",
  flow: :across,
  on.move: move_step(value),
)

// Until a march is dropped, the order on screen isn't the plan's, so nobody can be sent.
pub live is_moving = @board.planned is some(move) and move.from != move.to

pub live shown_postcard = if @shown is :postcard(index) { @game.postcards.get(index) } else { none }

pub live verdicts = evidence.verdicts(@game.map, @game.postcards)
pub live shown_days = cloud.known_trail.days(shown_marches())

// An empty logbook stands in for one that can't be read, and would pass for a first visit.
task report_unreadable {
  run while @saved.is_unreadable

  toasts.show(
    "Your saved games couldn't be read, so the logbook starts afresh. The old one stays in this browser's storage.",
    kind: :error,
    duration: 0s,
  )
}

// This is a function so that a claim in app.stet can name it.
fn saved_game() -> Game { Game.replay(@mountain, @logbook.moves(@id)) }

pub fn shown_marches() -> List<March> {
  match @shown {
    :plan => @plan
    :postcard(_) => @shown_postcard?.marches else []
    :last_climb => @game.last_climb else []
    :best_route => cloud.ending?.best else []
  }
}

pub fn open(wanted: MountainId) {
  ask_guide.stop()
  @id = wanted
  set_plan([])
  cloud.end_walk()
}

// Returns false if the rules refuse the move, or if it answers a question that's out of date.
pub fn make(move: Move, in_answer_to: Question? = none) -> Bool {
  climbed = copy @mountain
  @saved.change(book => {
    is_stale = in_answer_to is some(question) and question != book.question(climbed)
    not is_stale and book.record(climbed, move)
  })
}

// She thinks in a worker, so play goes on meanwhile. Her answer is shown only from the logbook, so
// it's never seen without being paid for.
pub action ask_guide() {
  skip if running

  if not @game.can_ask() { return }
  question = @game.question()
  answer = await worker.run(() => counsel.answer(question)) else return toasts.show(
    "The guide couldn't be reached, so no answer was counted.",
    kind: :error,
  )

  if not make(:ask(answer), in_answer_to: question) and @game.can_ask() {
    toasts.show("Your map or postcards changed while she was thinking, so no answer was counted.")
  }
}

pub fn add_march(march: March) {
  if @game.is_over() { return }
  if not @has_room {
    return notice.refuse("A list has room for only {longest_list} marches.")
  }

  @steps_written += 1
  @steps.push(Step { id: @steps_written, march })
  @chosen = :plan
}

// The march that would take the plan on to this camp, if it's near enough.
pub fn march_to(camp: Camp) -> March? { March.of(camp - @plan_end) }

pub fn choose_camp(camp: Camp) {
  if march_to(camp) is some(march) { return add_march(march) }
  notice.refuse(
    "A march goes 1 to {longest_march} camps up, and your list has got to {words.place(@plan_end, @summit)}."
  )
}

fn move_step(move: sortable.Move<Int>) {
  move.apply(edit @steps, step => step.id)
  @chosen = :plan
}

pub fn remove_last_march() {
  _ = @steps.pop()
  @chosen = :plan
}

pub fn set_plan(marches: [March]) {
  @steps = []
  @chosen = :plan
  for march in marches { add_march(march) }
}

pub fn reuse(marches: [March]) {
  set_plan(marches)
  Window.scroll_into_view("planner")
}

pub fn send_scout() {
  if @is_moving or not make(:scout(@plan)) { return }
  @steps = []
  @chosen = :postcard(@game.postcards.size - 1)
}

// There's no going back from this, so it asks first.
pub action send_last_climber() {
  skip if running

  (asked_on, marches) = (@id, copy @plan)
  is_sure = await dialog.confirm(
    "Send the last climber?",
    detail: last_warning(),
    accept: "Go for the summit",
    decline: "Not yet",
  )
  if not is_sure or @id != asked_on { return }

  // A finger that was already on a march can move it while the question is open.
  if @is_moving or @plan != marches { return toasts.show("Your list changed, so nobody was sent.") }

  if not make(:climb(marches)) { return }
  @steps = []
  @chosen = :last_climb
  cloud.begin_walk()
  Window.scroll_into_view("stage")
}

fn last_warning() -> Text {
  forecast = if @plan_end == @summit {
    "By your map, these marches reach the summit in time."
  } else {
    "By your map, these marches end at {words.place(@plan_end, @summit)}, short of the summit."
  }

  "{forecast} There's only one try, and your map is marked as it stands now."
}

// Choosing the postcard that's already shown goes back to the plan.
pub fn show(route: Shown) {
  if cloud.is_climbing { return }
  @chosen = if @shown == route and not @game.is_over() { :plan } else { route }
  @showings += 1
  Window.scroll_into_view("stage")
}
