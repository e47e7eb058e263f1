// The game that's being played: which mountain it's on, and its moves, which are saved in the
// logbook.
import storage
import widgets/toasts

import ./address
import ./evidence
import ./game { Game, Move, Question }
import ./logbook { Logbook }
import ./mountain { Mountain, MountainId }

live saved = storage.slot("logbook", Logbook {})
pub live logbook = @saved.value

pub var id = address.mountain() else @logbook.resume()
live mountain = Mountain.deal(@id)

// A view gets this game's ending from cloud.stet.
pub live game = saved_game()

pub live summit = @id.grade.summit()
pub live verdicts = evidence.verdicts(@game.map, @game.postcards)

// An empty logbook stands in for one that can't be read, and would pass for a first visit.
task report_unreadable {
  run while @saved.is_unreadable

  toasts.show(
    "Your saved games couldn't be read, so the logbook starts afresh. The old one stays in this browser's storage.",
    kind: :error,
    duration: 0s,
  )
}

// This is a function so that a claim in app.stet can name it.
fn saved_game() -> Game { Game.replay(@mountain, @logbook.moves(@id)) }

pub fn open(wanted: MountainId) { @id = wanted }

// Returns false if the rules refuse the move, or if it answers a question that's out of date.
pub fn make(move: Move, in_answer_to: Question? = none) -> Bool {
  climbed = copy @mountain
  @saved.change(book => {
    is_stale = in_answer_to is some(question) and question != book.question(climbed)
    not is_stale and book.record(climbed, move)
  })
}
