// Every mountain that the player has set foot on. A game is saved as its moves, and replayed by the
// rules, so nothing that's saved gives the trail away.
import json { Json }

import ./game { Game, Move, Postcard, Question }
import ./mountain { Grade, Mountain, MountainId, Number, last_number }

pub type Stars = Int where 0 <= it <= 3

// It's kept so that the logbook can be listed without dealing each mountain again.
pub data Outcome is Json { has_summited: Bool, stars: Stars }

pub data Entry is Json { id: MountainId, moves: List<Move>, outcome: Outcome? = none }

// The entry that was written in last comes last.
pub data Logbook is Json { entries: List<Entry> = [] }

fn Logbook.entry(self, id: MountainId) -> Entry? { @entries.first_where(entry => entry.id == id) }

pub fn Logbook.moves(self, id: MountainId) -> List<Move> { @entry(id)?.moves else [] }

pub fn Logbook.question(self, mountain: Mountain) -> Question {
  Game.replay(mountain, @moves(mountain.id)).question()
}

// Returns false, and records nothing, if the rules refuse the move.
pub fn Logbook.record(edit self, mountain: Mountain, move: Move) -> Bool {
  spec before = Game.replay(mountain, old @moves(mountain.id))
  claim result == before.accepts(move)
  claim if not result { identical(self, old self) }

  // The move is written after the others, and replaying them gives the game that it led to.
  claim if result { @moves(mountain.id) == old @moves(mountain.id) + [move] }
  claim identical(Game.replay(mountain, @moves(mountain.id)), before.after(move))

  // There's no second try at the summit, and no scout goes without their postcard being kept.
  claim if before.is_over() { not result }
  claim if result and move is :scout(marches) {
    Game.replay(mountain, @moves(mountain.id)).postcards
      == before.postcards + [Postcard { marches, camp: mountain.trail.finish(marches) }]
  }

  // An answer that has been given can't be charged again, whichever tab asks.
  claim if move is :ask(_) and before.answer is not none { not result }

  // The mountain's one entry comes last, and has the game's own result.
  claim if result {
    @entries.last() is some(entry)
      and @entry(mountain.id) == entry
      and match before.after(move).ending() {
        some(ending) => entry.outcome is some(outcome)
          and outcome.has_summited == ending.has_summited
          and outcome.stars == ending.stars()
        none => entry.outcome is none
      }
  }

  // No other mountain's game is lost.
  claim every entry in old @entries { entry.id == mountain.id or @entries.has(entry) }
  claim every id: MountainId { id == mountain.id or @entry(id) == old @entry(id) }

  moves = @moves(mountain.id)
  var game = Game.replay(mountain, moves)
  if not game.play(move) { return false }

  outcome = game.ending()
    .map(ending => Outcome { has_summited: ending.has_summited, stars: ending.stars() })
  @entries.retain(entry => entry.id != mountain.id)
  @entries.push(Entry { id: mountain.id, moves: moves + [move], outcome })
  true
}

// The first mountain of a grade that's still in cloud, or the last if they've all been climbed.
pub fn Logbook.next(self, grade: Grade) -> MountainId {
  climbed = Set.of(@entries.filter(entry => entry.outcome is not none).map(entry => entry.id))
  var number: Number = 1
  while number < last_number and climbed.has(MountainId { grade, number }) { number += 1 }
  MountainId { grade, number }
}

// Where to take someone who comes back.
pub fn Logbook.resume(self) -> MountainId {
  latest = @entries.last() else return @next(:hill)
  if latest.outcome is none { latest.id } else { @next(latest.id.grade) }
}
