// The game that's being played.
import ./game { Game }
import ./mountain { Mountain, MountainId }

pub var id = MountainId { grade: :hill, number: 1 }
pub var game = Game(Mountain.deal(@id))
