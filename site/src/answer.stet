// What the old guide can say.
import json { Json }

import ./trail { Camp, Link, March }

pub type Answer =
  // Nothing begins at this camp.
  | erase(Camp)
  // A climber who camps at the link's start ends the night at its end.
  | draw(Link)
  | true_map
  // Two possible trails would give different postcards for this list.
  | scout(List<March>)
  | in_doubt(Camp)
  | cannot_tell

pub Answer is Json

// Whether it counts as a scout against the par.
pub fn Answer.is_paid(self) -> Bool { self != :cannot_tell }

// The camps that she names.
pub fn Answer.camps(self) -> List<Camp> {
  match self {
    :erase(camp) | :in_doubt(camp) => [camp]
    :draw(link) => [link.from, link.to]
    :true_map | :scout(_) | :cannot_tell => []
  }
}
