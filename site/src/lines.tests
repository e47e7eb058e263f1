import ./mountain { Mountain, MountainId, last_number }
import ./trail { Camp, trail_with }

fn on_blank_map(grade: Grade, from: Camp, to: Camp) -> Refusal? {
  refusal(grade, Trail(grade.summit()), Link { from, to })
}

test on_blank_map {
  :hill, 3, 4    => some(:wrong_length(1))
  :hill, 3, 7    => some(:wrong_length(4))
  :hill, 3, 8    => none
  :fell, 3, 13   => none
  :fell, 3, 14   => some(:wrong_length(11))
  :fell, 9, 5    => some(:wrong_length(4))
  :fell, 9, 4    => none
  :fell, 19, 9   => none
  :fell, 19, 8   => some(:wrong_length(11))
  :alp, 3, 4     => some(:wrong_length(1))
  :alp, 3, 5     => none
  :alp, 3, 23    => none
  :alp, 3, 24    => some(:wrong_length(21))
  :giant, 4, 3   => some(:wrong_length(1))
  :giant, 29, 27 => none
  :giant, 34, 4  => none
  :giant, 34, 3  => some(:wrong_length(31))
  :hill, 7, 0    => some(:bad_end)
  :hill, 12, 14  => some(:bad_end)
  :giant, 28, 35 => some(:bad_end)
  :hill, 0, 7    => some(:bad_start)
  :hill, 14, 0   => some(:bad_start)
}

test "a loop is the last reason, and a line may replace the one at its start" {
  map = trail_with(14, [(2, 9), (9, 4)])
  expect refusal(:hill, map, Link { from: 9, to: 2 }) == some(:makes_loop)
  expect refusal(:hill, map, Link { from: 4, to: 2 }) == some(:wrong_length(2))
  expect refusal(:alp, trail_with(27, [(2, 9), (9, 4)]), Link { from: 4, to: 2 })
    == some(:makes_loop)
  expect refusal(:hill, map, Link { from: 9, to: 3 }) is none
}

test "every real rope and slide can be drawn, and so can a line to the far end of its chain" {
  set_time_limit(120s)
  grade = each(Grade.hill, :fell, :alp, :giant)
  for number in 1..=last_number {
    hidden = Mountain.deal(MountainId { grade, number }).trail
    for map in [Trail(grade.summit()), hidden] {
      for link in hidden.links() {
        expect refusal(grade, map, link) is none
        expect refusal(grade, map, Link { ..link, to: hidden.rest(link.from) }) is none
      }
    }
  }
}
