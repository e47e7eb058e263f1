import codec
import sha256

import ./trail { trail_with }

test "every mountain can be dealt, and is what its grade says" {
  set_time_limit(120s)
  grade = each(Grade.hill, :fell, :alp, :giant)
  for number in 1..=last_number {
    mountain = Mountain.deal(MountainId { grade, number })
    trail = mountain.trail
    links = trail.links()
    expect trail.summit() == grade.summit()
    expect links.count(link => link.to > link.from) == grade.ropes
    expect links.count(link => trail.rest(link.from) > link.from) == grade.ropes
    expect links.count(link => trail.rest(link.from) < link.from) == grade.slides
    expect links.count(link => trail.chain(link.from).size > 1) == grade.chains
    expect links.all(link => 5 <= (Int(link.to) - link.from).abs() <= 10)
    expect mountain.deadline * 4 < grade.summit() and mountain.deadline <= 12
  }
}

test "the summits are where the page says" {
  expect Grade.all.map(grade => grade.summit()) == [14, 20, 27, 35]
}

test "a trail that's blocked, or that fools the par method, isn't a mountain" {
  id = MountainId { grade: :hill, number: 1 }
  expect Mountain.of(id, trail_with(14, [(5, 1), (6, 1), (7, 1), (8, 1)])) is none
  expect Mountain.of(id, trail_with(14, [(3, 10), (9, 2)])) is none
  expect Mountain.of(id, trail_with(14, [(3, 10), (9, 1)])) is some(mountain)
    and (mountain.deadline, mountain.par) == (2, 7)
}

// All that a saved game's postcards, refusals and stars depend on.
fn description(grade: Grade, number: Number) -> Text {
  mountain = Mountain.deal(MountainId { grade, number })
  links = mountain.trail.links().map(link => "{link.from}>{link.to}").join(" ")
  limits = "deadline {mountain.deadline}, par {mountain.par} of {grade.scouts}"
  "summit {mountain.trail.summit()}, {links}, {limits}"
}

test description {
  :hill, 1  => "summit 14, 2>9 13>6, deadline 3, par 7 of 10"
  :fell, 1  => "summit 20, 7>2 10>18 17>12, deadline 4, par 11 of 14"
  :alp, 1   => "summit 27, 4>12 5>14 14>9 16>11 22>17, deadline 5, par 18 of 20"
  :giant, 1 => "summit 35, 14>19 21>27 22>12 24>14 25>30 29>21, deadline 7, par 22 of 25"
}

// Saved games and shared links rely on this. If it fails, a change to the dealing or the par method
// has given someone's game another mountain or other stars, so don't just copy in the new digest.
test "a grade and a number always deal the same trail, deadline and par" {
  set_time_limit(120s)
  (grade, digest) = each(
    (Grade.hill, "401e433086fdf691b79dd49007f9bd4dda79179694aeb842b48d0e9fb69c09b0"),
    (Grade.fell, "68425f75f03669e0b22566e3d50c272d100b9b9a511f175e4dfd4f1410eb3ecf"),
    (Grade.alp, "9ead5e964615cff4f53e18ce3d4a3e931e87a3b77739f4e8f63a28d30bf24d59"),
    (Grade.giant, "45d52759b147777629a81ac5344c5c8d2cca2d118ded6a4636a035bca2911c5e"),
  )
  lines = List.filled_by(999, index => description(grade, index + 1))
  expect codec.hex(sha256.sha256(lines.join("\n"))) == digest
}
