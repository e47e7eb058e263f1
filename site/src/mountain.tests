import ./trail { trail_with }

test "every mountain can be dealt, and is what its grade says" {
  set_time_limit(120s)
  grade = each(Grade.hill, :fell, :alp, :giant)
  for number in 1..=last_number {
    mountain = Mountain.deal(MountainId { grade, number })
    trail = mountain.trail
    links = trail.links()
    expect trail.summit() == grade.summit()
    expect links.count(link => link.to > link.from) == grade.ropes
    expect links.count(link => trail.rest(link.from) > link.from) == grade.ropes
    expect links.count(link => trail.rest(link.from) < link.from) == grade.slides
    expect links.count(link => trail.chain(link.from).size > 1) == grade.chains
    expect links.all(link => 5 <= (Int(link.to) - link.from).abs() <= 10)
    expect mountain.deadline * 4 < grade.summit() and mountain.deadline <= 12
  }
}

test "the summits are where the page says" {
  expect Grade.all.map(grade => grade.summit()) == [14, 20, 27, 35]
}

test "a trail that's blocked, or that fools the guide, isn't a mountain" {
  id = MountainId { grade: :hill, number: 1 }
  expect Mountain.of(id, trail_with(14, [(5, 1), (6, 1), (7, 1), (8, 1)])) is none
  expect Mountain.of(id, trail_with(14, [(3, 10), (9, 2)])) is none
  expect Mountain.of(id, trail_with(14, [(3, 10), (9, 1)])) is some(mountain)
    and (mountain.deadline, mountain.par) == (2, 7)
}

// Saved games and shared links rely on this, so a change to the dealing has to leave them alone.
test "a grade and a number always deal the same mountain" {
  fingerprints = Grade.all.map(grade => {
    List
      .filled_by(50, index => Mountain.deal(MountainId { grade, number: index + 1 }))
      .flat_map(mountain => mountain.trail.links())
      .sum(link => link.from * 100 + link.to)
  })

  expect fingerprints == [72140, 171635, 353306, 569194]
}
