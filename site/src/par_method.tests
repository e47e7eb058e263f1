import ./trail { trail_with }

fn survey_of(trail: Trail) -> Survey? {
  survey(trail.summit(), trail.links().size, marches => trail.finish(marches))
}

test "the par method halves the camps that could be to blame" {
  trail = trail_with(14, [(3, 10), (9, 1)])
  found = survey_of(trail) else panic("the par method gave up")
  expect found.map.links() == trail.links()
  expect found.scouts.map(marches => trail.finish(marches)) == [11, 2, 10, 7, 10, 1, 8]
  expect found.scouts[..3] == [[1, 1, 1, 1], [1, 1], [3]]
}

test "the par method maps a chain by where it ends" {
  found = survey_of(trail_with(14, [(2, 11), (11, 8)]))
  expect found?.map.links() == [Link { from: 2, to: 8 }, Link { from: 11, to: 8 }]
}

test "the par method gives up when a rope and a slide have hidden each other" {
  // The scout for camps 8 to 11 slides from 9 to 2, climbs from 3 to 10, and finishes at 11.
  expect survey_of(trail_with(14, [(3, 10), (9, 2)])) is none
}
