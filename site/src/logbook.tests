fn id(grade: Grade, number: Number) -> MountainId { MountainId { grade, number } }

test "each mountain keeps its own moves, and only those that were allowed" {
  var book = Logbook {}
  (hill, alp) = (Mountain.deal(id(:hill, 1)), Mountain.deal(id(:alp, 1)))
  expect book.record(hill, :scout([1])) and book.record(alp, :scout([2]))
  expect book.record(hill, :climb([2, 3, 4])) and not book.record(hill, :scout([3]))
  expect book.moves(hill.id) == [:scout([1]), :climb([2, 3, 4])]
  expect book.moves(alp.id) == [:scout([2])]
  expect book.entries.map(entry => entry.outcome)
    == [none, Outcome { has_summited: true, stars: 1 }]
}

test "a player comes back to an unfinished mountain, or else to a new one" {
  var book = Logbook {}
  expect book.resume() == id(:hill, 1)
  _ = book.record(Mountain.deal(id(:fell, 2)), :scout([1]))
  expect book.resume() == id(:fell, 2)
  _ = book.record(Mountain.deal(id(:fell, 2)), :climb([1]))
  expect book.resume() == id(:fell, 1)
  _ = book.record(Mountain.deal(id(:fell, 1)), :climb([1]))
  expect book.resume() == id(:fell, 3) and book.next(:alp) == id(:alp, 1)
}
