// Facts about counting links, which the proofs in sketch.stet use.
part of sketch

proof fn closing_counts(trail: Trail, camps: CampSet, camp: Camp) {
  require camp < most_camps
  claim ropes_at(trail, camps.minus(camp))
    == ropes_at(trail, camps) - Int(camps.has(camp) and gain(trail, camp) > 0)
  claim slides_at(trail, camps.minus(camp))
    == slides_at(trail, camps) - Int(camps.has(camp) and gain(trail, camp) < 0)

  fewer = camps.minus(camp)
  count_differs_at(
    range_list(0, most_camps),
    camp,
    at => is_in(camps, at) and gain(trail, at) > 0,
    at => is_in(fewer, at) and gain(trail, at) > 0,
  )
  count_differs_at(
    range_list(0, most_camps),
    camp,
    at => is_in(camps, at) and gain(trail, at) < 0,
    at => is_in(fewer, at) and gain(trail, at) < 0,
  )
}

proof fn same_links_count_alike(trail: Trail, a: CampSet, b: CampSet) {
  require every camp: Camp { gain(trail, camp) == 0 or a.has(camp) == b.has(camp) }
  claim ropes_at(trail, a) == ropes_at(trail, b) and slides_at(trail, a) == slides_at(trail, b)

  count_same(
    range_list(0, most_camps),
    at => is_in(a, at) and gain(trail, at) > 0,
    at => is_in(b, at) and gain(trail, at) > 0,
  )
  count_same(
    range_list(0, most_camps),
    at => is_in(a, at) and gain(trail, at) < 0,
    at => is_in(b, at) and gain(trail, at) < 0,
  )
}

proof fn links_are_counted(trail: Trail, camps: CampSet) {
  claim ropes_at(trail, camps) >= 0 and slides_at(trail, camps) >= 0
  claim has_link_at(trail, camps) == (links_at(trail, camps) > 0)

  count_range(range_list(0, most_camps), at => is_in(camps, at) and gain(trail, at) > 0)
  count_range(range_list(0, most_camps), at => is_in(camps, at) and gain(trail, at) < 0)
  prove every camp: Camp {
    if camps.has(camp) { range_list(0, most_camps)[camp] == camp }
  }
}

// If there's one link left and it's among some of the open camps, then it isn't at any other.
proof fn the_last_link(trail: Trail, open: CampSet, some_open: CampSet) {
  require links_at(trail, open) == 1 and has_link_at(trail, some_open)
  require every camp: Camp {
    if some_open.has(camp) { open.has(camp) }
  }

  claim every camp: Camp {
    gain(trail, camp) == 0 or open.has(camp) == some_open.has(camp)
  }

  prove every camp: Camp {
    if open.has(camp) and gain(trail, camp) != 0 { some_open.has(camp) }
  } by {
    closing_counts(trail, open, camp)
    links_are_counted(trail, open.minus(camp))
  }
}

proof fn every_gain_has_its_turn(turn: Int, rise: Int) {
  require 0 <= turn < gains.size and (5 <= rise <= 10 or -10 <= rise <= -5)
  claim any index in 0..gains.size { rise == gains[(turn + index) % gains.size] }

  place = if rise > 0 { 2 * (rise - 5) } else { 2 * (-rise - 5) + 1 }
  index = (place - turn + gains.size) % gains.size
  prove gains[place] == rise and rise == gains[(turn + index) % gains.size]
}
