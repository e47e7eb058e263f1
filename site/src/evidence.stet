// What the postcards say about the player's map. None of this looks at the hidden trail.
import ./game { Postcard }
import ./trail { Camp, March, Trail, a_true_map_foretells_every_climb, base_camp }

pub fn fits(map: Trail, postcard: Postcard) -> Bool {
  map.finish(postcard.marches) == postcard.camp
}

// The camps where these marches end, if the map is right.
fn stops(map: Trail, marches: [March], from: Camp = base_camp) -> List<Camp> {
  claim every camp in result { camp <= map.summit() }
  claim result.size == marches.size
  claim every day, camp in result {
    camp == min(map.finish(marches[..day], from: from) + marches[day], map.summit())
  }

  march = marches.first() else return []
  [map.stop(from, march)] + stops(map, marches[1..], from: map.after(from, march))
}

// If a postcard doesn't fit, then the map is wrong about one of the camps where it has that scout's
// marches end.
pub proof fn a_stop_is_to_blame(map: Trail, truth: Trail, marches: [March], from: Camp) {
  require map.summit() == truth.summit()
  claim if map.finish(marches, from: from) != truth.finish(marches, from: from) {
    stops(map, marches, from: from).any(camp => map.rest(camp) != truth.rest(camp))
  }

  if marches.size > 0 {
    a_stop_is_to_blame(map, truth, marches[1..], map.after(from, marches[0]))
  }
}

// A camp is checked if a postcard that fits has a march that ends there. That's good evidence but
// not proof, since a rope and a slide can cancel out.
pub type Verdict = untried | checked | suspect

// A verdict for each camp.
pub fn verdicts(map: Trail, postcards: [Postcard]) -> List<Verdict> {
  claim never panics except ["deep recursion"]
  claim result.size == map.summit() + 1

  // A camp is marked only if a postcard gives a reason.
  claim every camp, verdict in result {
    match verdict {
      :checked => any card in postcards { fits(map, card) and stops(map, card.marches).has(camp) }
      :suspect => any card in postcards {
        not fits(map, card) and stops(map, card.marches).has(camp)
      }
      :untried => true
    }
  }

  var verdicts = List.filled(map.summit() + 1, Verdict.untried)
  for postcard in postcards {
    // A card from the summit checks nothing, since an unknown rope may have got its scout there
    // early.
    if not fits(map, postcard) or postcard.camp == map.summit() { continue }
    for camp in stops(map, postcard.marches) { verdicts[camp] = :checked }
  }

  first_verdicts = copy verdicts
  for postcard in postcards {
    if fits(map, postcard) { continue }
    for camp in suspects(map, postcard, first_verdicts) { verdicts[camp] = :suspect }
  }

  verdicts
}

// A player who has the trail right is never sent looking for a mistake.
pub proof fn a_true_map_has_no_suspects(map: Trail, truth: Trail, postcards: [Postcard]) {
  require map.acts_like(truth)
  require every card in postcards { card.camp == truth.finish(card.marches) }
  claim not verdicts(map, postcards).has(:suspect)

  prove every card in postcards { fits(map, card) } by {
    a_true_map_foretells_every_climb(map, truth, card.marches, base_camp)
  }
}

// The stops that haven't been checked. If they all have, then one of the checks was fooled.
fn suspects(map: Trail, postcard: Postcard, verdicts: [Verdict]) -> List<Camp> {
  camps = stops(map, postcard.marches).filter(camp => camp != map.summit())
  unchecked = camps.filter(camp => verdicts[camp] != :checked)
  if unchecked.is_empty() { camps } else { unchecked }
}
