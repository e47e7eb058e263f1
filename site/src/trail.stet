// The trail, and how a climber moves along it. The mountain's hidden trail and the player's own map
// are both Trails, so they follow the same rules.
import json { Json }

pub const longest_march = 4
pub const base_camp = 0

// The most marches that a scout can be given.
pub const longest_list = 12

pub type March = Int where 1 <= it <= longest_march
pub type Camp = Size

// A rope if it leads up, and a slide if it leads down.
pub data Link is Json { from: Camp, to: Camp }

pub fn Link.is_rope(self) -> Bool { @to > @from }

// What happens to a climber whose march ends at a camp. They're carried to `next`, and on along any
// chain of links, which takes `hops` of them and ends at `rest`. A quiet camp names itself in both.
data Site { next: Camp, rest: Camp, hops: Size }

pub type Trail { sites: List<Site> }
  claim @sites.size >= 2
  claim every site in @sites { site.next < @sites.size and site.rest < @sites.size }
  // No chain loops, since each link leaves fewer hops to go.
  claim every camp, site in @sites {
    if site.next == camp {
      site.rest == camp
    } else {
      site.rest == @sites[site.next].rest and site.hops > @sites[site.next].hops
    }
  }
  // A chain is followed to its very end.
  claim every site in @sites { @sites[site.rest].next == site.rest }
  // A chain is shorter than the number of camps that share its end, so `hops` can't overflow.
  claim every site in @sites { site.hops < @sites.count(other => other.rest == site.rest) }
  claim @sites[base_camp].next == base_camp and @sites[@sites.size - 1].next == @sites.size - 1

// A trail with no slides or ropes.
pub fn Trail.new(summit: Camp) -> Trail {
  require summit > base_camp
  claim result.summit() == summit
  claim every camp in 0..=summit { result.is_quiet(camp) }

  Trail { sites: List.filled_by(summit + 1, camp => Site { next: camp, rest: camp, hops: 0 }) }
}

pub fn Trail.summit(self) -> Camp { @sites.size - 1 }

// Where the link that begins at this camp ends, or the camp itself if there's none.
pub fn Trail.next(self, camp: Camp) -> Camp { @sites[camp].next }

pub fn Trail.is_quiet(self, camp: Camp) -> Bool { @next(camp) == camp }

// Where a climber whose march ends at this camp spends the night.
pub fn Trail.rest(self, camp: Camp) -> Camp {
  require camp <= @summit()
  claim result <= @summit() and @is_quiet(result)
  claim result == if @is_quiet(camp) { camp } else { @sites[@next(camp)].rest }

  @sites[camp].rest
}

pub fn Trail.rests(self) -> List<Camp> {
  claim result.size == @summit() + 1 and every camp, rest in result { rest == @rest(camp) }

  @sites.map(site => site.rest)
}

// The links, from the lowest start to the highest.
pub fn Trail.links(self) -> List<Link> {
  claim every link in result { link.from != link.to and link.to == @next(link.from) }
  claim every from in 0..=@summit() {
    @is_quiet(from) or result.has(Link { from, to: @next(from) })
  }

  claim every later in 0..result.size {
    every earlier in 0..later { result[earlier].from < result[later].from }
  }

  var links = List<Link>()
  for from, site in @sites {
    if site.next != from { links.push(Link { from, to: site.next }) }
  }

  links
}

// The links that carry a climber from this camp to where they rest, in order.
pub fn Trail.chain(self, camp: Camp) -> List<Link> {
  require camp <= @summit()
  claim terminates
  claim (result.last()?.to else camp) == @rest(camp)
  claim every other: Camp {
    @leads_to(camp, other) == (other == camp or result.any(link => link.to == other))
  }

  var chain = List<Link>(), at = camp
  while not @is_quiet(at) {
    decreases @sites[at].hops
    invariant at == (chain.last()?.to else camp)
    invariant every other: Camp {
      @leads_to(camp, other)
        == (other == camp or chain.any(link => link.to == other) or @leads_to(at, other))
    }

    chain.push(Link { from: at, to: @next(at) })
    at = @next(at)
  }

  chain
}

// Whether a climber whose march ends at `from` is at `camp` at some point that night.
pub spec fn Trail.leads_to(self, from: Camp, camp: Camp) -> Bool {
  require from <= @summit()
  decreases @sites[from].hops

  from == camp or (not @is_quiet(from) and @leads_to(@next(from), camp))
}

// Adds a link, unless it's off the trail, its camp already has one, or it would close a loop. None
// can begin at base camp or the summit.
pub fn Trail.add(edit self, link: Link) -> Bool {
  spec is_on_trail = base_camp < link.from < old @summit() and link.to <= old @summit()
  claim never panics
  claim result == (is_on_trail and old @is_quiet(link.from) and old @rest(link.to) != link.from)
  claim if result { @next(link.from) == link.to } else { identical(self, old self) }
  claim @summit() == old @summit()
  claim every camp in 0..=@summit() { camp == link.from or @next(camp) == old @next(camp) }

  if link.from == base_camp or link.from >= @summit() or link.to > @summit() { return false }
  end = @sites[link.to]
  if not @is_quiet(link.from) or end.rest == link.from { return false }

  // Every chain that used to stop where the link begins now goes on through it.
  var sites = @sites.map(site => if site.rest == link.from {
    Site { ..site, rest: end.rest, hops: site.hops + end.hops + 1 }
  } else {
    site
  })

  sites[link.from].next = link.to
  @sites = sites
  true
}

// The same trail, without the link that begins at this camp.
pub fn Trail.without(self, camp: Camp) -> Trail {
  claim never panics
  claim result.summit() == @summit()
  claim every other in 0..=@summit() {
    result.next(other) == if other == camp { other } else { @next(other) }
  }

  var trail = Trail(@summit())
  links = @links()
  for done, link in links {
    invariant trail.summit() == @summit() and every other in 0..=@summit() {
      trail.next(other)
        == if other != camp and links[..done].has(Link { from: other, to: @next(other) }) {
          @next(other)
        } else {
          other
        }
    }

    // A chain on the new trail is part of one on the old, so it can't come back to its start.
    invariant every other in 0..=@summit() {
      @sites[trail.sites[other].rest].hops <= @sites[other].hops
    }

    if link.from == camp { continue }
    prove trail.is_quiet(link.from) and base_camp < link.from < @summit()
    prove @sites[link.to].hops < @sites[link.from].hops
    prove trail.sites[link.to].rest != link.from
    if not trail.add(link) { panic("taking a link away can't make a loop") }
  }

  trail
}

// Once a camp's link is taken away, the chains that end there are those that led to it.
pub proof fn chains_end_at_the_cut(whole: Trail, cut: Trail, camp: Camp, from: Camp) {
  require cut.summit() == whole.summit() and from <= whole.summit()
  require every other in 0..=whole.summit() {
    cut.next(other) == if other == camp { other } else { whole.next(other) }
  }

  decreases whole.sites[from].hops
  claim (cut.rest(from) == camp) == whole.leads_to(from, camp)

  if not whole.is_quiet(from) { chains_end_at_the_cut(whole, cut, camp, whole.next(from)) }
}

// Where a march ends, before any link acts. Nobody marches past the summit.
pub fn Trail.stop(self, camp: Camp, march: March) -> Camp { min(camp + march, @summit()) }

// Where a climber who sets out from this camp is, after a day.
pub fn Trail.after(self, camp: Camp, march: March) -> Camp {
  claim result <= @summit()

  // The camps that are only passed make no difference, and the summit is never left.
  claim if camp + march >= @summit() { result == @summit() } else { result == @rest(camp + march) }

  @rest(@stop(camp, march))
}

// The final camp of a climber who makes these marches.
pub fn Trail.finish(self, marches: [March], from: Camp = base_camp) -> Camp {
  claim if from <= @summit() { result <= @summit() }

  march = marches.first() else return from
  @finish(marches[1..], from: @after(from, march))
}

// Whether every camp leaves a climber in the same place on both trails. A chain acts like a single
// link to its end.
pub fn Trail.acts_like(self, other: Trail) -> Bool {
  claim result
    == (@summit() == other.summit()
      and every camp in 0..=@summit() { @rest(camp) == other.rest(camp) })

  @rests() == other.rests()
}

// No list of marches can tell a true map from the trail, so a route that's planned on it works.
pub proof fn a_true_map_foretells_every_climb(
  map: Trail,
  truth: Trail,
  marches: [March],
  from: Camp,
) {
  require map.acts_like(truth)
  claim map.finish(marches, from: from) == truth.finish(marches, from: from)

  if marches.size > 0 {
    a_true_map_foretells_every_climb(map, truth, marches[1..], map.after(from, marches[0]))
  }
}

// A player who draws exactly the trail's links has a true map, in whatever order they were drawn.
pub proof fn the_same_links_make_a_true_map(map: Trail, truth: Trail) {
  require map.summit() == truth.summit()
  require every camp in 0..=truth.summit() { map.next(camp) == truth.next(camp) }
  claim map.acts_like(truth)

  prove every camp in 0..=truth.summit() { map.rest(camp) == truth.rest(camp) } by {
    the_same_links_end_alike(map, truth, camp)
  }
}

proof fn the_same_links_end_alike(map: Trail, truth: Trail, from: Camp) {
  require map.summit() == truth.summit() and from <= truth.summit()
  require every camp in 0..=truth.summit() { map.next(camp) == truth.next(camp) }
  decreases truth.sites[from].hops
  claim map.rest(from) == truth.rest(from)

  if not truth.is_quiet(from) { the_same_links_end_alike(map, truth, truth.next(from)) }
}

pub proof fn a_climb_goes_on(trail: Trail, marches: [March], day: Int, from: Camp) {
  require 0 <= day <= marches.size
  claim trail.finish(marches, from: from)
    == trail.finish(marches[day..], from: trail.finish(marches[..day], from: from))

  if day > 0 {
    a_climb_goes_on(trail, marches[1..], day - 1, trail.after(from, marches[0]))
  }
}

pub proof fn a_climb_ends_at_rest(trail: Trail, marches: [March], from: Camp) {
  require from <= trail.summit() and trail.is_quiet(from)
  claim trail.is_quiet(trail.finish(marches, from: from))

  if marches.size > 0 {
    a_climb_ends_at_rest(trail, marches[1..], trail.after(from, marches[0]))
  }
}

// Whether each of this trail's links is on the other too.
pub spec fn Trail.is_part_of(self, whole: Trail) -> Bool {
  @summit() == whole.summit()
    and every camp in 0..=@summit() { @is_quiet(camp) or @next(camp) == whole.next(camp) }
}

// A chain on part of a trail is the beginning of the whole trail's chain.
pub proof fn a_part_leads_the_same_way(part: Trail, whole: Trail, from: Camp) {
  require part.is_part_of(whole) and from <= whole.summit()
  decreases part.sites[from].hops
  claim whole.rest(part.rest(from)) == whole.rest(from)
  claim whole.sites[part.rest(from)].hops <= whole.sites[from].hops

  if not part.is_quiet(from) { a_part_leads_the_same_way(part, whole, part.next(from)) }
}

pub proof fn a_real_link_closes_no_loop(part: Trail, whole: Trail, from: Camp) {
  require part.is_part_of(whole) and from <= whole.summit() and not whole.is_quiet(from)
  claim part.rest(whole.next(from)) != from

  a_part_leads_the_same_way(part, whole, whole.next(from))
}

pub proof fn a_part_never_leads_back(part: Trail, whole: Trail, from: Camp, earlier: Camp) {
  require part.is_part_of(whole) and from <= whole.summit() and earlier <= whole.summit()
  require whole.sites[from].hops < whole.sites[earlier].hops
  decreases part.sites[from].hops
  claim not part.leads_to(from, earlier)

  if not part.is_quiet(from) {
    a_part_never_leads_back(part, whole, part.next(from), earlier)
  }
}

// One day of a climb, which marches from `start` to `stop` and spends the night at `rest`.
pub data Day { start: Camp, stop: Camp, rest: Camp }

// A climb from base camp, with a day for each march.
pub fn Trail.days(self, marches: [March]) -> List<Day> {
  claim result.size == marches.size
  claim (result.last()?.rest else base_camp) == @finish(marches)
  claim every index, day in result {
    day.start == (if index == 0 { base_camp } else { result[index - 1].rest })
      and day.stop == min(day.start + marches[index], @summit())
      and day.rest == @rest(day.stop)
  }

  var days = List<Day>(), camp: Camp = base_camp
  for march in marches {
    day = Day { start: camp, stop: @stop(camp, march), rest: @after(camp, march) }
    days.push(day)
    camp = day.rest
  }

  days
}
