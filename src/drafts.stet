// A part of the map as a release's lines leave it. It has no pages, so a junction may have any
// number of roads.
part drafts/streets

import ./junctions { Junction, JunctionId, junction_size }
import ./listings { ListedRoad }
import ./network { Refusal }
import ./page_images { Damage }
import ./release_lines { Change }

// A road, apart from its ends.
pub data Stretch { length: u32, trips: u32 = 0 }

// A junction's roads out, by where they lead, and the junctions with a road to it.
pub data Links { roads: Map<JunctionId, Stretch> = Map(), sources: Set<JunctionId> = Set() }

pub data Draft { junctions: Map<JunctionId, Links> = Map() }

pub fn Links.of(junction: Junction) -> Links {
  Links {
    roads: Map.of(
      junction.roads,
      road => (road.to, Stretch { length: road.length, trips: road.trips }),
    ),
    sources: Set.of(junction.sources),
  }
}

pub fn Links.bytes(self) -> Int { junction_size(@roads.size, @sources.size) }

pub fn Draft.road(self, from: JunctionId, to: JunctionId) -> Stretch? {
  (try @junctions.get(from)).roads.get(to)
}

pub fn Draft.neighbors_of(self, id: JunctionId) -> List<JunctionId> {
  links = @junctions.get(id) else return []
  links.roads.keys() + links.sources.keys()
}

pub fn Draft.roads_where(
  self,
  is_wanted: fn(JunctionId, JunctionId, Stretch) -> Bool,
) -> List<ListedRoad> {
  var found = List<ListedRoad>()
  for from, links in @junctions {
    for to, stretch in links.roads {
      if is_wanted(from, to, stretch) {
        found.push(ListedRoad { from, to, length: stretch.length })
      }
    }
  }

  found
}

pub fn Draft.roads_missing_from(self, other: Draft) -> List<ListedRoad> {
  @roads_where((from, to, _) => other.road(from, to) is none)
}

// The draft needs each of the map's junctions that the change names, and the neighbors of one that
// it removes.
pub fn Draft.apply(edit self, change: Change) {
  match change {
    :add_road(from, to, length) => @set_length(from, to, length)
    :remove_road(from, to) => @remove_road(from, to)
    :remove_junction(id) => @remove_junction(id)
    :divide(from, to, middle, distance) => @divide(from, to, middle, distance)
    :join(id) => @join(id)
  }
}

fn Draft.set_length(edit self, from: JunctionId, to: JunctionId, length: u32) {
  @link(from, to, Stretch { length, trips: @road(from, to)?.trips else 0 })
}

fn Draft.remove_road(edit self, from: JunctionId, to: JunctionId) {
  if not @junctions.has(from) { fail Refusal.no_junction(from) }
  if @road(from, to) is none { fail Refusal.no_road(from, to) }
  _ = @unlink(from, to)
}

fn Draft.remove_junction(edit self, id: JunctionId) {
  if not @junctions.has(id) { fail Refusal.no_junction(id) }
  for to in @junctions[id].roads.keys() { _ = @unlink(id, to) }
  for from in @junctions[id].sources.keys() { _ = @unlink(from, id) }
  @junctions.swap_remove(id)
}

fn Draft.divide(edit self, from: JunctionId, to: JunctionId, middle: JunctionId, distance: u32) {
  claim if succeeds and (old self).knows_roads_to(middle) {
    is_bypassed(old self, self, middle) and @knows_roads_to(middle)
  }

  claim if succeeds { has_one_more(old self, self, middle) }

  forward = @road(from, to) else fail Refusal.no_road(from, to)
  if from == to { fail Refusal.road_is_loop(from) }
  if @junctions.has(middle) { fail Refusal.junction_exists(middle) }
  if distance > forward.length { fail Refusal.road_too_short(from, to, forward.length) }

  @divide_one_way(from, to, middle, distance)
  if @road(to, from) is some(back) {
    @divide_one_way(to, from, middle, back.length - share_of(back.length, distance, forward.length))
  }

  prove every a: JunctionId { (old self).road(middle, a) is none }
  prove if (old self).knows_roads_to(middle) {
    every a: JunctionId { (old self).road(a, middle) is none }
  }

  prove if (old self).knows_roads_to(middle) {
    is_bypassed_between(old self, self, from, middle, to)
  }

  prove if (old self).knows_roads_to(middle) {
    is_bypassed_between(old self, self, to, middle, from)
  }
}

// The product may be too large for an Int.
fn share_of(length: u32, part: u32, whole: u32) -> u32 {
  require part <= whole
  claim if whole == 0 {
    result == 0
  } else {
    result * whole <= length * part < (result + 1) * whole
  }

  if whole == 0 { 0 } else { u32(u64(length) * u64(part) / u64(whole)) }
}

fn Draft.divide_one_way(
  edit self,
  from: JunctionId,
  to: JunctionId,
  middle: JunctionId,
  distance: u32,
) {
  require from != to, from != middle, middle != to
  claim if succeeds { keeps_other_ways(old self, self, from, middle, to) }
  claim if succeeds {
    (old self).road(from, to) is some(road)
      and @road(from, to) is none
      and @road(from, middle) == Stretch { length: distance, trips: road.trips }
      and @road(middle, to) is some(rest)
      and rest.length == road.length - distance
      and rest.trips == road.trips
  }

  claim if succeeds and not (old @junctions).has(middle) { has_one_more(old self, self, middle) }

  whole = @unlink(from, to)
  @link(from, middle, Stretch { ..whole, length: distance })
  @link(middle, to, Stretch { ..whole, length: whole.length - distance })
}

fn Draft.join(edit self, id: JunctionId) {
  claim if succeeds and (old self).knows_roads_to(id) { is_bypassed(self, old self, id) }
  claim if succeeds { has_one_more(self, old self, id) }

  links = @junctions.get(id) else fail Refusal.no_junction(id)
  (from, to) = links.street_ends(id) else fail Refusal.not_along_street(id)
  forward = @joined_road(from, id, to)
  if links.roads.has(from) { @bypass(to, id, from, @joined_road(to, id, from)) }
  @bypass(from, id, to, forward)
  @junctions.swap_remove(id)
}

// Returns the junctions before and after this one, if it only lies along a street.
fn Links.street_ends(self, id: JunctionId) -> (JunctionId, JunctionId)? {
  claim if result is some((from, to)) { @lies_between(from, id, to) }

  if @roads.has(id) or @sources.has(id) { return none }

  match (@sources.keys()[..], @roads.keys()[..]) {
    ([from], [to]) if from != to => (from, to)
    ([a, b], [_, _]) if @roads.has(a) and @roads.has(b) => (min(a, b), max(a, b))
    else => none
  }
}

fn Draft.joined_road(self, from: JunctionId, middle: JunctionId, to: JunctionId) -> Stretch {
  first = @road(from, middle) else fail broken_road(from, middle)
  second = @road(middle, to) else fail broken_road(middle, to)
  if @road(from, to) is not none { fail Refusal.road_exists(from, to) }

  length = first.length.checked_add(second.length) else fail Refusal.road_too_long(from, to)
  Stretch { length, trips: min(first.trips, second.trips) }
}

fn Draft.bypass(edit self, from: JunctionId, middle: JunctionId, to: JunctionId, whole: Stretch) {
  require from != to, from != middle, middle != to
  claim if succeeds { keeps_other_ways(old self, self, from, middle, to) }
  claim if succeeds {
    @road(from, to) == whole and @road(from, middle) is none and @road(middle, to) is none
  }

  claim if succeeds { has_same_junctions(old self, self) }

  _ = @unlink(from, middle)
  _ = @unlink(middle, to)
  @link(from, to, whole)
}

// Adds or replaces a road, and adds any end of it that's new.
fn Draft.link(edit self, from: JunctionId, to: JunctionId, stretch: Stretch) {
  claim @road(from, to) == stretch and keeps_other_roads(old self, self, from, to)
  claim every id: JunctionId {
    @junctions.has(id) == (id == from or id == to or (old @junctions).has(id))
  }

  claim every id: JunctionId {
    if (old self).knows_roads_to(id) { @knows_roads_to(id) }
  }

  @junctions.get_or_insert(from, Links {}).roads[to] = stretch
  @junctions.get_or_insert(to, Links {}).sources.add(from)
}

// Removes a road that one of its ends is known to have.
fn Draft.unlink(edit self, from: JunctionId, to: JunctionId) -> Stretch {
  claim if succeeds {
    (old self).road(from, to) == result and @road(from, to) is none
  }

  claim if succeeds { @junctions.has(from) and @junctions.has(to) }
  claim keeps_other_roads(old self, self, from, to) and has_same_junctions(old self, self)
  claim every id: JunctionId {
    if succeeds and (old self).knows_roads_to(id) { @knows_roads_to(id) }
  }

  edit end = @junctions.get(to) else fail broken_road(from, to)
  end.sources.swap_remove(from)
  edit start = @junctions.get(from) else fail broken_road(from, to)
  start.roads.swap_remove(to) else fail broken_road(from, to)
}

fn broken_road(from: JunctionId, to: JunctionId) -> Damage {
  Damage { detail: "the two ends of the road from {from} to {to} disagree about it" }
}
