import random
import ./model { Model }
import ./plain_release { PlainMap, PlainRoad }

// Also expects both ends of each road to have it.
fn Draft.plain(self) -> PlainMap {
  var roads = List<PlainRoad>()
  for id, links in @junctions {
    for source in links.sources { expect @road(source, id) is not none }
    for to, Stretch { length, trips } in links.roads {
      expect @junctions[to].sources.has(id)
      roads.push(PlainRoad { from: id, to, length, trips })
    }
  }

  PlainMap { ids: Set.of(@junctions.keys()), roads }.sorted()
}

fn Draft.refusal_of(edit self, change: Change) -> Refusal? {
  @apply(change) catch Refusal(refusal) { return refusal }
  none
}

type Id = u64 where it < 8

// Each road is FROM, TO, LENGTH and TRIPS.
fn draft_of(roads: [(Id, Id, u32, u32)]) -> Draft {
  var draft = Draft {}
  for (from, to, length, trips) in roads { draft.link(from, to, Stretch { length, trips }) }
  draft
}

test "a draft agrees with a plain list of roads" (roads: List<(Id, Id, u32, u32)>, seed: u32) {
  var draft = draft_of(roads), expected = draft.plain(), rng = random.new(seed)
  for _ in 0..60 {
    change = expected.any_change(edit rng, 12)
    expect draft.refusal_of(change) == expected.apply(change)
    expect draft.plain() == expected.sorted()
  }
}

test "a road keeps its trips with a new length, but not once it has been removed" {
  var draft = draft_of([(1, 2, 10, 7)])
  draft.apply(:add_road(1, 2, 11))
  expect draft.road(1, 2) == Stretch { length: 11, trips: 7 }
  draft.apply(:remove_road(1, 2))
  draft.apply(:add_road(1, 2, 11))
  expect draft.road(1, 2) == Stretch { length: 11, trips: 0 }
}

test "a road that has lost an end is damage" {
  var draft = draft_of([(1, 2, 10, 0), (2, 3, 10, 0)])
  draft.junctions.swap_remove(each(1, 3))
  expect draft.apply(:remove_junction(2)) fails Damage { .. }
}

test "a road back is divided in proportion, and each part has all of its road's trips" {
  most = u32.max_value()
  (forward, back, distance, near): (u32, u32, u32, u32) = each(
    (100, 105, 30, 31),
    (100, 105, 0, 0),
    (100, 105, 100, 105),
    (0, 9, 0, 0),
    (most, most - 1, most - 1, most - 2),
  )
  var draft = draft_of([(1, 2, forward, 10), (2, 1, back, 3)])
  draft.apply(:divide(1, 2, 9, distance))
  expect draft.plain().roads == [
    PlainRoad { from: 1, to: 9, length: distance, trips: 10 },
    PlainRoad { from: 2, to: 9, length: back - near, trips: 3 },
    PlainRoad { from: 9, to: 1, length: near, trips: 3 },
    PlainRoad { from: 9, to: 2, length: forward - distance, trips: 10 },
  ]
}

test "a join agrees with the plain list, whichever roads the junction has" {
  ends: [(Id, Id); 9] = [(0, 0), (0, 1), (1, 0), (0, 2), (2, 0), (0, 3), (3, 0), (1, 2), (2, 1)]
  var joined = 0
  for choice in 0..1 << ends.size {
    var draft = Draft {}
    for at, (from, to) in ends {
      if (choice >> at) & 1 == 1 {
        draft.link(from, to, Stretch { length: 1 << at, trips: u32(at) })
      }
    }

    var expected = draft.plain()
    refusal = draft.refusal_of(:join(0))
    expect refusal == expected.apply(:join(0)) and draft.plain() == expected.sorted()
    joined += Int(refusal is none)
  }

  expect joined == 29
}

// The shortest length between each two junctions that have a route, apart from `skipped`.
fn Draft.distances(self, skipped: u64) -> Map<(u64, u64), Int> {
  map = @plain()
  lengths = Map.of(map.roads, road => ((road.from, road.to), u32(road.length)))
  var found = Map<(u64, u64), Int>()
  for from in map.ids {
    for to, distance in (Model { ids: map.ids, lengths }).distances(from) {
      if from != skipped and to != skipped { found[(from, to)] = distance }
    }
  }

  found
}

test "no divide changes a shortest length, and a join undoes it" (
  roads: List<(Id, Id, u32, u32)>,
  at: u8,
  distance: u32,
) {
  before = draft_of(roads + [(0, 1, distance, 5)])
  streets = before.plain().roads.filter(road => road.from != road.to)
  road = streets[Int(at) % streets.size]
  var draft = copy before
  draft.apply(:divide(road.from, road.to, 9, u32(Int(distance) % (road.length + 1))))
  expect draft.distances(9) == before.distances(9)
  draft.apply(:join(9))
  expect draft == before
}
