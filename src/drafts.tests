import random
import ./plain_release { PlainMap, PlainRoad }

// Also expects both ends of each road to have it.
fn Draft.plain(self) -> PlainMap {
  var roads = List<PlainRoad>()
  for id, links in @junctions {
    for source in links.sources { expect @road(source, id) is not none }
    for to, Stretch { length, trips } in links.roads {
      expect @junctions[to].sources.has(id)
      roads.push(PlainRoad { from: id, to, length, trips })
    }
  }

  PlainMap { ids: Set.of(@junctions.keys()), roads }.sorted()
}

fn Draft.refusal_of(edit self, change: Change) -> Refusal? {
  @apply(change) catch Refusal(refusal) { return refusal }
  none
}

type Id = u64 where it < 8

// Each road is FROM, TO, LENGTH and TRIPS.
fn draft_of(roads: [(Id, Id, u32, u32)]) -> Draft {
  var draft = Draft {}
  for (from, to, length, trips) in roads { draft.link(from, to, Stretch { length, trips }) }
  draft
}

test "a draft agrees with a plain list of roads" (roads: List<(Id, Id, u32, u32)>, seed: u32) {
  var draft = draft_of(roads), expected = draft.plain(), rng = random.new(seed)
  for _ in 0..60 {
    change = expected.any_change(edit rng, 12)
    expect draft.refusal_of(change) == expected.apply(change)
    expect draft.plain() == expected.sorted()
  }
}

test "a road keeps its trips with a new length, but not once it has been removed" {
  var draft = draft_of([(1, 2, 10, 7)])
  draft.apply(:add_road(1, 2, 11))
  expect draft.road(1, 2) == Stretch { length: 11, trips: 7 }
  draft.apply(:remove_road(1, 2))
  draft.apply(:add_road(1, 2, 11))
  expect draft.road(1, 2) == Stretch { length: 11, trips: 0 }
}

test "a road that has lost an end is damage" {
  var draft = draft_of([(1, 2, 10, 0), (2, 3, 10, 0)])
  draft.junctions.swap_remove(each(1, 3))
  expect draft.apply(:remove_junction(2)) fails Damage { .. }
}

test "a road back is divided in proportion, and each part has all of its road's trips" {
  most = u32.max_value()
  (forward, back, distance, near): (u32, u32, u32, u32) = each(
    (100, 105, 30, 31),
    (100, 105, 0, 0),
    (100, 105, 100, 105),
    (0, 9, 0, 0),
    (most, most - 1, most - 1, most - 2),
  )
  var draft = draft_of([(1, 2, forward, 10), (2, 1, back, 3)])
  draft.apply(:divide(1, 2, 9, distance))
  expect draft.plain().roads == [
    PlainRoad { from: 1, to: 9, length: distance, trips: 10 },
    PlainRoad { from: 2, to: 9, length: back - near, trips: 3 },
    PlainRoad { from: 9, to: 1, length: near, trips: 3 },
    PlainRoad { from: 9, to: 2, length: forward - distance, trips: 10 },
  ]
}
