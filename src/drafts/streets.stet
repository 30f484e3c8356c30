// Why dividing and joining keep every shortest length, and why a join undoes a divide.
part of drafts

// The junction lists every road that leads to it, and if it doesn't exist, there are none.
spec fn Draft.knows_roads_to(self, id: JunctionId) -> Bool {
  every from: JunctionId {
    @road(from, id) is none or (@junctions.get(id) is some(links) and links.sources.has(from))
  }
}

spec fn keeps_other_roads(before: Draft, after: Draft, from: JunctionId, to: JunctionId) -> Bool {
  every a: JunctionId {
    every b: JunctionId {
      (a == from and b == to) or after.road(a, b) == before.road(a, b)
    }
  }
}

// Apart from the road from `from` to `to`, and its two parts.
spec fn keeps_other_ways(
  before: Draft,
  after: Draft,
  from: JunctionId,
  middle: JunctionId,
  to: JunctionId,
) -> Bool {
  every a: JunctionId {
    every b: JunctionId {
      (a == from and (b == middle or b == to))
        or (a == middle and b == to)
        or after.road(a, b) == before.road(a, b)
    }
  }
}

spec fn has_same_junctions(before: Draft, after: Draft) -> Bool {
  every id: JunctionId { after.junctions.has(id) == before.junctions.has(id) }
}

// `parts` has just the junctions of `whole`, and the middle one.
spec fn has_one_more(whole: Draft, parts: Draft, middle: JunctionId) -> Bool {
  not whole.junctions.has(middle) and every id: JunctionId {
    parts.junctions.has(id) == (id == middle or whole.junctions.has(id))
  }
}

// Its roads are just the two along the street, or those and both roads back.
spec fn Links.lies_between(self, from: JunctionId, id: JunctionId, to: JunctionId) -> Bool {
  is_two_way = @roads.has(from)
  from != to and from != id and to != id and every other: JunctionId {
    @roads.has(other) == (other == to or (is_two_way and other == from))
      and @sources.has(other) == (other == from or (is_two_way and other == to))
  }
}

// `whole` lacks the middle junction's roads, and has one as long for each way through it instead.
spec fn is_bypassed(whole: Draft, parts: Draft, middle: JunctionId) -> Bool {
  parts.road(middle, middle) is none and every from: JunctionId {
    every to: JunctionId { is_bypassed_between(whole, parts, from, middle, to) }
  }
}

spec fn is_bypassed_between(
  whole: Draft,
  parts: Draft,
  from: JunctionId,
  middle: JunctionId,
  to: JunctionId,
) -> Bool {
  if from == middle or to == middle {
    whole.road(from, to) is none
  } else if from != to
      and parts.road(from, middle) is some(first)
      and parts.road(middle, to) is some(second) {
    parts.road(from, to) is none
      and whole.road(from, to) is some(road)
      and road.length == first.length + second.length
      and road.trips == min(first.trips, second.trips)
  } else {
    whole.road(from, to) == parts.road(from, to)
  }
}

// The length of the route that goes on from `from` to each stop in turn, if it's one that ends at
// `to`.
spec fn Draft.length_along(self, from: JunctionId, stops: [JunctionId], to: JunctionId) -> Int? {
  next = stops.first() else return if from == to { 0 } else { none }
  (try @road(from, next)).length + (try @length_along(next, stops[1..], to))
}

spec fn with_middle(
  parts: Draft,
  middle: JunctionId,
  from: JunctionId,
  stops: [JunctionId],
) -> [JunctionId] {
  next = stops.first() else return []
  rest = [next] + with_middle(parts, middle, next, stops[1..])
  if parts.road(from, next) is none { [middle] + rest } else { rest }
}

spec fn without_middle(middle: JunctionId, from: JunctionId, stops: [JunctionId]) -> [JunctionId] {
  next = stops.first() else return []
  if next == middle or next == from { return without_middle(middle, from, stops[1..]) }

  [next] + without_middle(middle, next, stops[1..])
}

// Each route in one draft has one that's no longer in the other, by this lemma and the next. So
// they have the same shortest lengths, and the same pairs with no route.
pub proof fn parts_keep_routes(
  whole: Draft,
  parts: Draft,
  middle: JunctionId,
  from: JunctionId,
  stops: [JunctionId],
  to: JunctionId,
) {
  require is_bypassed(whole, parts, middle)
  claim if whole.length_along(from, stops, to) is some(length) {
    parts.length_along(from, with_middle(parts, middle, from, stops), to) == length
  }

  next = stops.first() else return
  parts_keep_routes(whole, parts, middle, next, stops[1..], to)
}

pub proof fn whole_keeps_routes(
  whole: Draft,
  parts: Draft,
  middle: JunctionId,
  from: JunctionId,
  stops: [JunctionId],
  to: JunctionId,
) {
  require is_bypassed(whole, parts, middle), from != middle, to != middle
  claim if parts.length_along(from, stops, to) is some(length) {
    whole.length_along(from, without_middle(middle, from, stops), to) is some(other)
      and other <= length
  }

  // A route that goes to the middle junction either turns back there or passes through it.
  count = if stops.first() == middle { 2 } else { 1 }
  next = stops.get(count - 1) else return
  if next == middle { return }

  whole_keeps_routes(whole, parts, middle, next, stops[count..], to)
}

// Nothing calls this. It's here for its claim.
pub fn join_undoes_divide(
  before: Draft,
  from: JunctionId,
  to: JunctionId,
  middle: JunctionId,
  distance: u32,
) -> Draft {
  claim if succeeds and before.knows_roads_to(middle) {
    has_same_junctions(before, result) and every a: JunctionId {
      every b: JunctionId { result.road(a, b) == before.road(a, b) }
    }
  }

  var draft = before
  draft.divide(from, to, middle, distance)
  draft.join(middle)
  draft
}
