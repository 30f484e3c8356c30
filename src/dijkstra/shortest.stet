// Why the plain search's routes are shortest.
part of dijkstra

// The roads from each junction.
pub type RoadMap = Map<JunctionId, List<Road>>

// Each junction that has been read had the roads that this map gives it.
pub spec fn was_read_from(map: RoadMap) -> Bool {
  every roads_from(_, stop) returned roads { map.get(stop.id) == roads }
}

pub spec fn is_trail(map: RoadMap, trail: [Road], from: JunctionId, to: JunctionId) -> Bool {
  first = trail.first() else return from == to
  map.get(from) is some(roads) and roads.has(first) and is_trail(map, trail[1..], first.to, to)
}

pub spec fn length_of(trail: [Road]) -> Int { trail.sum(road => Int(road.length)) }

spec fn Frontier.reaches(self, id: JunctionId, distance: Int) -> Bool {
  @labels.get(id) is some(label) and label.distance <= distance
}

spec fn Frontier.is_in_order(self) -> Bool { is_heap(@queue.items(), is_nearer) }

// It hasn't been reached, or else it's in the queue at the distance that it has now.
spec fn Frontier.is_due(self, id: JunctionId) -> Bool {
  @labels.get(id) is not some(label)
    or @queue.items().has(Candidate { distance: label.distance, id })
}

spec fn Frontier.has_waiting(self, distance: Int) -> Bool {
  any candidate in @queue.items() { candidate.distance <= distance }
}

spec fn Frontier.has_tried(self, roads: [Road], distance: Int) -> Bool {
  every road in roads { @reaches(road.to, distance + road.length) }
}

// Each junction that isn't due has had its roads tried.
spec fn Frontier.has_followed(self, map: RoadMap) -> Bool {
  every id: JunctionId {
    if @labels.get(id) is some(label) and map.get(id) is some(roads) {
      @is_due(id) or @has_tried(roads, label.distance)
    }
  }
}

// No junction is farther than it was. Those that were due still are, as are any that came nearer.
spec fn Frontier.follows_on(self, before: Frontier) -> Bool {
  every id: JunctionId {
    (before.labels.get(id) is not some(label) or @reaches(id, label.distance))
      and (@is_due(id) or (not before.is_due(id) and @labels.get(id) == before.labels.get(id)))
  }
}

// Each junction along a trail is reached in time, until one that's still in the queue.
proof fn some_stop_is_waiting(
  frontier: Frontier,
  map: RoadMap,
  trail: [Road],
  from: JunctionId,
  to: JunctionId,
  so_far: Int,
) {
  require frontier.has_followed(map), frontier.is_due(to)
  require is_trail(map, trail, from, to), frontier.reaches(from, so_far)
  claim frontier.has_waiting(so_far + length_of(trail))

  if trail.first() is some(first) and not frontier.is_due(from) {
    some_stop_is_waiting(frontier, map, trail[1..], first.to, to, so_far + first.length)
  }
}
