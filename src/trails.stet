// What a route in an atlas is. A trail is a list of arcs, each from the end of the one before.
import ./atlas { Arc, Atlas }

// Where a trail has got to after `count` arcs.
pub spec fn stop_on(trail: [Arc], start: u32, count: Int) -> u32 {
  trail.get(count - 1)?.to else start
}

pub spec fn is_trail(map: Atlas, trail: [Arc], start: u32, end: u32) -> Bool {
  stop_on(trail, start, trail.size) == end
    and every at, arc in trail { map.arcs_of(stop_on(trail, start, at)).has(arc) }
}

pub spec fn length_of(trail: [Arc]) -> Int { trail.sum(arc => Int(arc.amount)) }

pub spec fn goes_through(trail: [Arc], stops: [u32]) -> Bool {
  stops.size == trail.size + 1 and every at, arc in trail { arc.to == stops[at + 1] }
}

// Returns none unless the stops go from `start` to `end`, and each has a road to the next.
pub fn through(map: Atlas, stops: [u32], start: u32, end: u32) -> List<Arc>? {
  claim if result is some(trail) {
    is_trail(map, trail, start, end) and stops.first() == start and goes_through(trail, stops)
  }

  if stops.first() != start or stops.last() != end { return none }

  var arcs = List<Arc>()
  for at in 1..stops.size {
    invariant is_trail(map, arcs, start, stops[at - 1]) and goes_through(arcs, stops[..at])

    arcs.push(try map.arcs_from(stops[at - 1]).first_where(arc => arc.to == stops[at]))
  }

  arcs
}
