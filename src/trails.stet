// What a route in an atlas is. A trail is a list of arcs, each from the end of the one before.
import ./atlas { Arc, Atlas }

// Where a trail has got to after `count` arcs.
pub spec fn stop_on(trail: [Arc], start: u32, count: Int) -> u32 {
  trail.get(count - 1)?.to else start
}

pub spec fn is_trail(map: Atlas, trail: [Arc], start: u32, end: u32) -> Bool {
  stop_on(trail, start, trail.size) == end
    and every at, arc in trail { map.arcs_of(stop_on(trail, start, at)).has(arc) }
}

pub spec fn length_of(trail: [Arc]) -> Int { trail.sum(arc => Int(arc.amount)) }
