// What the landmarks' distances say about routes. The searches that found them aren't trusted: the
// bounds are checked for every single road, and are then proved to hold for every route.
//
// The claims say what the landmarks `allow` or `rule_out`. The code asks where a junction
// `could_lead`.
part of landmarks

// No bound is above this, so it never rules a journey out by its length.
const any_length = u32.max_value()

// A route from one junction to the other can't be ruled out, and could be as short as this.
spec fn allows(from: Row, to: Row, length: Int) -> Bool {
  (every k in 0..2 * landmark_count { to[k] - from[k] <= length })
    and every k in 0..2 * landmark_count { not is_barred(from[k], to[k], k) }
}

// Whether a landmark reaches the start and not the end, or is reached from the end and not the
// start.
inline fn is_barred(from: u32, to: u32, column: Int) -> Bool {
  if column < landmark_count {
    (from != out_of_reach) & (to == out_of_reach)
  } else {
    (~from == out_of_reach) & (~to != out_of_reach)
  }
}

inline fn could_lead_within(from: Row, to: Row, length: u32) -> Bool {
  claim result == allows(from, to, length)

  var faults: u32 = 0
  for k in 0..2 * landmark_count {
    faults |= u32(to[k].saturating_sub(from[k]) > length) | u32(is_barred(from[k], to[k], k))
  }

  faults == 0
}

// If this is false, there's no route of any length.
inline fn could_lead_to(from: Row, to: Row) -> Bool { could_lead_within(from, to, any_length) }

inline fn Landmarks.are_on_one_island(self, a: Int, b: Int) -> Bool {
  @island_of[a] == @island_of[b]
}

spec fn Landmarks.allow(self, from: Int, to: Int, length: Int) -> Bool {
  @cover(from)
    and @cover(to)
    and @island_of.get(from) == @island_of.get(to)
    and allows(@rows[from], @rows[to], length)
}

spec fn Landmarks.rule_out(self, from: Int, to: Int) -> Bool { not @allow(from, to, any_length) }

spec fn Landmarks.allow_roads_from(self, map: Atlas, from: Int) -> Bool {
  every arc in map.arcs_of(from) { @allow(from, arc.to, arc.amount) }
}

pub spec fn Landmarks.suit(self, map: Atlas) -> Bool {
  every from: u32 { @allow_roads_from(map, from) }
}

fn Landmarks.check(self, map: Atlas) -> Bool {
  claim if result { @suit(map) }

  count = map.arc_starts.size - 1
  parts = parallel.filled_by(count.ceil_div(part_size), at => {
    @check_part(map, at * part_size, min((at + 1) * part_size, count))
  })

  prove every from in 0..count { not parts[from / part_size] or @allow_roads_from(map, from) }
  not parts.has(false)
}

simd fn Landmarks.check_part(self, map: Atlas, first: Int, end: Int) -> Bool {
  claim if result {
    every from in first..end { @allow_roads_from(map, from) }
  }

  for from in first..end {
    for arc in map.arcs_from(u32(from)) {
      if not @check_road(from, arc.to, arc.amount) { return false }
    }
  }

  true
}

inline fn Landmarks.check_road(self, from: Int, to: Int, length: u32) -> Bool {
  claim result == @allow(from, to, length) and @cover(from)

  could_lead_within(@rows[from], @rows[to], length) and @are_on_one_island(from, to)
}

proof fn trail_is_allowed(landmarks: Landmarks, map: Atlas, trail: [Arc], start: u32, end: u32) {
  require landmarks.suit(map), start < landmarks.rows.size, is_trail(map, trail, start, end)
  claim landmarks.allow(start, end, length_of(trail))

  prove every count in 0..trail.size + 1 {
    landmarks.allow(start, stop_on(trail, start, count), length_of(trail[..count]))
  }
}

inline fn still_to_go(row: Row, end_row: Row) -> u32 {
  var bound: u32 = 0
  for k in 0..row.size { bound = max(bound, end_row[k].saturating_sub(row[k])) }
  bound
}

// A bound is never too high, and a journey that has a route is never ruled out.
pub proof fn bounds_are_true(landmarks: Landmarks, map: Atlas, trail: [Arc], start: u32, end: u32) {
  require landmarks.suit(map), landmarks.cover(start), is_trail(map, trail, start, end)
  claim landmarks.cover(end) and landmarks.bound(start, end) <= length_of(trail)
  claim not landmarks.rule_out(start, end)

  trail_is_allowed(landmarks, map, trail, start, end)
}

spec fn Landmarks.cover(self, junction: Int) -> Bool { 0 <= junction < @rows.size }

spec fn Landmarks.bound(self, from: Int, to: Int) -> Int {
  if @cover(from) and @cover(to) { still_to_go(@rows[from], @rows[to]) } else { 0 }
}
