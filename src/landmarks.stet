// Finds routes in an atlas by the A* algorithm, steered by landmarks: if a landmark is 100 from a
// route's end and 30 from some junction, then that junction is at least 70 from the end.
part landmarks/bounds, landmarks/shortest

import parallel
import ./atlas { Arc, Atlas }
import ./islands
import ./landmark_sites
import ./routes
import ./searches { Way }
import ./trails { is_trail, length_of, stop_on }
import ./wheel { Wheel }

const landmark_count = 4

// How many junctions' rows a core fills or checks at a time.
const part_size = 1 << 12

// Greater distances are all recorded as `very_far`, which only weakens the bounds.
const out_of_reach = u32.max_value()
const very_far = out_of_reach - 1

// A junction's distance from each site's `measured_from`, and then its distance to each site's
// `measured_to`, with the bits flipped. So in any column, a route is at least as long as its end's
// number exceeds its start's. No column depends on another, so a site's two junctions may differ.
type Row = [u32; 2 * landmark_count]

// Each island has landmarks of its own, so only rows on the same island can be compared.
pub type Landmarks { rows: List<Row>, island_of: List<u32> }

pub fn Landmarks.survey(map: Atlas) -> Landmarks {
  claim result.suit(map)

  (backward, island_of) = parallel.both_complete(() => map.reversed(), () => islands.of(map))
  sites = landmark_sites.choose(map, backward, island_of, landmark_count)
  to_sites = parallel.map(sites, site => distances_from(backward, site.measured_to))

  // Each large list is dropped before the next is made, which keeps the peak of memory down.
  _ = take backward
  rows = List.filled(map.ids.size, [u32(0); 2 * landmark_count])
  var landmarks = Landmarks { rows, island_of }
  landmarks.fill(to_sites, first_column: landmark_count, flipped: u32.max_value())

  from_sites = parallel.map(sites, site => distances_from(map, site.measured_from))
  landmarks.fill(from_sites, first_column: 0, flipped: 0)
  if not landmarks.check(map) { panic("a landmark's distances are wrong") }

  landmarks
}

fn Landmarks.fill(edit self, take columns: List<List<u32>>, first_column: Size, flipped: u32) {
  @rows.parallel_chunks(
    part_size,
    (first, edit rows) => for k, column in columns {
      for at, edit row in rows { row[first_column + k] = column[first + at] ^ flipped }
    },
  )
}

// Each junction's distance from the nearest of the starts.
simd fn distances_from(map: Atlas, starts: [u32]) -> List<u32> {
  var distances = List.filled(map.arc_starts.size - 1, out_of_reach), queue = Wheel()
  for start in starts {
    distances[start] = 0
    queue.push(0, start)
  }

  while queue.pop() is some(from) {
    if distances[from] < queue.key { continue }

    for arc in map.arcs_from(from) {
      distance = min(queue.key + arc.amount, very_far)
      if distance < distances[arc.to] {
        distances[arc.to] = u32(distance)
        queue.push(distance, arc.to)
        map.arcs.prefetch(map.arc_starts[arc.to])
      }
    }
  }

  distances
}

// The best way to `junction` so far. `from` and `tie` are positions of other steps: the one that it
// follows, and another way to the same junction at the same distance.
data Step { distance: Int, junction: u32, from: u32 = 0, tie: u32 = 0, is_followed: Bool = false }

const no_step = Step { distance: searches.unreached, junction: 0 }

// Scratch space for one search after another. Step 0 stands for none.
pub type Finder { step_to: List<u32>, steps: List<Step> }
  claim are_linked(@step_to, @steps)

pub fn Finder.new(map: Atlas) -> Finder {
  // Room that isn't used costs nothing, but growing would leave the smaller lists behind in the
  // heap.
  var steps: List<Step> = [no_step]
  steps.reserve_exact(map.ids.size)
  Finder { step_to: List.filled(map.ids.size, 0), steps }
}

// The junctions along the route that Dijkstra's algorithm would choose, or none if there's no
// route.
pub fn Finder.route(
  edit self,
  map: Atlas,
  landmarks: Landmarks,
  start: u32,
  end: u32,
) -> List<u32>? {
  proved require landmarks.suit(map)

  // The route is a real one, and none is shorter.
  claim if succeeds and result is some(stops) {
    stops.first() == start and any taken: List<Arc> {
      is_trail(map, taken, start, end)
        and trails.goes_through(taken, stops)
        and every other: List<Arc> {
          if is_trail(map, other, start, end) { length_of(taken) <= length_of(other) }
        }
    }
  }

  // If there's a route, one is found.
  claim if succeeds and result is none {
    every trail: List<Arc> { not is_trail(map, trail, start, end) }
  }

  prove every trail: List<Arc> {
    if landmarks.cover(start) and is_trail(map, trail, start, end) {
      not landmarks.rule_out(start, end)
    }
  } by {
    bounds_are_true(landmarks, map, trail, start, end)
  }

  if not could_lead_to(landmarks.rows[start], landmarks.rows[end]) { return none }
  if not landmarks.are_on_one_island(start, end) { return none }

  @restart(start)
  @search(map, landmarks, start, end)
  if not @check_done(landmarks, end) { panic("a search stopped too soon") }

  prove every trail: List<Arc> {
    if is_trail(map, trail, start, end) {
      @step_to[end] != 0 and @distance(end) <= length_of(trail)
    }
  } by {
    no_trail_is_shorter(self, map, landmarks, trail, start, end)
  }

  if @step_to[end] == 0 { return none }

  found = routes.stops_between(start, end, junction => @ways_into(map, junction))
  arcs = trails.through(map, found, start, end) else panic("a route takes stored roads")
  if arcs.sum(arc => Int(arc.amount)) != @steps[@step_to[end]].distance {
    panic("a route isn't as long as its search found")
  }

  found
}

// Leaves just step 1, which is at the start.
fn Finder.restart(edit self, start: u32) {
  claim @distance(start) == 0 and every step in @steps { not step.is_followed }

  for at in 1..@steps.size {
    invariant are_linked(@step_to, @steps) and every each in @step_to { each == 0 or each >= at }

    @step_to[@steps[at].junction] = 0
  }

  @steps.clear()
  @steps.push(no_step)
  @steps.push(Step { distance: 0, junction: start })
  @step_to[start] = 1
}

// Goes on past the end until every way that ties with its shortest has been seen.
simd fn Finder.search(edit self, map: Atlas, landmarks: Landmarks, start: u32, end: u32) {
  proved require @has_searched(map, start)
  claim @has_searched(map, start)

  var queue = Wheel(), best = searches.unreached
  end_row = copy landmarks.rows[end]
  queue.push(0, @step_to[start])
  while queue.pop() is some(from) and queue.key <= best {
    invariant are_linked(@step_to, @steps) and @has_searched(map, start)

    step = copy @steps[from]
    if step.is_followed { continue }

    @steps[from].is_followed = true
    if step.junction == end { best = step.distance }

    for done, arc in map.arcs_from(step.junction) {
      invariant are_linked(@step_to, @steps) and are_followed(@step_to, @steps, map, from)
      invariant distance_to(@step_to, @steps, start) <= 0
      invariant are_tried(@step_to, @steps, map.arcs_of(step.junction)[..done], step.distance)
      invariant from < @steps.size and is_as_followed(step, @steps[from])

      next =
        @offer(Step { distance: step.distance + arc.amount, junction: arc.to, from }) else continue

      // Otherwise a journey with no route could search all that its start leads to.
      if not could_lead_to(landmarks.rows[arc.to], end_row) { continue }

      // The junctions with nearby numbers are on the same page, and are likely to come soon.
      for offset in [-4, -2, 2, 4] { landmarks.rows.prefetch(Int(arc.to) + offset) }
      map.arcs.prefetch(map.arc_starts[arc.to])
      queue.push(step.distance + arc.amount + still_to_go(landmarks.rows[arc.to], end_row), next)
    }
  }
}

// Records a way unless a shorter one is known. Returns its step if it's shorter than all before it.
inline fn Finder.offer(edit self, way: Step) -> u32? {
  proved require not way.is_followed
  claim every junction: u32 { @distance(junction) <= (old self).distance(junction) }
  claim @distance(way.junction) <= way.distance and @steps.size >= old @steps.size
  claim every at, step in @steps {
    if step.is_followed {
      at < old @steps.size
        and (old @steps)[at].is_followed
        and is_as_followed((old @steps)[at], step)
    }
  }

  var next = @step_to[way.junction]
  known = copy @steps[next]
  if way.distance > known.distance { return none }

  if way.distance == known.distance {
    @steps[next].tie = u32(@steps.size)
    @steps.push(Step { ..way, tie: known.tie })
    return none
  }

  // No step follows one that can still be bettered, so it can be replaced.
  if next == 0 {
    next = u32(@steps.size)
    @step_to[way.junction] = next
    @steps.push(way)
  } else {
    @steps[next] = way
  }

  next
}

fn Finder.ways_into(self, map: Atlas, junction: u32) -> List<Way<u32>> {
  var ways = List<Way<u32>>(), step = copy @steps[@step_to[junction]]
  while step.from != 0 {
    before = @steps[step.from]
    if before.junction != junction {
      length = u32(step.distance - before.distance)
      ways.push(Way { from: before.junction, from_id: map.ids[before.junction], length })
    }

    step = @steps[step.tie]
  }

  ways
}
