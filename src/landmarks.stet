// Finds routes in an atlas by the A* algorithm, steered by landmarks: if a landmark is 100 from a
// route's end and 30 from some junction, then that junction is at least 70 from the end.
part landmarks/bounds

import parallel
import ./atlas { Arc, Atlas }
import ./junctions { PageNumber }
import ./routes
import ./searches { Way }
import ./trails { is_trail, length_of, stop_on }
import ./wheel { Wheel }

const landmark_count = 4

// How many junctions' rows a core fills or checks at a time.
const part_size = 1 << 12

// Greater distances are all recorded as `very_far`, which only weakens the bounds.
const out_of_reach = u32.max_value()
const very_far = out_of_reach - 1

// A junction's distance from each landmark, and then its distance to each with the bits flipped. So
// either way, a route is at least as long as its end's number exceeds its start's.
type Row = [u32; 2 * landmark_count]

pub type Landmarks { rows: List<Row> }

// The landmarks are put around the part of the map that has the page `inside`.
pub fn Landmarks.survey(map: Atlas, inside: PageNumber) -> Landmarks {
  claim result.suit(map)

  (backward, chosen) =
    parallel.both_complete(() => map.reversed(), () => outlying_junctions(map, inside))
  inward = parallel.map(chosen, landmark => distances_from(backward, landmark))
  _ = take backward
  var landmarks = Landmarks { rows: List.filled(map.ids.size, [u32(0); 2 * landmark_count]) }
  landmarks.fill(inward, landmark_count, flipped: u32.max_value())
  landmarks.fill(parallel.map(chosen, landmark => distances_from(map, landmark)), 0, flipped: 0)
  if not landmarks.check(map) { panic("a landmark's distances are wrong") }

  landmarks
}

fn Landmarks.fill(edit self, take columns: List<List<u32>>, first_column: Size, flipped: u32) {
  @rows.parallel_chunks(
    part_size,
    (first, edit rows) => for k, column in columns {
      for at, edit row in rows { row[first_column + k] = column[first + at] ^ flipped }
    },
  )
}

// Junctions that are as many pages as can be from each other, and so around the map's edge.
fn outlying_junctions(map: Atlas, inside: PageNumber) -> List<u32> {
  var found = List<u32>(), hops = List.filled(map.page_count(), out_of_reach), page = inside
  for round in 0..landmark_count {
    if round == 1 { hops.fill(out_of_reach) }  // The page inside isn't a landmark.
    var queue: List<PageNumber> = [page], at = 0
    hops[page] = 0
    while at < queue.size {
      from = queue[at]
      at += 1
      for next in map.neighbors[from] {
        if hops[next] > hops[from] + 1 {
          hops[next] = hops[from] + 1
          queue.push(next)
        }
      }
    }

    farthest = hops.find_max_by(count => if count == out_of_reach { -1 } else { Int(count) })
    page = u32(farthest else panic("a store has pages"))

    // A junction with a road off its page isn't likely to be on an island.
    (first, end) = (map.page_starts[page], map.page_starts[page + 1])
    var chosen = first
    for junction in first..end {
      if map.arcs_from(junction).any(arc => not (first <= arc.to < end)) { chosen = junction }
    }

    found.push_unique(chosen)
  }

  found
}

simd fn distances_from(map: Atlas, start: u32) -> List<u32> {
  var distances = List.filled(map.arc_starts.size - 1, out_of_reach), queue = Wheel()
  distances[start] = 0
  queue.push(0, start)
  while queue.pop() is some(from) {
    if distances[from] < queue.key { continue }

    for arc in map.arcs_from(from) {
      distance = min(queue.key + arc.amount, very_far)
      if distance < distances[arc.to] {
        distances[arc.to] = u32(distance)
        queue.push(distance, arc.to)
        map.arcs.prefetch(map.arc_starts[arc.to])
      }
    }
  }

  distances
}

// The best way to `junction` so far. `from` and `tie` are positions of other steps: the one that it
// follows, and another way to the same junction at the same distance.
data Step { distance: Int, junction: u32, from: u32 = 0, tie: u32 = 0, is_followed: Bool = false }

// Scratch space for one search after another. Step 0 stands for none.
pub type Finder { step_to: List<u32>, steps: List<Step> }

pub fn Finder.new(map: Atlas) -> Finder {
  // Room that isn't used costs nothing, but growing would leave the smaller lists behind in the
  // heap.
  var steps: List<Step> = [Step { distance: searches.unreached, junction: 0 }]
  steps.reserve_exact(map.ids.size)
  Finder { step_to: List.filled(map.ids.size, 0), steps }
}

// The junctions along the route that Dijkstra's algorithm would choose, or none if there's no
// route.
pub fn Finder.route(
  edit self,
  map: Atlas,
  landmarks: Landmarks,
  start: u32,
  end: u32,
) -> List<u32>? {
  if not is_allowed(landmarks.rows[start], landmarks.rows[end], any_length) { return none }

  for step in @steps[1..] { @step_to[step.junction] = 0 }
  @steps.truncate(1)
  @search(map, landmarks, start, end)
  if @step_to[end] == 0 { return none }

  routes.stops_between(start, end, junction => @ways_into(map, junction))
}

// Goes on past the end until every way that ties with its shortest has been seen.
simd fn Finder.search(edit self, map: Atlas, landmarks: Landmarks, start: u32, end: u32) {
  var queue = Wheel(), best = searches.unreached
  targets = copy landmarks.rows[end]
  edit step_to = @step_to[..]
  @steps.push(Step { distance: 0, junction: start })
  step_to[start] = 1
  queue.push(0, 1)
  while queue.pop() is some(from) and queue.key <= best {
    step = copy @steps[from]
    if step.is_followed { continue }

    @steps[from].is_followed = true
    if step.junction == end { best = step.distance }

    for arc in map.arcs_from(step.junction) {
      distance = step.distance + arc.amount
      var next = step_to[arc.to]
      known = copy @steps[next]
      if distance > known.distance { continue }

      way = Step { distance, junction: arc.to, from }
      if distance == known.distance {
        @steps[next].tie = u32(@steps.size)
        @steps.push(Step { ..way, tie: known.tie })
        continue
      }

      // No step follows one that can still be bettered, so it can be replaced.
      if next == 0 {
        next = u32(@steps.size)
        step_to[arc.to] = next
        @steps.push(way)
      } else {
        @steps[next] = way
      }

      // The junctions with nearby numbers are on the same page, and are likely to come soon.
      for offset in [-4, -2, 2, 4] { landmarks.rows.prefetch(Int(arc.to) + offset) }
      map.arcs.prefetch(map.arc_starts[arc.to])
      queue.push(distance + still_to_go(landmarks.rows[arc.to], targets), next)
    }
  }
}

fn Finder.ways_into(self, map: Atlas, junction: u32) -> List<Way<u32>> {
  var ways = List<Way<u32>>(), step = copy @steps[@step_to[junction]]
  while step.from != 0 {
    before = @steps[step.from]
    if before.junction != junction {
      length = u32(step.distance - before.distance)
      ways.push(Way { from: before.junction, from_id: map.ids[before.junction], length })
    }

    step = @steps[step.tie]
  }

  ways
}
