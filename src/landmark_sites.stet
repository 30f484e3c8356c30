// Chooses the junctions that the landmarks' distances are measured to and from. Any choice gives
// true bounds, but those around the edge of an island steer its searches best.
import parallel
import ./atlas { Atlas }
import ./junctions { PageNumber }

const unvisited = Int.max_value()

// How many junctions to look at, each way, for a way out of a dead end.
const most_nearby = 5000

// Where a landmark stands. Each list has one junction on every island that takes more than a page.
// They're the same, unless the one measured to lies in a one-way dead end, and so leads almost
// nowhere. The one measured from then lies before that dead end.
pub data Site { measured_to: List<u32>, measured_from: List<u32> }

// `backward` is the map reversed, and `islands` has the island of each junction.
pub fn choose(map: Atlas, backward: Atlas, islands: [u32], count: Size) -> List<Site> {
  parallel.map(outlying_junctions(map, islands, count), outlying => Site {
    measured_to: outlying,
    measured_from: outlying.map(junction => before_dead_end(map, backward, junction)),
  })
}

// Returns `count` lists, which each have a junction on every island that takes more than a page. On
// one island, those are as many pages as can be from each other, and so around its edge.
fn outlying_junctions(map: Atlas, islands: [u32], count: Size) -> List<List<u32>> {
  var found = List.filled(count, List<u32>()), explorer = Explorer(map, islands)
  for island in spanning_pages(map, islands) {
    pages = explorer.spread_from(map.stop(island).page, island)
    for round, edit list in found {
      farthest = copy (pages.max_by(page => explorer.hops[page]) else panic("it has pages"))

      // The first page was only a place to start from.
      if round == 0 { explorer.forget(pages) }
      _ = explorer.spread_from(farthest, island)
      at = explorer.islands_on(farthest).find(island) else panic("the page is the island's")
      list.push(map.page_starts[farthest] + u32(at))
    }

    explorer.forget(pages)
  }

  found
}

// Goes back along the roads, and returns the junction that adds most to what's been reached. That's
// the junction itself if it's in no dead end.
fn before_dead_end(map: Atlas, backward: Atlas, junction: u32) -> u32 {
  var behind = Set<u32>(), ahead = Set<u32>()
  candidates = newly_reached(backward, junction, edit behind)
  gains = candidates.map(each => newly_reached(map, each, edit ahead).size)
  candidates[gains.find_max_by(gain => gain) else panic("the junction is a candidate")]
}

// Adds the start and what it leads to, nearest first, until enough are seen. Returns those it
// added.
fn newly_reached(map: Atlas, start: u32, edit seen: Set<u32>) -> List<u32> {
  var found = List<u32>(), at = 0
  if seen.add(start) { found.push(start) }
  while at < found.size and seen.size < most_nearby {
    for arc in map.arcs_from(found[at]) {
      if seen.add(arc.to) { found.push(arc.to) }
    }

    at += 1
  }

  found
}

fn spanning_pages(map: Atlas, islands: [u32]) -> List<u32> {
  var found = List<u32>(), is_found = List.filled(islands.size, false)
  for page in 0..map.page_count() {
    first = map.page_starts[page]
    for island in islands[first..map.page_starts[page + 1]] {
      if island < first and not replace(edit is_found[island], true) { found.push(island) }
    }
  }

  found
}

// `neighbors` are joined by a road in either direction. `hops` counts the pages from the nearest
// one that it has spread from.
type Explorer {
  page_starts: [u32],
  islands: [u32],
  neighbors: List<List<PageNumber>>,
  hops: List<Int>,
}

fn Explorer.new(map: Atlas, islands: [u32]) -> Explorer {
  var neighbors = copy map.neighbors
  for page, others in map.neighbors {
    for other in others { neighbors[other].push_unique(u32(page)) }
  }

  hops = List.filled(map.page_count(), unvisited)
  Explorer { page_starts: map.page_starts, islands, neighbors, hops }
}

fn Explorer.islands_on(self, page: PageNumber) -> [u32] {
  @islands[@page_starts[page]..@page_starts[page + 1]]
}

// Returns the island's pages that are nearer to this one than to any before it.
fn Explorer.spread_from(edit self, page: PageNumber, island: u32) -> List<PageNumber> {
  var queue: List<PageNumber> = [page], at = 0
  @hops[page] = 0
  while at < queue.size {
    from = queue[at]
    at += 1
    for next in @neighbors[from] {
      if @hops[next] > @hops[from] + 1 and @islands_on(next).has(island) {
        @hops[next] = @hops[from] + 1
        queue.push(next)
      }
    }
  }

  queue
}

fn Explorer.forget(edit self, pages: [PageNumber]) {
  for page in pages { @hops[page] = unvisited }
}
