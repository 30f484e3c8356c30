// The plain form of an import, which the fast one is compared with.
import graph { Graph }
import ./junctions { JunctionId }
import ./listings { ListedRoad }
import ./network
import ./pool { Pool }

pub fn add_all(edit pages: Pool, roads: [ListedRoad]) {
  for at in walking_order(roads) {
    road = roads[at]
    network.set_road(edit pages, road.from, road.to, road.length)
  }
}

pub fn walking_order(roads: [ListedRoad]) -> List<Int> {
  var positions = Map<JunctionId, Bool>()
  ends = roads.map(road => {
    (positions.position_or_insert(road.from, true), positions.position_or_insert(road.to, true))
  })

  ranks = breadth_first_ranks(positions.size, ends)
  var order = List.filled_by(roads.size, at => at)
  order.sort_by_int(at => min(ranks[ends[at].0], ranks[ends[at].1]))
  order
}

// Numbers the junctions in the order of a walk that may take each road in either direction.
fn breadth_first_ranks(count: Size, ends: [(Int, Int)]) -> List<Int> {
  forward = Graph.from_edges(count, ends) else panic("more junctions than a graph can hold")
  backward = forward.reversed()
  var ranks = List.filled(count, -1), ranked = 0, waiting = Deque<Int>()
  for start in 0..count {
    waiting.push_back(start)
    while waiting.pop_front() is some(at) {
      if ranks[at] >= 0 { continue }
      ranks[at] = ranked
      ranked += 1
      for next in forward.successors(at) { waiting.push_back(next) }
      for next in backward.successors(at) { waiting.push_back(next) }
    }
  }

  ranks
}

test "roads are ordered so that each touches an earlier one" {
  roads = [(1, 2), (4, 5), (8, 9), (4, 3), (2, 3), (1, 2)].map(((from, to)) => {
    ListedRoad { from: u64(from), to: u64(to), length: 1 }
  })

  expect walking_order(roads) == [0, 5, 4, 3, 1, 2]
}
