// Finds shortest routes by Dijkstra's algorithm, going from page to page by the roads' own numbers.
// It's the plain form of the search in the module routes.
part dijkstra/shortest

import ./junctions { JunctionId, PageNumber, Road, Stop }
import ./network
import ./pool { Pool }

// `pages_read` counts the different pages of junctions that the search looked at.
pub data Route { length: Int, stops: List<Stop>, pages_read: Size }

// The shortest way to a junction that has been found so far.
data Label { distance: Int, page: PageNumber, previous: JunctionId? }

data Candidate { distance: Int, id: JunctionId }

type Frontier { labels: Map<JunctionId, Label> = Map(), queue: Heap<Candidate> = Heap() }

// Ties go by id and never by page, so moving junctions doesn't even change which route is chosen.
fn is_nearer(a: Candidate, b: Candidate) -> Bool { (a.distance, a.id) < (b.distance, b.id) }

// Returns none if no roads lead from one to the other.
pub fn shortest(edit pages: Pool, from: JunctionId, to: JunctionId) -> Route? {
  // If there's a route, one is found, and none is shorter.
  claim every map: RoadMap {
    every trail: List<Road> {
      if succeeds and was_read_from(map) and is_trail(map, trail, from, to) {
        result is some(route) and route.length <= length_of(trail)
      }
    }
  }

  var frontier = Frontier {}, seen = Set<PageNumber>()
  frontier.offer(from, Label {
    distance: 0,
    page: network.locate(edit pages, from),
    previous: none,
  })

  _ = network.locate(edit pages, to)
  loop {
    invariant frontier.is_in_order() and frontier.reaches(from, 0) and frontier.is_due(to)
    invariant every map: RoadMap { not was_read_from(map) or frontier.has_followed(map) }

    prove every map: RoadMap {
      every trail: List<Road> {
        if was_read_from(map) and is_trail(map, trail, from, to) {
          frontier.has_waiting(length_of(trail))
        }
      }
    } by {
      some_stop_is_waiting(frontier, map, trail, from, to, 0)
    }

    Candidate { distance, id } = try frontier.queue.pop(is_nearer)
    label = copy frontier.labels[id]
    if distance > label.distance { continue }

    seen.add(label.page)
    if id == to {
      return Route { length: distance, stops: stops_to(to, frontier.labels), pages_read: seen.size }
    }

    frontier.follow(id, distance, roads_from(edit pages, Stop { id, page: label.page }))
  }
}

fn roads_from(edit pages: Pool, stop: Stop) -> List<Road> {
  network.read_junction(edit pages, stop.page, stop.id, junction => copy junction.roads)
}

fn Frontier.follow(edit self, from: JunctionId, distance: Int, roads: [Road]) {
  proved require @is_in_order()
  claim @is_in_order() and @follows_on(old self) and @has_tried(roads, distance)

  for road in roads {
    @offer(road.to, Label { distance: distance + road.length, page: road.page, previous: from })
  }
}

fn Frontier.offer(edit self, id: JunctionId, label: Label) {
  proved require @is_in_order()
  claim @is_in_order() and @follows_on(old self) and @reaches(id, label.distance)

  if @labels.get(id) is not some(known) or label.distance < known.distance {
    @labels[id] = label
    @queue.push(Candidate { distance: label.distance, id }, is_nearer)
  }
}

fn stops_to(end: JunctionId, labels: Map<JunctionId, Label>) -> List<Stop> {
  var stops = List<Stop>(), next: JunctionId? = end
  while next is some(id) {
    stops.push(Stop { id, page: labels[id].page })
    next = labels[id].previous
  }

  stops.reverse()
  stops
}

// The times that the route goes from one page to another.
pub fn Route.crossings(self) -> Int { crossings_along(@stops) }

pub fn crossings_along(stops: [Stop]) -> Int {
  var count = 0
  for at in 1..stops.size { count += Int(stops[at].page != stops[at - 1].page) }
  count
}
