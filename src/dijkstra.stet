// Finds shortest routes by Dijkstra's algorithm, going from page to page by the roads' own numbers.
// It's the plain form of the search in the module routes.
import ./junctions { JunctionId, PageNumber, Stop }
import ./network
import ./pool { Pool }

// `pages_read` counts the different pages of junctions that the search looked at.
pub data Route { length: Int, stops: List<Stop>, pages_read: Size }

// The shortest way to a junction that has been found so far.
data Label { distance: Int, page: PageNumber, previous: JunctionId? }

data Candidate { distance: Int, id: JunctionId }

// Ties go by id and never by page, so moving junctions doesn't even change which route is chosen.
fn is_nearer(a: Candidate, b: Candidate) -> Bool { (a.distance, a.id) < (b.distance, b.id) }

// Returns none if no roads lead from one to the other.
pub fn shortest(edit pages: Pool, from: JunctionId, to: JunctionId) -> Route? {
  var labels = Map<JunctionId, Label>(), queue = Heap<Candidate>(), seen = Set<PageNumber>()
  labels[from] = Label { distance: 0, page: network.locate(edit pages, from), previous: none }
  _ = network.locate(edit pages, to)
  queue.push(Candidate { distance: 0, id: from }, is_nearer)
  loop {
    Candidate { distance, id } = try queue.pop(is_nearer)
    label = copy labels[id]
    if distance > label.distance { continue }

    seen.add(label.page)
    if id == to {
      return Route { length: distance, stops: stops_to(to, labels), pages_read: seen.size }
    }

    network.read_junction(
      edit pages,
      label.page,
      id,
      junction => for road in junction.roads {
        further = distance + road.length
        if labels.get(road.to) is not some(known) or further < known.distance {
          labels[road.to] = Label { distance: further, page: road.page, previous: id }
          queue.push(Candidate { distance: further, id: road.to }, is_nearer)
        }
      },
    )
  }
}

fn stops_to(end: JunctionId, labels: Map<JunctionId, Label>) -> List<Stop> {
  var stops = List<Stop>(), next: JunctionId? = end
  while next is some(id) {
    stops.push(Stop { id, page: labels[id].page })
    next = labels[id].previous
  }

  stops.reverse()
  stops
}

// The times that the route goes from one page to another.
pub fn Route.crossings(self) -> Int { crossings_along(@stops) }

pub fn crossings_along(stops: [Stop]) -> Int {
  var count = 0
  for at in 1..stops.size { count += Int(stops[at].page != stops[at - 1].page) }
  count
}
