// Counts the trips of sample routes on each road, which is what makes some crossings cost more.
import ./atlas { Atlas }
import ./counts { Counts }
import ./dijkstra { Route }
import ./junctions { PageNumber }
import ./listings { Journey }
import ./network { Refusal }
import ./pool { Pool }
import ./routes
import ./tallies { Tally }

pub type Percent = Int where 0 <= it <= 100

// About what even a short journey costs, in pages read.
const typical_pages_read = 40

// Sends each journey's trips along its shortest route. Some of them may be left in the `Counts`,
// which have to be saved along with the pool.
pub fn sample(edit pages: Pool, journeys: [Journey]) -> (Tally, Counts) {
  // If reading the whole map fails, as it does at a damaged page, the sample can't go on.
  claim if succeeds { Atlas.read never failed }

  // Reading the whole map only pays if the searches would read more than that.
  var tally = Tally {}, done = 0, pages_read = journeys.size * typical_pages_read
  while done < journeys.size and pages_read < pages.header.page_count {
    pages_read += sample_one(edit pages, edit tally, journeys[done])
    done += 1
  }

  if done == journeys.size { return (tally, Counts {}) }

  counts.of_journeys(edit pages, journeys[done..], tally)
}

// Returns about how many pages it searched.
fn sample_one(edit pages: Pool, edit tally: Tally, journey: Journey) -> Size {
  route = routes.shortest(edit pages, journey.from, journey.to) else {
    tally.add_without_route(journey.trips)

    // A search that finds no route doesn't say how much it read, which is anything from one page to
    // all of them. Guessing half means that at most two are made before the whole map is read.
    return pages.header.page_count / 2
  }

  add_trips(edit pages, route, journey.trips)
  tally.add_route(route.stops, journey.trips)
  route.pages_read
}

fn add_trips(edit pages: Pool, route: Route, trips: u32) {
  for at in 1..route.stops.size {
    (from, to) = (route.stops[at - 1], route.stops[at])
    edit roads = network.edit_junction(edit pages, from.page, from.id).roads
    edit road = roads.first_where(each => each.to == to.id) else panic("a route takes stored roads")
    road.trips = road.trips.checked_add(trips) else fail Refusal.too_many_trips(from.id, to.id)
  }
}

// Scales every count down, rounding toward 0, so that newer samples outweigh older ones.
pub fn forget(edit pages: Pool, keep: Percent) {
  var traveled = List<PageNumber>()
  pages.each_page((number, content) => {
    if content is :junctions(list) and list.any(each => each.roads.any(road => road.trips > 0)) {
      traveled.push(number)
    }
  })

  for number in traveled {
    for edit junction in pages.edit_junctions(number) {
      for edit road in junction.roads { road.trips = u32(Int(road.trips) * keep / 100) }
    }
  }
}
