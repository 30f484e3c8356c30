// Counts the trips of sample routes on each road, which is what makes some crossings cost more.
import ./dijkstra { Route }
import ./junctions { PageNumber }
import ./listings { Journey }
import ./network { Refusal }
import ./pool { Pool }
import ./routes

pub type Percent = Int where 0 <= it <= 100

pub data Tally { trips: Int = 0, crossings: Int = 0, trips_without_route: Int = 0 }

// Sends each journey's trips along its shortest route.
pub fn sample(edit pages: Pool, journeys: [Journey]) -> Tally {
  var tally = Tally {}
  for journey in journeys {
    if routes.shortest(edit pages, journey.from, journey.to) is some(route) {
      add_trips(edit pages, route, journey.trips)
      tally.trips += journey.trips
      tally.crossings += route.crossings() * journey.trips
    } else {
      tally.trips_without_route += journey.trips
    }
  }

  tally
}

fn add_trips(edit pages: Pool, route: Route, trips: u32) {
  for at in 1..route.stops.size {
    (from, to) = (route.stops[at - 1], route.stops[at])
    edit roads = network.edit_junction(edit pages, from.page, from.id).roads
    edit road = roads.first_where(each => each.to == to.id) else panic("a route takes stored roads")
    road.trips = road.trips.checked_add(trips) else fail Refusal.too_many_trips(from.id, to.id)
  }
}

// Scales every count down, rounding toward 0, so that newer samples outweigh older ones.
pub fn forget(edit pages: Pool, keep: Percent) {
  var traveled = List<PageNumber>()
  pages.each_page((number, content) => {
    if content is :junctions(list) and list.any(each => each.roads.any(road => road.trips > 0)) {
      traveled.push(number)
    }
  })

  for number in traveled {
    for edit junction in pages.edit_junctions(number) {
      for edit road in junction.roads { road.trips = u32(Int(road.trips) * keep / 100) }
    }
  }
}
