// The totals that a sample reports, whichever way its journeys are routed.
import ./dijkstra
import ./junctions { Stop }

pub data Tally { trips: Int = 0, crossings: Int = 0, trips_without_route: Int = 0 }

pub fn Tally.add_route(edit self, stops: [Stop], trips: u32) {
  @trips += trips
  @crossings += dijkstra.crossings_along(stops) * trips
}

pub fn Tally.add_without_route(edit self, trips: u32) { @trips_without_route += trips }
