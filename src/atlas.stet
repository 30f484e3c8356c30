// A whole map in memory, for finding many routes at once.
//
// Its searches are steered by landmarks: if a landmark is 100 from a route's end and at most 30
// from any junction on some page, then that page is at least 70 from the end.
import cores
import ./junctions { PageNumber, Stop }
import ./layout
import ./page_file { damage }
import ./pool { Pool }
import ./routes
import ./searches { Search, unreached }
import ./sheets { Sheet, SheetReader }

const landmark_count = 8

pub data Ends { start: Stop, end: Stop }

// `farthest` has the distance to the farthest junction that it reaches on each page. `ends` has the
// distance to the end of each journey, or none if it doesn't reach the start, and so can't help.
data Landmark { farthest: List<Int>, ends: List<Int?> }

pub type Atlas {
  sheets: List<Frozen<Sheet>?>,
  pub readonly most_trips: u32,  // On any one road.
  landmarks: List<Landmark> = [],
}

pub fn Atlas.read(pages: Pool) -> Atlas {
  batches = cores.map(pages.batches(), batch => {
    var reader = SheetReader.new(pages.page_size()), sheets = List<Frozen<Sheet>?>()
    pages.each_payload(batch, (number, payload) => {
      is_sheet = layout.junction_count(payload) is not none
      sheets.push(if is_sheet { Frozen.of(reader.decode(number, payload)) } else { none })
    })

    (sheets, reader.most_trips)
  })

  var atlas = Atlas { sheets: [], most_trips: 0 }
  for (sheets, most_trips) in take batches {
    atlas.sheets.append(sheets)
    atlas.most_trips = max(atlas.most_trips, most_trips)
  }

  atlas
}

fn Atlas.sheet(self, page: PageNumber) -> Frozen<Sheet> {
  @sheets[page] else fail damage(page, "should hold junctions")
}

// Sets up landmarks for these journeys, which `route` then knows by their positions.
pub fn Atlas.prepare(edit self, journeys: [Ends]) {
  @landmarks = cores.map(@outlying_stops(journeys), stop => @survey(stop, journeys))
}

// Junctions that are as many pages as can be from each other, and so around the map's edge.
fn Atlas.outlying_stops(self, journeys: [Ends]) -> List<Stop> {
  first = journeys.first() else return []
  var neighbors = List<PageNumber>(), starts: List<Int> = [0]
  for maybe in @sheets {
    if maybe is some(sheet) {
      for exit in sheet.exits {
        if exit.page < @sheets.size and not neighbors[starts[starts.size - 1]..].has(exit.page) {
          neighbors.push(exit.page)
        }
      }
    }

    starts.push(neighbors.size)
  }

  var stops = List<Stop>()
  var hops = List.filled(@sheets.size, u32.max_value())
  var page = first.start.page
  for round in 0..landmark_count {
    var queue: List<PageNumber> = [page], at = 0
    if round == 1 { hops.fill(u32.max_value()) }  // The journey's start isn't a landmark.
    hops[page] = 0
    while at < queue.size {
      from = queue[at]
      at += 1
      for next in neighbors[starts[from]..starts[from + 1]] {
        if hops[next] > hops[from] + 1 {
          hops[next] = hops[from] + 1
          queue.push(next)
        }
      }
    }

    // A junction with a road off its page isn't likely to be on an island.
    page = u32(hops.find_max_by(count => count +% 1) else panic("a store has pages"))
    if @sheets[page] is some(sheet) and sheet.exits.first() is some(exit) {
      stops.push_unique(Stop { id: exit.to, page: exit.page })
    }
  }

  stops
}

fn Atlas.survey(self, from: Stop, journeys: [Ends]) -> Landmark {
  var search = Search.new(u32(@sheets.size)), farthest = List.filled(@sheets.size, 0)
  nowhere = Stop { id: 0, page: 0 }
  _ = search.run(from, nowhere, @sheets.size + 1, page => @sheet(page), _ => 0)
  for patch in search.patches { farthest[patch.page] = patch.farthest }
  ends = journeys.map(journey => {
    if search.distance_to(journey.start, page => @sheet(page)) == unreached { return none }
    some(search.distance_to(journey.end, page => @sheet(page)))
  })

  Landmark { farthest, ends }
}

pub fn Atlas.new_search(self) -> Search { Search.new(u32(@sheets.size)) }

// The stops of the route for the journey at `index`, or none if there's no route.
pub fn Atlas.route(self, edit search: Search, index: Size, journey: Ends) -> List<Stop>? {
  if @landmarks.any(landmark => landmark.ends[index] == unreached) { return none }

  ends = @landmarks.map(landmark => landmark.ends[index] else 0)
  search.clear()
  length = search.run(
    journey.start,
    journey.end,
    @sheets.size + 1,
    page => @sheet(page),
    page => {
      var bound = 0
      for at, landmark in @landmarks { bound = max(bound, ends[at] - landmark.farthest[page]) }
      bound
    },
  )

  if length == unreached { return none }
  routes.stops_between(
    journey.start,
    journey.end,
    stop => search.ways_into(stop, page => @sheet(page)),
  )
}
