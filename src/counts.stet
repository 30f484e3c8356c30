// Routes many journeys at once on all cores, and adds their trips to the pages as those are saved.
import cores
import ./atlas { Atlas }
import ./dijkstra
import ./format
import ./junctions { Junction, JunctionId, PageNumber, Road, Stop }
import ./landmarks { Finder, Landmarks }
import ./layout
import ./listings { Journey }
import ./network { Refusal }
import ./page_file { Damage }
import ./pool { Pool, Rewrite }
import ./real_routes
import ./routes { Tangled }

pub data Tally { trips: Int = 0, crossings: Int = 0, trips_without_route: Int = 0 }

pub data Addition { from: JunctionId, to: JunctionId, trips: u32 }

// The trips to add to the roads, by the number of the page that they start on.
pub data Counts { tally: Tally = Tally {}, by_page: List<List<Addition>> = [] }

// A journey, and the numbers of its ends in the atlas.
data Task { journey: Journey, start: u32, end: u32 }

type Finding = route(List<Stop>) | no_route | tangled

// The cores take the tasks in turn. Journeys that are tangled are left for the plain search.
locked port Desk = Agenda { next, finish, close }

type Agenda { tasks: List<Task>, counts: Counts, tangled: List<Journey> = [] }

fn Agenda.next(edit self) -> Task? { @tasks.pop() }

fn Agenda.finish(edit self, journey: Journey, finding: Finding) {
  match finding {
    :route(stops) => @counts.add(stops, journey.trips)
    :no_route => @counts.tally.trips_without_route += journey.trips
    :tangled => @tangled.push(journey)
  }
}

fn Agenda.close(edit self) -> (Counts, List<Journey>) {
  (replace(edit @counts, Counts {}), @tangled.take())
}

// Returns none if a count might overflow or a page is damaged. Which journey that stops, if any, is
// found by taking them one at a time.
pub fn of_journeys(edit pages: Pool, journeys: [Journey]) -> Counts? {
  try_to_count(edit pages, journeys) catch Damage(_) { none }
}

fn try_to_count(edit pages: Pool, journeys: [Journey]) -> Counts? {
  map = Atlas.read(pages, :length)
  if journeys.sum(journey => Int(journey.trips)) > u32.max_value() - map.most_trips { return none }

  numbers = map.numbers_of(journeys.flat_map(journey => [journey.from, journey.to].list()))
  tasks = journeys.map(journey => Task {
    journey,
    start: numbers.get(journey.from) else fail Refusal.no_junction(journey.from),
    end: numbers.get(journey.to) else fail Refusal.no_junction(journey.to),
  })

  landmarks = Landmarks.survey(map, map.stop((try tasks.first()).start).page)
  core_count = min(cores.count(), tasks.size)
  var (counts, tangled) = with Desk = Agenda {
    tasks,
    counts: Counts { by_page: List.filled(map.page_count(), []) },
  } {
    cores.each(core_count, _ => {
      var finder = Finder(map)
      while Desk.next() is some(task) {
        Desk.finish(task.journey, find(edit finder, map, landmarks, task))
      }
    })

    Desk.close()
  }

  for journey in tangled {
    route = dijkstra.shortest(edit pages, journey.from, journey.to) else panic("there was a route")
    if not real_routes.check(pages, route, journey.from, journey.to) {
      panic("a route takes stored roads")
    }

    counts.add(route.stops, journey.trips)
  }

  counts
}

fn find(edit finder: Finder, map: Atlas, landmarks: Landmarks, task: Task) -> Finding {
  proved require landmarks.suit(map)

  route = finder.route(map, landmarks, task.start, task.end) catch Tangled(_) { return :tangled }
  :route((route else return :no_route).map(junction => map.stop(junction)))
}

fn Counts.add(edit self, stops: [Stop], trips: u32) {
  @tally.trips += trips
  @tally.crossings += dijkstra.crossings_along(stops) * trips
  for at in 1..stops.size {
    (from, to) = (stops[at - 1].id, stops[at].id)
    edit additions = @by_page[stops[at - 1].page]
    if edit additions.first_where(each => each.from == from and each.to == to) is some(addition) {
      addition.trips += trips
    } else {
      additions.push(Addition { from, to, trips })
    }
  }
}

pub Counts is Rewrite {
  fn numbers(self) -> List<PageNumber> {
    var numbers = List<PageNumber>()
    for number, additions in @by_page {
      if not additions.is_empty() { numbers.push(u32(number)) }
    }

    numbers
  }

  fn payloads(self, pages: Pool, numbers: [PageNumber]) -> List<List<u8>> {
    var image = List.filled(pages.page_size(), u8(0))
    numbers.map(number => {
      pages.read_image(number, edit image)
      with_trips(page_file.payload_in(image), @by_page[number])
    })
  }
}

spec fn trips_for(additions: [Addition], from: JunctionId, to: JunctionId) -> Int {
  additions.sum(each => if each.from == from and each.to == to { Int(each.trips) } else { 0 })
}

// Each road has gained just its own additions, and nothing else has changed.
spec fn has_gained(before: Junction, after: Junction, additions: [Addition]) -> Bool {
  after.id == before.id
    and after.sources == before.sources
    and after.roads.size == before.roads.size
    and every k, road in before.roads {
      after.roads[k] == Road { ..road, trips: after.roads[k].trips }
        and after.roads[k].trips == road.trips + trips_for(additions, before.id, road.to)
    }
}

spec fn have_gained(before: [Junction], after: [Junction], additions: [Addition]) -> Bool {
  after.size == before.size
    and every i, junction in after { has_gained(before[i], junction, additions) }
}

fn with_trips(payload: [u8], additions: [Addition]) -> List<u8> {
  claim any after: List<Junction> {
    format.holds_junctions(result, after) and every before: List<Junction> {
      if format.holds_junctions(payload, before) { have_gained(before, after, additions) }
    }
  }

  records = layout.records(payload) else panic("a route takes stored roads")
  var writer = layout.Writer(records.size, payload.size), junction = Junction { id: 0 }, done = 0
  for at, record in records {
    invariant every before: List<Junction> {
      if format.holds_junctions(payload, before) {
        have_gained(before[..at], writer.junctions, additions)
      }
    }

    layout.read_junction(payload, record, edit junction)
    done += add_trips(edit junction, additions)
    writer.add(junction)
  }

  if done < additions.size { panic("a route takes stored roads") }
  writer.finish()
}

// Returns how many of the additions were for its roads.
inline fn add_trips(edit junction: Junction, additions: [Addition]) -> Int {
  claim has_gained(old junction, junction, additions)

  var done = 0
  for addition in additions {
    if addition.from != junction.id { continue }

    for edit road in junction.roads {
      if road.to == addition.to {
        road.trips += addition.trips
        done += 1
      }
    }
  }

  done
}
