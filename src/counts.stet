// Routes many journeys at once on all cores, and adds their trips to the pages as those are saved.
import cores
import ./atlas { Atlas }
import ./dijkstra
import ./format
import ./junctions { Junction, JunctionId, PageNumber, Road, Stop }
import ./landmarks { Finder, Landmarks }
import ./layout
import ./listings { Journey }
import ./network { Refusal }
import ./page_images
import ./pool { Pool, Rewrite }
import ./real_routes
import ./routes { Tangled }
import ./tallies { Tally }

pub data Addition { from: JunctionId, to: JunctionId, trips: Int }

// The trips to add to the roads, by the number of the page that they start on.
pub data Counts { by_page: List<List<Addition>> = [] }

// A journey, and the numbers of its ends in the atlas.
data Task { journey: Journey, start: u32, end: u32 }

type Finding = route(List<Stop>) | no_route | tangled

// The cores take the tasks in turn. Journeys that are tangled are left for the plain search.
locked port Desk = Agenda { next, finish, take_tangled, close }

type Agenda { tasks: List<Task>, tally: Tally, counts: Counts, tangled: List<Journey> = [] }

fn Agenda.next(edit self) -> Task? { @tasks.pop() }

fn Agenda.finish(edit self, journey: Journey, finding: Finding) {
  match finding {
    :route(stops) => {
      @tally.add_route(stops, journey.trips)
      @counts.add(stops, journey.trips)
    }
    :no_route => @tally.add_without_route(journey.trips)
    :tangled => @tangled.push(journey)
  }
}

fn Agenda.take_tangled(edit self) -> List<Journey> { @tangled.take() }

fn Agenda.close(edit self) -> (Tally, Counts) { (@tally, replace(edit @counts, Counts {})) }

// The tally goes on from `so_far`. Any damaged page stops it. A refusal is that of the first
// journey that can't be counted.
pub fn of_journeys(edit pages: Pool, journeys: [Journey], so_far: Tally) -> (Tally, Counts) {
  map = Atlas.read(pages, :length)
  (tasks, unknown) = tasks_for(map, journeys)
  least_room = Int(u32.max_value() - map.most_trips)
  may_overflow = tasks.sum(task => Int(task.journey.trips)) > least_room
  if unknown is some(id) and not may_overflow { fail Refusal.no_junction(id) }

  landmarks = Landmarks.survey(map)
  (tally, counts) = count_all(edit pages, map, landmarks, tasks, so_far)
  rooms = counts.overfull_roads(pages, least_room)
  if not rooms.is_empty() {
    fail first_overflow(edit pages, map, landmarks, tasks, rooms)
  }

  if unknown is some(id) { fail Refusal.no_junction(id) }

  (tally, counts)
}

// Stops at the first junction that isn't on the map, and returns that too.
fn tasks_for(map: Atlas, journeys: [Journey]) -> (List<Task>, JunctionId?) {
  numbers = map.numbers_of(journeys.flat_map(journey => [journey.from, journey.to].list()))
  var tasks = List<Task>()
  for journey in journeys {
    start = numbers.get(journey.from) else return (tasks, journey.from)
    end = numbers.get(journey.to) else return (tasks, journey.to)
    tasks.push(Task { journey, start, end })
  }

  (tasks, none)
}

fn count_all(
  edit pages: Pool,
  map: Atlas,
  landmarks: Landmarks,
  tasks: [Task],
  so_far: Tally,
) -> (Tally, Counts) {
  proved require landmarks.suit(map)

  core_count = min(cores.count(), tasks.size)
  with Desk = Agenda {
    tasks,
    tally: so_far,
    counts: Counts { by_page: List.filled(map.page_count(), []) },
  } {
    cores.each(core_count, _ => {
      var finder = Finder(map)
      while Desk.next() is some(task) {
        Desk.finish(task.journey, find(edit finder, map, landmarks, task))
      }
    })

    for journey in Desk.take_tangled() {
      Desk.finish(journey, :route(untangle(edit pages, journey)))
    }

    Desk.close()
  }
}

fn untangle(edit pages: Pool, journey: Journey) -> List<Stop> {
  route = dijkstra.shortest(edit pages, journey.from, journey.to) else panic("there was a route")
  if not real_routes.check(pages, route, journey.from, journey.to) {
    panic("a route takes stored roads")
  }

  route.stops
}

fn find(edit finder: Finder, map: Atlas, landmarks: Landmarks, task: Task) -> Finding {
  proved require landmarks.suit(map)

  route = finder.route(map, landmarks, task.start, task.end) catch Tangled(_) { return :tangled }
  :route((route else return :no_route).map(junction => map.stop(junction)))
}

fn Counts.add(edit self, stops: [Stop], trips: u32) {
  for at in 1..stops.size {
    (from, to) = (stops[at - 1].id, stops[at].id)
    edit additions = @by_page[stops[at - 1].page]
    if edit additions.first_where(each => each.from == from and each.to == to) is some(addition) {
      addition.trips += trips
    } else {
      additions.push(Addition { from, to, trips })
    }
  }
}

// How many more trips some roads can take, by their ends.
type Rooms = Map<(JunctionId, JunctionId), Int>

// The roads that have no room for their additions. Every road can take `least_room` trips.
fn Counts.overfull_roads(self, pages: Pool, least_room: Int) -> Rooms {
  var rooms = Rooms()
  for number, additions in @by_page {
    large = additions.filter(each => each.trips > least_room)
    if large.is_empty() { continue }

    :junctions(list) = pages.peek(u32(number)) else panic("a route takes stored roads")
    for Addition { from, to, trips } in large {
      road = list.first_where(each => each.id == from)?.roads.first_where(each => each.to == to)
        else panic("a route takes stored roads")
      room = Int(u32.max_value() - road.trips)
      if trips > room { rooms[(from, to)] = room }
    }
  }

  rooms
}

// The cores counted the journeys in no order, so this goes through them again.
fn first_overflow(
  edit pages: Pool,
  map: Atlas,
  landmarks: Landmarks,
  tasks: [Task],
  take rooms: Rooms,
) -> Refusal {
  proved require landmarks.suit(map)

  var finder = Finder(map)
  for task in tasks {
    stops = match take find(edit finder, map, landmarks, task) {
      :route(found) => found
      :no_route => continue
      :tangled => untangle(edit pages, task.journey)
    }

    for at in 1..stops.size {
      (from, to) = (stops[at - 1].id, stops[at].id)
      edit room = rooms.get((from, to)) else continue
      room -= task.journey.trips
      if room < 0 { return :too_many_trips(from, to) }
    }
  }

  panic("a road was overfull")
}

pub Counts is Rewrite {
  fn numbers(self) -> List<PageNumber> {
    var numbers = List<PageNumber>()
    for number, additions in @by_page {
      if not additions.is_empty() { numbers.push(u32(number)) }
    }

    numbers
  }

  fn payloads(self, pages: Pool, numbers: [PageNumber]) -> List<List<u8>> {
    var image = List.filled(pages.page_size(), u8(0))
    numbers.map(number => {
      pages.read_image(number, edit image)
      with_trips(page_images.payload_in(image), @by_page[number])
    })
  }
}

spec fn trips_for(additions: [Addition], from: JunctionId, to: JunctionId) -> Int {
  additions.sum(each => if each.from == from and each.to == to { Int(each.trips) } else { 0 })
}

// Each road has gained just its own additions, and nothing else has changed.
spec fn has_gained(before: Junction, after: Junction, additions: [Addition]) -> Bool {
  after.id == before.id
    and after.sources == before.sources
    and after.roads.size == before.roads.size
    and every k, road in before.roads {
      after.roads[k] == Road { ..road, trips: after.roads[k].trips }
        and after.roads[k].trips == road.trips + trips_for(additions, before.id, road.to)
    }
}

spec fn have_gained(before: [Junction], after: [Junction], additions: [Addition]) -> Bool {
  after.size == before.size
    and every i, junction in after { has_gained(before[i], junction, additions) }
}

fn with_trips(payload: [u8], additions: [Addition]) -> List<u8> {
  claim any after: List<Junction> {
    format.holds_junctions(result, after) and every before: List<Junction> {
      if format.holds_junctions(payload, before) { have_gained(before, after, additions) }
    }
  }

  records = layout.records(payload) else panic("a route takes stored roads")
  var writer = layout.Writer(records.size, payload.size), junction = Junction { id: 0 }, done = 0
  for at, record in records {
    invariant every before: List<Junction> {
      if format.holds_junctions(payload, before) {
        have_gained(before[..at], writer.junctions, additions)
      }
    }

    layout.read_junction(payload, record, edit junction)
    done += add_trips(edit junction, additions)
    writer.add(junction)
  }

  if done < additions.size { panic("a route takes stored roads") }
  writer.finish()
}

// Returns how many of the additions were for its roads.
inline fn add_trips(edit junction: Junction, additions: [Addition]) -> Int {
  claim has_gained(old junction, junction, additions)

  var done = 0
  for addition in additions {
    if addition.from != junction.id { continue }

    for edit road in junction.roads {
      if road.to == addition.to {
        road.trips = u32(road.trips + addition.trips)
        done += 1
      }
    }
  }

  done
}
