// Finds shortest routes.
//
// The module dijkstra defines which route is chosen, and which pages count as searched. This one
// gets the same answers from a faster search, and asks that one only when it can't tell.
import cores
import ./crews
import ./dijkstra { Route }
import ./junctions { JunctionId, PageNumber, Stop }
import ./network
import ./page_images { Damage }
import ./pool { Pool }
import ./real_routes { Store, is_real }
import ./searches { Search, Way, share_of, unreached }
import ./sheets { Sheet, SheetReader }

// A search that comes to more pages than this is worth starting other cores for.
const pages_for_one_core = 800

// The edge of a search has too few pages to keep more than this busy.
const most_cores = 8

// The most junctions to go back through from the end of a long search.
const most_cut_off = 500

// The most junctions at one distance whose order is worked out here.
const most_peers = 64

// Roads of length 0 have left it open in which order some junctions at the same distance come.
pub data Tangled {}

// Returns none if no roads lead from one to the other.
pub fn shortest(edit pages: Pool, from: JunctionId, to: JunctionId) -> Route? {
  // It takes stored roads from one to the other, and its length is theirs.
  claim every store: Store {
    if succeeds and result is some(route) and real_routes.was_read_from(store) {
      is_real(store, route, from, to)
    }
  }

  found = try by_either_search(edit pages, from, to)
  if not real_routes.check(pages, found, from, to) { panic("a route takes stored roads") }

  found
}

fn by_either_search(edit pages: Pool, from: JunctionId, to: JunctionId) -> Route? {
  start = Stop { id: from, page: network.locate(edit pages, from) }
  end = Stop { id: to, page: network.locate(edit pages, to) }
  by_pages(edit pages, start, end) catch e {
    match e {
      // A damaged page may be one that was read early, and that the route doesn't depend on.
      Tangled(_) | Damage(_) => dijkstra.shortest(edit pages, from, to)
      else => fail e
    }
  }
}

fn by_pages(
  edit pages: Pool,
  start: Stop,
  end: Stop,
  solo_pages: Size = pages_for_one_core,
  core_count: Int? = none,
) -> Route? {
  var search = Search.new(pages.header.page_count), reader = SheetReader.new(pages.page_size())
  best = search.run(start, end, solo_pages, page => reader.read(pages, page))
  var shares = List<Search>()
  if search.has_turn_within(best) {
    if is_cut_off(edit pages, start, end) { return none }
    shares = crews.finish(search, pages, end, best, core_count else min(cores.count(), most_cores))
  } else {
    shares.push(search)
  }

  length =
    shares[share_of(end.page, shares.size)].distance_to(end, page => reader.read(pages, page))
  if length == unreached { return none }

  stops = stops_between(start, end, stop => ways_into(edit shares, edit reader, pages, stop))
  end_is_prompt = is_prompt(end, start, stop => ways_into(edit shares, edit reader, pages, stop))
  others = shares.sum(share => other_pages_before(share, end, length, end_is_prompt))
  Route { length, stops, pages_read: 1 + others }
}

// Whether only a few junctions lead to the end, and the start isn't among them. A search from the
// start would have to read all that it can reach to find that out.
fn is_cut_off(edit pages: Pool, start: Stop, end: Stop) -> Bool {
  var found: List<Stop> = [end], ids = Set.of([end.id]), at = 0
  while found.get(at) is some(stop) {
    if stop.id == start.id or at == most_cut_off { return false }

    junction = network.read_junction(edit pages, stop.page, stop.id, each => copy each)
    for source in junction.sources {
      if not ids.add(source) { continue }

      // Most roads have a road back, which saves asking the directory.
      back = junction.roads.first_where(road => road.to == source)
      found.push(Stop {
        id: source,
        page: back?.page else network.locate_stored(edit pages, source),
      })
    }

    at += 1
  }

  true
}

fn ways_into(
  edit shares: [Search],
  edit reader: SheetReader,
  pages: Pool,
  stop: Stop,
) -> List<Way<Stop>> {
  shares[share_of(stop.page, shares.size)].ways_into(stop, page => reader.read(pages, page))
}

// Dijkstra's algorithm keeps the first road that gives a junction its final distance. That's the
// longest such road, or of several, the one whose start is taken first.
pub fn stops_between<Place: Plain + Equal, E>(
  start: Place,
  end: Place,
  ways_to: fn(Place) -> List<Way<Place>> fails E,
) -> List<Place> {
  var stops: List<Place> = [end], stop = end
  while stop != start {
    var ways = ways_to(stop)
    longest = ways.max_by(way => way.length)?.length else panic("the stop was reached")
    ways.retain(way => way.length == longest)
    stop = if ways.size == 1 { ways[0].from } else { first_taken(ways, start, ways_to) }
    stops.push(stop)
  }

  stops.reverse()
  stops
}

// A junction among some at one distance. `feeders` are those with a road of length 0 to it.
data Peer<Place> {
  place: Place,
  id: JunctionId,
  feeders: List<Place> = [],
  is_waiting: Bool = false,
}

// The ways start at junctions that are at one distance. Those are taken in order of id, but one
// that's only reached by roads of length 0 has to wait for the start of such a road.
fn first_taken<Place: Plain + Equal, E>(
  ways: [Way<Place>],
  start: Place,
  ways_to: fn(Place) -> List<Way<Place>> fails E,
) -> Place {
  lowest = ways.min_by(way => way.from_id) else panic("there are several ways")
  if is_prompt(lowest.from, start, ways_to) { return lowest.from }

  var peers = ways.map(way => Peer { place: way.from, id: way.from_id }), at = 0
  while at < peers.size {
    if peers.size > most_peers { fail Tangled {} }

    place = copy peers[at].place
    peers[at].is_waiting = is_prompt(place, start, ways_to)
    for way in if peers[at].is_waiting { [] } else { ways_to(place) } {
      peers[at].feeders.push(way.from)
      if not peers.any(peer => peer.place == way.from) {
        peers.push(Peer { place: way.from, id: way.from_id })
      }
    }

    at += 1
  }

  loop {
    next = peers.find_min_by(peer => (not peer.is_waiting, peer.id)) else panic("one is taken")
    taken = peers.swap_remove(next).place
    if ways.any(way => way.from == taken) { return taken }
    for edit peer in peers { peer.is_waiting |= peer.feeders.has(taken) }
  }
}

// Whether a junction is waiting by the time that any at its distance is taken, and so comes before
// all those with higher ids. One that's only reached by roads of length 0 isn't.
fn is_prompt<Place: Plain + Equal, E>(
  stop: Place,
  start: Place,
  ways_to: fn(Place) -> List<Way<Place>> fails E,
) -> Bool {
  stop == start or ways_to(stop).any(way => way.length > 0)
}

// Counts the pages, apart from the end's own, with a junction that's taken before the end.
fn other_pages_before(search: Search, end: Stop, length: Int, end_is_prompt: Bool) -> Size {
  search.patches.count(patch => {
    if patch.page == end.page or patch.nearest > length { return false }
    if patch.nearest < length { return true }

    ties = patch.arrivals.filter(arrival => arrival.distance == length)
    if not end_is_prompt or ties.any(arrival => arrival.length == 0) { fail Tangled {} }
    ties.any(arrival => arrival.id < end.id)
  })
}
