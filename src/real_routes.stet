// Follows a route along the stored roads before it's used, so no search is trusted to give a real
// one.
import ./dijkstra { Route }
import ./format
import ./junctions { Junction, JunctionId, PageNumber, Road, Stop }
import ./layout { Record }
import ./page_images { damage }
import ./pool { Pool }

// The junctions on each page.
pub type Store = Map<PageNumber, List<Junction>>

// Each page that has been read held the junctions that this store gives it.
pub spec fn was_read_from(store: Store) -> Bool {
  every Pool.read_payload(_, number) returned payload {
    store.get(number) is some(list) and format.holds_junctions(payload, list)
  }
}

spec fn has_road(list: [Junction], from: JunctionId, road: Road) -> Bool {
  any junction in list { junction.id == from and junction.roads.has(road) }
}

// Each stop's page has a road from it to the next stop, which names that one's page.
spec fn are_joined(store: Store, stops: [Stop], roads: [Road]) -> Bool {
  stops.size == roads.size + 1 and every at, road in roads {
    stops[at + 1] == Stop { id: road.to, page: road.page }
      and store.get(stops[at].page) is some(list)
      and has_road(list, stops[at].id, road)
  }
}

pub spec fn is_real(store: Store, route: Route, from: JunctionId, to: JunctionId) -> Bool {
  route.stops.first()?.id == from and route.stops.last()?.id == to and any roads: List<Road> {
    are_joined(store, route.stops, roads) and route.length == dijkstra.length_of(roads)
  }
}

// It only reads pages that the route starts a road on, which any search has had to read too.
pub fn check(pages: Pool, route: Route, from: JunctionId, to: JunctionId) -> Bool {
  claim every store: Store {
    if succeeds and result and was_read_from(store) { is_real(store, route, from, to) }
  }

  stops = route.stops
  if stops.first()?.id != from or stops.last()?.id != to { return false }

  var roads = List<Road>()
  while roads.size + 1 < stops.size {
    invariant every store: Store {
      if was_read_from(store) { are_joined(store, stops[..roads.size + 1], roads) }
    }

    page = stops[roads.size].page
    payload = pages.read_payload(page)
    records = layout.records(payload) else fail damage(page, "should hold junctions")
    while roads.size + 1 < stops.size and stops[roads.size].page == page {
      invariant every store: Store {
        if was_read_from(store) { are_joined(store, stops[..roads.size + 1], roads) }
      }

      roads.push(
        road_between(payload, records, stops[roads.size].id, stops[roads.size + 1])
          else return false
      )
    }
  }

  roads.sum(road => Int(road.length)) == route.length
}

fn road_between(payload: [u8], records: [Record], from: JunctionId, to: Stop) -> Road? {
  claim if result is some(road) {
    road.to == to.id and road.page == to.page and every list: List<Junction> {
      if layout.are_records_of(records, payload, list) { has_road(list, from, road) }
    }
  }

  junction = layout.junction_at(payload, try records.first_where(record => record.id == from))
  junction.roads.first_where(road => road.to == to.id and road.page == to.page)
}
