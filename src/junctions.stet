// Junctions, their roads, and the pages that hold them: how much room they take, and what their
// page crossings cost.

pub type JunctionId = u64
pub type PageNumber = u32

// A one-way road. `page` is where the junction `to` is stored, so that a search can follow the road
// without asking the directory. `trips` counts the sample routes that took it.
pub data Road { to: JunctionId, page: PageNumber, length: u32, trips: u32 = 0 }

// `sources` are the junctions with a road to this one. Those roads need mending when it moves.
pub data Junction { id: JunctionId, roads: List<Road> = [], sources: List<JunctionId> = [] }

pub data Page { number: PageNumber, junctions: List<Junction> = [] }

// A junction, and the page that it's on.
pub data Stop { id: JunctionId, page: PageNumber }

// Every field has a fixed width, so counting a trip or mending a road never overfills a page.
pub const bare_junction_bytes = 12
pub const road_bytes = 20
pub const source_bytes = 8

// The room that a junction takes on its page.
pub inline fn junction_size(road_count: Size, source_count: Size) -> Int {
  bare_junction_bytes + road_bytes * road_count + source_bytes * source_count
}

pub fn Junction.bytes(self) -> Size { junction_size(@roads.size, @sources.size) }

pub fn Page.bytes(self) -> Int { @junctions.sum(junction => junction.bytes()) }

// What the road costs if it crosses from one page to another.
pub fn Road.weight(self) -> Int { 1 + Int(@trips) }

// The weighted count of the crossings that start on a page.
pub spec fn crossings_of(page: Page) -> Int {
  page.junctions.sum(junction => crossings_from(junction, page.number))
}

pub spec fn crossings_from(junction: Junction, home: PageNumber) -> Int {
  junction.roads.sum(road => if road.page == home { 0 } else { 1 + road.trips })
}

pub fn Page.crossings(self) -> Int {
  claim result == crossings_of(self)

  var total = 0
  for junction in @junctions {
    for road in junction.roads {
      if road.page != @number { total += road.weight() }
    }
  }

  total
}

test "a crossing weighs one more than its trips, and a road within the page is free" {
  roads: List<Road> = [
    Road { to: 2, page: 7, length: 10, trips: 50 },
    Road { to: 3, page: 8, length: 10, trips: 4 },
    Road { to: 4, page: 9, length: 10 },
  ]
  page = Page {
    number: 7,
    junctions: [Junction { id: 1, roads }, Junction { id: 2, sources: [1] }],
  }

  expect page.crossings() == 6
  expect page.bytes() == 92
}
