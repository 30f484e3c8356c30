// A page of junctions in the form that a search reads: a few flat lists, in which a junction is
// known by its position.
import ./junctions { JunctionId, PageNumber, junction_bytes, road_bytes }
import ./layout
import ./page_file { damage }
import ./pool { Pool }

// A road that stays on the page, and one that leaves it.
pub data Link { from: u16, to: u16, length: u32 }
pub data Exit { from: u16, to: JunctionId, page: PageNumber, length: u32 }

// Junction i has the links from starts[i] up to starts[i + 1].
pub data Sheet { ids: List<JunctionId>, starts: List<u16>, links: List<Link>, exits: List<Exit> }

// Where a road is in a page's bytes, and the position of the junction that it starts from.
data RoadPlace { offset: u16, from: u16 }

// Scratch space for reading one sheet after another.
pub type SheetReader {
  image: List<u8>,
  slots: List<u16>,  // A hash table of positions, each plus 1. A page fills a third of it at most.
  roads: List<RoadPlace>,
  links: List<Link>,
  exits: List<Exit>,
  pub readonly most_trips: u32 = 0,  // On any road so far.
}

pub fn SheetReader.new(page_size: Size) -> SheetReader {
  most_roads = page_size / road_bytes
  SheetReader {
    image: List.filled(page_size, 0),
    slots: List.filled(page_size / 4, 0),
    roads: List.filled(most_roads + 4, RoadPlace { offset: 0, from: 0 }),
    links: List.filled(most_roads, Link { from: 0, to: 0, length: 0 }),
    exits: List.filled(most_roads, Exit { from: 0, to: 0, page: 0, length: 0 }),
  }
}

// The slot that has this id, or else the empty one where it would go.
inline fn slot_of(id: JunctionId, slots: [u16], ids: [JunctionId]) -> Int {
  var slot = Int((id *% 0x9e37_79b9_7f4a_7c15).mul_high(u64(slots.size)))
  while slots[slot] != 0 and ids[slots[slot] - 1] != id { slot = (slot + 1) & (slots.size - 1) }
  slot
}

pub fn SheetReader.read(edit self, pages: Pool, number: PageNumber) -> Frozen<Sheet> {
  pages.read_image(number, edit @image)
  image = @image.take()
  sheet = @decode(number, page_file.payload_in(image))
  @image = image
  Frozen.of(sheet)
}

pub fn SheetReader.decode(edit self, number: PageNumber, payload: [u8]) -> Sheet {
  count = layout.junction_count(payload) else fail damage(number, "should hold junctions")
  var ids = List.filled(count, u64(0)), at: u16 = 0, road_count = 0
  edit slots = @slots[..]
  slots.fill(0)
  is_whole = layout.each_record(payload, record => {
    ids[at] = record.id
    slot = slot_of(record.id, slots, ids)
    if slots[slot] == 0 { slots[slot] = at + 1 }

    // Most junctions have up to four roads, and always writing that many saves a hard branch.
    first = record.at + junction_bytes
    edit places = @roads[road_count..]
    for k in 0..4 {
      places[k] = RoadPlace { offset: u16.wrap(first + k * road_bytes), from: at }
    }

    for k in 4..record.road_count {
      places[k] = RoadPlace { offset: u16(first + k * road_bytes), from: at }
    }

    road_count += record.road_count
    at += 1
  })

  if not is_whole { fail damage(number, "can't be decoded") }

  // Each road is written to both lists, and counted in the one where it belongs.
  var starts = List.filled(count + 1, u16(0))
  var link_count = 0
  var exit_count = 0
  var most_trips = @most_trips
  edit links = @links[..]
  edit exits = @exits[..]
  for RoadPlace { offset, from } in @roads[..road_count] {
    road = layout.road_at(payload, offset)
    found = slots[slot_of(road.to, slots, ids)]
    stays = (found != 0) & (road.page == number)
    links[link_count] = Link { from, to: found -% 1, length: road.length }
    exits[exit_count] = Exit { from, to: road.to, page: road.page, length: road.length }
    most_trips = max(most_trips, road.trips)
    link_count += Int(stays)
    exit_count += Int(not stays)
    starts[Int(from) + 1] = u16(link_count)
  }

  @most_trips = most_trips
  for next in 1..starts.size { starts[next] = max(starts[next], starts[next - 1]) }
  Sheet { ids, starts, links: copy links[..link_count], exits: copy exits[..exit_count] }
}
