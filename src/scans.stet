// Reads a page of junctions in place, and finds which of its roads stay on it.
import ./junctions { JunctionId, PageNumber, Road, bare_junction_bytes, road_bytes }
import ./layout { Record }
import ./page_images { damage }

// Where a road is in a page's bytes, and the position of the junction that it starts from.
data RoadPlace { offset: u16, from: u16 }

// Scratch space for reading one page after another.
pub type Scanner {
  slots: List<u16>,  // A hash table of positions, each plus 1. A page fills a third of it at most.
  ids: List<JunctionId>,  // By position plus 1.
  roads: List<RoadPlace>,
}

pub fn Scanner.new(page_size: Size) -> Scanner {
  Scanner {
    slots: List.filled(page_size / 4, 0),
    ids: List.filled(page_size / bare_junction_bytes + 1, 0),
    roads: List.filled(page_size / road_bytes + 4, RoadPlace { offset: 0, from: 0 }),
  }
}

// The slot that has this id, or else the empty one where it would go.
inline fn slot_of(id: JunctionId, slots: [u16], ids: [JunctionId]) -> Int {
  var slot = Int((id *% 0x9e37_79b9_7f4a_7c15).mul_high(u64(slots.size)))
  while (slots[slot] != 0) & (ids[slots[slot]] != id) { slot = (slot + 1) & (slots.size - 1) }
  slot
}

// Visits each junction, and then each road. A road comes with the positions of its two ends, and
// the second is -1 if it leaves the page.
pub inline fn Scanner.scan(
  edit self,
  number: PageNumber,
  payload: [u8],
  visit_junction: fn(Record),
  visit_road: fn(Road, u16, Int),
) {
  if layout.junction_count(payload) is none { fail damage(number, "should hold junctions") }

  var at: u16 = 0, road_count = 0
  edit slots = @slots[..]
  edit ids = @ids[..]
  slots.fill(0)
  is_whole = layout.each_record(payload, record => {
    visit_junction(record)
    ids[at + 1] = record.id
    slot = slot_of(record.id, slots, ids)
    if slots[slot] == 0 { slots[slot] = at + 1 }

    // Most junctions have up to four roads, and always writing that many saves a hard branch.
    first = record.at + bare_junction_bytes
    edit places = @roads[road_count..]
    for k in 0..4 {
      places[k] = RoadPlace { offset: u16.wrap(first + k * road_bytes), from: at }
    }

    for k in 4..record.road_count {
      places[k] = RoadPlace { offset: u16(first + k * road_bytes), from: at }
    }

    road_count += record.road_count
    at += 1
  })

  if not is_whole { fail damage(number, "can't be decoded") }

  for RoadPlace { offset, from } in @roads[..road_count] {
    road = layout.road_at(payload, offset)
    found = Int(slots[slot_of(road.to, slots, ids)])
    visit_road(road, from, found * Int(road.page == number) - 1)
  }
}
