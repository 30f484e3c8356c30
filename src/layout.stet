// What each kind of page holds, and how that is written as bytes. Numbers are little-endian.
import cursor { Cursor }
import ./junctions {
  Junction, JunctionId, PageNumber, Road, junction_bytes, road_bytes, source_bytes,
}

// Free pages form a list, which ends with 0.
pub data Header { page_count: PageNumber, first_free: PageNumber }

// A node of the directory. At level 0, an entry gives the page of the junction `id`. Above that, it
// gives the node for the ids from `id` up.
pub data Node { level: u8, entries: List<Entry> = [] }
pub data Entry { id: JunctionId, page: PageNumber }

pub type Content =
  | header(Header)
  | junctions(List<Junction>)
  | directory(Node)
  | free(next: PageNumber)

// A page's kind, a node's level, and a count of the junctions or entries.
pub const prefix_bytes = 4
pub const entry_bytes = 12

const header_kind = 1
const junctions_kind = 2
const directory_kind = 3
const free_kind = 4

pub fn encode(content: Content) -> List<u8> {
  // The sizes that decide whether junctions fit on a page are the sizes that get written.
  claim if content is :junctions(list) {
    result.size == prefix_bytes + list.sum(junction => junction.bytes())
  }

  var out = List<u8>()
  match content {
    :header(header) => {
      put_prefix(edit out, header_kind)
      out.put_le32(header.page_count)
      out.put_le32(header.first_free)
    }
    :junctions(list) => {
      put_prefix(edit out, junctions_kind, count: list.size)
      for junction in list { put_junction(edit out, junction) }
    }
    :directory(node) => {
      put_prefix(edit out, directory_kind, node.level, node.entries.size)
      for entry in node.entries {
        out.put_le64(entry.id)
        out.put_le32(entry.page)
      }
    }
    :free(next) => {
      put_prefix(edit out, free_kind)
      out.put_le32(next)
    }
  }

  out
}

fn put_prefix(edit out: List<u8>, kind: u8, level: u8 = 0, count: Size = 0) {
  out.push(kind)
  out.push(level)
  out.put_le16(u16(count))
}

// The start of a page with this many junctions, whose records follow it.
pub fn junctions_prefix(count: Size) -> List<u8> {
  var out = List<u8>()
  put_prefix(edit out, junctions_kind, count: count)
  out
}

fn put_junction(edit out: List<u8>, junction: Junction) {
  claim out.size == old out.size + junction.bytes()

  out.put_le64(junction.id)
  out.put_le16(u16(junction.roads.size))
  out.put_le16(u16(junction.sources.size))
  for road in junction.roads {
    out.put_le64(road.to)
    out.put_le32(road.page)
    out.put_le32(road.length)
    out.put_le32(road.trips)
  }

  for source in junction.sources { out.put_le64(source) }
}

// Returns none if the bytes aren't a page. Padding after the content is ignored.
pub fn decode(bytes: [u8]) -> Content? {
  var input = cursor.new(bytes)
  read_content(edit input) catch cursor.Error(_) { none }
}

fn read_content(edit input: Cursor) -> Content? {
  kind = input.u8()
  level = input.u8()
  count = input.le16()
  match kind {
    layout.header_kind => :header(Header { page_count: input.le32(), first_free: input.le32() })
    layout.junctions_kind => :junctions(List.filled_by(count, _ => read_junction(edit input)))
    layout.directory_kind => {
      entries = List.filled_by(count, _ => Entry { id: input.le64(), page: input.le32() })
      :directory(Node { level, entries })
    }
    layout.free_kind => :free(input.le32())
    else => none
  }
}

fn read_junction(edit input: Cursor) -> Junction {
  id = input.le64()
  road_count = input.le16()
  source_count = input.le16()
  roads = List.filled_by(road_count, _ => Road {
    to: input.le64(),
    page: input.le32(),
    length: input.le32(),
    trips: input.le32(),
  })

  Junction { id, roads, sources: List.filled_by(source_count, _ => input.le64()) }
}

// A junction where it lies in a page's bytes, for code that reads many pages without decoding them.
pub data Record { id: JunctionId, at: Size, end: Size, road_count: u16 }

// Returns none for any other kind of page.
pub fn junction_count(payload: [u8]) -> u16? {
  if payload.get(0) == junctions_kind { payload.le16(2) } else { none }
}

// Visits the junctions on a page of junctions. Returns false if one of them is cut short.
pub inline fn each_record<E>(payload: [u8], visit: fn(Record) fails E) -> Bool {
  var at: Size = prefix_bytes
  for _ in 0..payload.load_le16(2) {
    head = payload.slice(at, at + junction_bytes) else return false
    road_count = head.load_le16(8)
    end = at
      + junction_bytes
      + road_bytes * Int(road_count)
      + source_bytes * Int(head.load_le16(10))
    if end > payload.size { return false }

    visit(Record { id: head.load_le64(0), at, end, road_count })
    at = end
  }

  true
}

// Where the parts of a road are, from its start.
pub const road_page_offset = 8
pub const road_trips_offset = 16

pub inline fn road_at(payload: [u8], at: Size) -> Road {
  bytes = payload[at..at + road_bytes]
  Road {
    to: bytes.load_le64(0),
    page: bytes.load_le32(road_page_offset),
    length: bytes.load_le32(12),
    trips: bytes.load_le32(road_trips_offset),
  }
}

pub inline fn store_head(edit payload: [u8], at: Size, id: JunctionId, roads: u16, sources: u16) {
  edit bytes = payload[at..at + junction_bytes]
  bytes.store_le64(0, id)
  bytes.store_le16(8, roads)
  bytes.store_le16(10, sources)
}

pub inline fn store_road(edit payload: [u8], at: Size, road: Road) {
  edit bytes = payload[at..at + road_bytes]
  bytes.store_le64(0, road.to)
  bytes.store_le32(road_page_offset, road.page)
  bytes.store_le32(12, road.length)
  bytes.store_le32(road_trips_offset, road.trips)
}
