// What each kind of page holds, and how that is written as bytes. Numbers are little-endian.
import ./format
import ./junctions {
  Junction, JunctionId, PageNumber, Road, bare_junction_bytes, junction_size, road_bytes,
  source_bytes,
}

// Free pages form a list, which ends with 0.
pub data Header { page_count: PageNumber, first_free: PageNumber }

// A node of the directory. At level 0, an entry gives the page of the junction `id`. Above that, it
// gives the node for the ids from `id` up.
pub data Node { level: u8, entries: List<Entry> = [] }
pub data Entry { id: JunctionId, page: PageNumber }

pub type Content =
  | header(Header)
  | junctions(List<Junction>)
  | directory(Node)
  | free(next: PageNumber)

// A page's kind, a node's level, and a count of the junctions or entries.
pub const prefix_bytes = 4
pub const entry_bytes = 12

const header_kind = 1
const junctions_kind = 2
const directory_kind = 3
const free_kind = 4

pub fn encode(content: Content) -> List<u8> {
  claim format.holds(result, content)

  // The sizes that decide whether junctions fit on a page are the sizes that get written.
  claim if content is :junctions(list) {
    result.size == prefix_bytes + list.sum(junction => junction.bytes())
  }

  var out = List<u8>()
  match content {
    :header(header) => {
      put_prefix(edit out, header_kind)
      out.put_le32(header.page_count)
      out.put_le32(header.first_free)
    }
    :junctions(list) => {
      var writer = Writer(list.size)
      for at, junction in list {
        invariant writer.junctions == list[..at] and writer.count == list.size

        writer.add(junction)
      }

      return writer.finish()
    }
    :directory(node) => {
      put_prefix(edit out, directory_kind, node.level, node.entries.size)
      for at, entry in node.entries {
        invariant out.size == 4 + 12 * at and format.has_entries(out, node.entries[..at])

        out.put_le64(entry.id)
        out.put_le32(entry.page)
      }
    }
    :free(next) => {
      put_prefix(edit out, free_kind)
      out.put_le32(next)
    }
  }

  out
}

fn put_prefix(edit out: List<u8>, kind: u8, level: u8 = 0, count: Size = 0) {
  out.push(kind)
  out.push(level)
  out.put_le16(u16(count))
}

// Writes a page of `count` junctions one at a time, so that one scratch junction can serve for all.
pub type Writer {
  out: List<u8>,
  pub readonly count: Size,
  pub readonly junctions: ProofOnly<List<Junction>> = proof_only([]),
}
  claim format.has_prefix(@out, 2, @count) and format.has_junctions(@out, @junctions)
  claim @out.size == format.end_of(@junctions)

pub fn Writer.new(count: Size, reserved_bytes: Size = 0) -> Writer {
  claim result.count == count and result.junctions.size == 0

  var out = List<u8>()
  out.reserve_exact(reserved_bytes)
  put_prefix(edit out, junctions_kind, count: count)
  Writer { out, count }
}

pub inline fn Writer.add(edit self, junction: Junction) {
  claim @junctions == old @junctions + [junction] and @count == old @count

  put_junction(edit @out, junction)
  proof format.junction_is_added(old @out, @out, @junctions, junction)
  @junctions = proof_only(@junctions + [junction])
}

pub fn Writer.finish(take self) -> List<u8> {
  proved require @junctions.size == @count
  claim format.holds_junctions(result, @junctions) and result.size == format.end_of(@junctions)

  take @out
}

inline fn put_junction(edit out: List<u8>, junction: Junction) {
  claim out.size == old out.size + junction.bytes()
  claim out[..old out.size] == old out and format.has_junction(out, old out.size, junction)

  out.put_le64(junction.id)
  out.put_le16(u16(junction.roads.size))
  out.put_le16(u16(junction.sources.size))
  for road in junction.roads {
    out.put_le64(road.to)
    out.put_le32(road.page)
    out.put_le32(road.length)
    out.put_le32(road.trips)
  }

  for source in junction.sources { out.put_le64(source) }
}

// Returns none if the bytes aren't a page. Padding after the content is ignored.
pub fn decode(bytes: [u8]) -> Content? {
  claim every content: Content {
    if format.holds(bytes, content) { result == content }
  }

  count = try bytes.le16(2)
  match bytes[0] {
    layout.header_kind => {
      :header(Header { page_count: try bytes.le32(4), first_free: try bytes.le32(8) })
    }
    layout.junctions_kind => :junctions(try read_junctions(bytes))
    layout.directory_kind => {
      :directory(Node { level: bytes[1], entries: try read_entries(bytes, count) })
    }
    layout.free_kind => :free(try bytes.le32(4))
    else => none
  }
}

// A page reads back as it was written, whatever it's padded with.
pub proof fn reads_back(content: Content, padded: [u8]) {
  claim if encode(content) returns written and decode(padded) returns found {
    if written.is_prefix_of(padded) { found == content }
  }

  if encode(content) returns written and written.is_prefix_of(padded) {
    format.content_stays(written, padded, content)
  }
}

fn read_entries(bytes: [u8], count: u16) -> List<Entry>? {
  claim every entries: List<Entry> {
    if format.has_prefix(bytes, 3, count)
        and entries.size == count
        and format.has_entries(bytes, entries) {
      result == entries
    }
  }

  if prefix_bytes + entry_bytes * Int(count) > bytes.size { return none }

  List.filled_by(count, k => Entry {
    id: bytes.load_le64(prefix_bytes + entry_bytes * k),
    page: bytes.load_le32(prefix_bytes + entry_bytes * k + 8),
  })
}

fn read_junctions(bytes: [u8]) -> List<Junction>? {
  claim every list: List<Junction> {
    if format.holds_junctions(bytes, list) { result == list }
  }

  (try records(bytes)).map(record => junction_at(bytes, record))
}

pub fn junction_at(bytes: [u8], record: Record) -> Junction {
  claim every junction: Junction {
    if record.is_of(bytes, junction) { result == junction }
  }

  var found = Junction { id: 0 }
  found.roads.reserve_exact(record.road_count)
  found.sources.reserve_exact(record.source_count)
  read_junction(bytes, record, edit found)
  found
}

// Overwrites `into`, and keeps the room that its lists have.
pub inline fn read_junction(bytes: [u8], record: Record, edit into: Junction) {
  claim every junction: Junction {
    if record.is_of(bytes, junction) { into == junction }
  }

  roads_at = record.at + bare_junction_bytes
  sources_at = roads_at + road_bytes * Int(record.road_count)
  into.id = record.id
  into.roads.clear()
  for k in 0..record.road_count {
    invariant into.roads.size == k and format.has_roads(bytes, roads_at, into.roads)

    into.roads.push(road_at(bytes, roads_at + road_bytes * k))
  }

  into.sources.clear()
  for k in 0..record.source_count {
    invariant into.sources.size == k and format.has_ids(bytes, sources_at, into.sources)

    into.sources.push(bytes.load_le64(sources_at + source_bytes * k))
  }
}

// A junction where it lies in a page's bytes, for code that reads many pages without decoding them.
pub data Record { id: JunctionId, at: Size, end: Size, road_count: u16, source_count: u16 }

pub spec fn Record.is_of(self, bytes: [u8], junction: Junction) -> Bool {
  format.has_junction(bytes, @at, junction)
    and @end == @at + format.size_of(junction)
    and @id == junction.id
    and @road_count == junction.roads.size
    and @source_count == junction.sources.size
}

pub spec fn are_records_of(found: [Record], bytes: [u8], list: [Junction]) -> Bool {
  found.size <= list.size and every i, record in found {
    record.at == format.end_of(list[..i]) and record.is_of(bytes, list[i])
  }
}

// Returns none for any other kind of page.
pub fn junction_count(payload: [u8]) -> u16? {
  if payload.get(0) == junctions_kind { payload.le16(2) } else { none }
}

// Returns none if the junction is cut short.
inline fn record_at(payload: [u8], at: Size) -> Record? {
  claim every junction: Junction {
    if format.has_junction(payload, at, junction) {
      result is some(record) and record.at == at and record.is_of(payload, junction)
    }
  }

  head = try payload.slice(at, at + bare_junction_bytes)
  (road_count, source_count) = (head.load_le16(8), head.load_le16(10))
  end = at + junction_size(road_count, source_count)
  if end > payload.size { return none }

  Record { id: head.load_le64(0), at, end, road_count, source_count }
}

// Visits the junctions on a page of junctions. Returns false if one of them is cut short.
pub inline fn each_record<E>(payload: [u8], visit: fn(Record) fails E) -> Bool {
  var at: Size = prefix_bytes
  for i in 0..payload.load_le16(2) {
    invariant every list: List<Junction> {
      if format.holds_junctions(payload, list) { at == format.end_of(list[..i]) }
    }

    record = record_at(payload, at) else return false
    visit(record)
    at = record.end
  }

  true
}

// What `each_record` visits, as a list.
pub fn records(payload: [u8]) -> List<Record>? {
  claim every list: List<Junction> {
    if format.holds_junctions(payload, list) {
      result is some(all) and all.size == list.size and are_records_of(all, payload, list)
    }
  }

  var found = List<Record>()
  found.reserve_exact(try junction_count(payload))
  is_whole = each_record(payload, record => {
    invariant every list: List<Junction> {
      if format.holds_junctions(payload, list) { are_records_of(found, payload, list) }
    }

    found.push(record)
  })

  if is_whole { found } else { none }
}

pub inline fn road_at(payload: [u8], at: Size) -> Road {
  claim format.has_road(payload, at, result)

  bytes = payload[at..at + road_bytes]
  Road {
    to: bytes.load_le64(0),
    page: bytes.load_le32(8),
    length: bytes.load_le32(12),
    trips: bytes.load_le32(16),
  }
}
