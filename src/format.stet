// What a page's bytes mean. Every writer and reader of pages has a claim in these terms, so each
// reads what any of the others wrote. The numbers are spelled out, and not shared with that code.
import ./junctions { Junction, Road }
import ./layout { Content, Entry }

pub spec fn size_of(junction: Junction) -> Int {
  12 + 20 * junction.roads.size + 8 * junction.sources.size
}

// Where these junctions end, if they're the first on a page.
pub spec fn end_of(junctions: [Junction]) -> Int {
  claim result >= 4

  4 + junctions.sum(junction => size_of(junction))
}

pub spec fn has_road(bytes: [u8], at: Int, road: Road) -> Bool {
  0 <= at
    and at + 20 <= bytes.size
    and bytes.load_le64(at) == road.to
    and bytes.load_le32(at + 8) == road.page
    and bytes.load_le32(at + 12) == road.length
    and bytes.load_le32(at + 16) == road.trips
}

pub spec fn has_head(bytes: [u8], at: Int, junction: Junction) -> Bool {
  0 <= at
    and at + 12 <= bytes.size
    and bytes.load_le64(at) == junction.id
    and bytes.load_le16(at + 8) == junction.roads.size
    and bytes.load_le16(at + 10) == junction.sources.size
}

pub spec fn has_id(bytes: [u8], at: Int, id: u64) -> Bool {
  0 <= at and at + 8 <= bytes.size and bytes.load_le64(at) == id
}

pub spec fn has_roads(bytes: [u8], at: Int, roads: [Road]) -> Bool {
  every k, road in roads { has_road(bytes, at + 20 * k, road) }
}

pub spec fn has_ids(bytes: [u8], at: Int, ids: [u64]) -> Bool {
  every k, id in ids { has_id(bytes, at + 8 * k, id) }
}

pub spec fn has_junction(bytes: [u8], at: Int, junction: Junction) -> Bool {
  at + size_of(junction) <= bytes.size
    and has_head(bytes, at, junction)
    and has_roads(bytes, at + 12, junction.roads)
    and has_ids(bytes, at + 12 + 20 * junction.roads.size, junction.sources)
}

// The page starts with these junctions, one after another.
pub spec fn has_junctions(bytes: [u8], junctions: [Junction]) -> Bool {
  end_of(junctions) <= bytes.size
    and every i, junction in junctions { has_junction(bytes, end_of(junctions[..i]), junction) }
}

pub spec fn has_entry(bytes: [u8], at: Int, entry: Entry) -> Bool {
  has_id(bytes, at, entry.id) and at + 12 <= bytes.size and bytes.load_le32(at + 8) == entry.page
}

pub spec fn has_entries(bytes: [u8], entries: [Entry]) -> Bool {
  every k, entry in entries { has_entry(bytes, 4 + 12 * k, entry) }
}

pub spec fn has_prefix(bytes: [u8], kind: Int, count: Int) -> Bool {
  bytes.size >= 4 and bytes[0] == kind and bytes.load_le16(2) == count
}

// The page has these junctions, and no others.
pub spec fn holds_junctions(bytes: [u8], junctions: [Junction]) -> Bool {
  has_prefix(bytes, 2, junctions.size) and has_junctions(bytes, junctions)
}

// Any bytes may follow the content.
pub spec fn holds(bytes: [u8], content: Content) -> Bool {
  match content {
    :header(header) => bytes.size >= 12
      and bytes[0] == 1
      and bytes.load_le32(4) == header.page_count
      and bytes.load_le32(8) == header.first_free
    :junctions(list) => holds_junctions(bytes, list)
    :directory(node) => has_prefix(bytes, 3, node.entries.size)
      and bytes[1] == node.level
      and has_entries(bytes, node.entries)
    :free(next) => bytes.size >= 8 and bytes[0] == 4 and bytes.load_le32(4) == next
  }
}

// ## What's written stays, whatever is done to other bytes

pub spec fn starts_alike(before: [u8], after: [u8], size: Int) -> Bool {
  0 <= size <= before.size and size <= after.size and after[..size] == before[..size]
}

pub proof fn junctions_stay(before: [u8], after: [u8], junctions: [Junction]) {
  require has_junctions(before, junctions), starts_alike(before, after, end_of(junctions))
  claim has_junctions(after, junctions)
}

pub proof fn junction_is_added(before: [u8], after: [u8], junctions: [Junction], next: Junction) {
  require has_junctions(before, junctions), starts_alike(before, after, end_of(junctions))
  require has_junction(after, end_of(junctions), next)
  claim has_junctions(after, junctions + [next])

  junctions_stay(before, after, junctions)
}

pub proof fn content_stays(before: [u8], after: [u8], content: Content) {
  require holds(before, content), before.is_prefix_of(after)
  claim holds(after, content)

  if content is :junctions(list) { junctions_stay(before, after, list) }
}
