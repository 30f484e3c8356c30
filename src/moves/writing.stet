// Writes a page of junctions. The atlas isn't trusted here: each junction is compared with what the
// atlas says of it, which is what the trades were judged by.
part of moves

// A page as it's stored now. Its junctions have the atlas's numbers from `first` on.
type OldPage { first: u32, payload: List<u8>, records: List<Record> }
  claim every stored: List<Junction> {
    if format.holds_junctions(@payload, stored) {
      layout.are_records_of(@records, @payload, stored)
    }
  }

fn OldPage.has(self, member: u32) -> Bool { @first <= member < @first + @records.size }

// The page has this junction, with the same roads, lengths, trips and sources.
spec fn OldPage.gave(self, member: u32, junction: Junction) -> Bool {
  @has(member) and every stored: List<Junction> {
    if format.holds_junctions(@payload, stored) {
      on_map(junction) == on_map(stored[member - @first])
    }
  }
}

// Each old page is read once, for all the junctions that come from it.
fn Moves.old_pages_for(self, pages: Pool, number: PageNumber) -> List<OldPage> {
  var found = List<OldPage>()
  for member in @placement.members[number] {
    if found.any(page => page.has(member)) { continue }

    page = @map.stop(member).page
    payload = pages.read_payload(page)
    records = layout.records(payload) else fail page_images.damage(page, "can't be decoded")
    if records.size != @map.page_starts[page + 1] - @map.page_starts[page] { atlas_is_wrong() }

    found.push(OldPage { first: @map.page_starts[page], payload, records })
  }

  found
}

fn atlas_is_wrong() -> never { panic("the atlas doesn't match the pages") }

// It's that member, with the size and the crossings that it was judged to have, and each of its
// roads names the page that the far end is put on.
spec fn Moves.is_member(self, member: u32, home: PageNumber, junction: Junction) -> Bool {
  @map.ids.get(member) == junction.id
    and @size_of(member) == format.size_of(junction)
    and crossings_from(junction, home) == placements.crossings_at(@map, @placement.homes, member)
    and every road in junction.roads { @placement.puts(@map.ids, road.to, road.page) }
}

spec fn Moves.size_of(self, member: u32) -> Int { Int(@map.bytes.get(member) else 0) }

spec fn Moves.are_members(self, members: [u32], home: PageNumber, junctions: [Junction]) -> Bool {
  junctions.size == members.size
    and every at, member in members { @is_member(member, home, junctions[at]) }
}

spec fn Moves.is_page(self, number: PageNumber, junctions: [Junction]) -> Bool {
  number < @placement.members.size and @are_members(@placement.members[number], number, junctions)
}

spec fn came_from(old_pages: [OldPage], members: [u32], junctions: [Junction]) -> Bool {
  junctions.size == members.size and every at, member in members {
    any page in old_pages { page.gave(member, junctions[at]) }
  }
}

fn Moves.junctions_payload(self, old_pages: [OldPage], number: PageNumber) -> List<u8> {
  // The bytes hold the page's members, as their old pages had them but for where their roads lead.
  claim any written: List<Junction> {
    format.holds_junctions(result, written)
      and @is_page(number, written)
      and came_from(old_pages, @placement.members[number], written)
  }

  // They're the size that was judged to fit.
  claim result.size == 4 + @placement.members[number].sum(member => @size_of(member))

  members = @placement.members[number]
  size = layout.prefix_bytes + members.sum(member => Int(@map.bytes[member]))
  var writer = layout.Writer(members.size, size), junction = Junction { id: 0 }
  for at, member in members {
    invariant writer.count == members.size and @are_members(members[..at], number, writer.junctions)
    invariant came_from(old_pages, members[..at], writer.junctions)

    page = old_pages.first_where(each => each.has(member)) else panic("its page has been read")
    layout.read_junction(page.payload, page.records[member - page.first], edit junction)
    @mend(member, edit junction)
    prove page.gave(member, junction)
    writer.add(junction)
  }

  writer.finish()
}

spec fn Moves.is_mended(self, before: Road, arc: Arc, after: Road) -> Bool {
  after == Road { ..before, page: after.page }
    and @map.ids.get(arc.to) == after.to
    and @placement.homes.get(arc.to) == after.page
    and arc.amount == after.trips
}

inline fn Moves.mend(self, member: u32, edit junction: Junction) {
  claim on_map(junction) == on_map(old junction)
  claim if @placement.homes.get(member) is some(home) { @is_member(member, home, junction) }

  arcs = @map.arcs_from(member)
  if junction.id != @map.ids[member]
      or junction.roads.size != arcs.size
      or junction.bytes() != @map.bytes[member] {
    atlas_is_wrong()
  }

  for k, edit road in junction.roads {
    invariant every i in 0..k {
      @is_mended((old junction).roads[i], arcs[i], junction.roads[i])
    }

    if road.to != @map.ids[arcs[k].to] or road.trips != arcs[k].amount { atlas_is_wrong() }
    road.page = @placement.homes[arcs[k].to]
  }
}
