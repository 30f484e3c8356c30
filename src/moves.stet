// Saves a reorganization. Each new page is put together from the junctions' bytes on their old
// pages, and then has its roads mended.
import cores
import parallel
import ./atlas { Atlas }
import ./junctions { Junction, PageNumber, Stop }
import ./layout { Content, Node, Record }
import ./page_file
import ./placements { Placement }
import ./pool { Pool, Rewrite }

// `is_changed` marks the pages to write. `freed` has each emptied page's link in the list of free
// pages.
pub type Moves {
  pub readonly map: Atlas,
  pub readonly placement: Placement,
  is_changed: List<Bool>,
  freed: Map<PageNumber, PageNumber> = Map(),
}
  // No page that needs mending is left out.
  claim @is_changed.size == @placement.members.size
  claim every page, is_marked in @is_changed { is_marked or @placement.leaves_alone(@map, page) }

// The emptied pages are freed in the order given.
pub fn Moves.of(
  edit pages: Pool,
  take map: Atlas,
  take placement: Placement,
  emptied: [PageNumber],
) -> Moves {
  claim if succeeds { result.map == map and result.placement == placement }

  // A page is only freed if it has no junctions left.
  claim before Pool.add_to_free_list(_, page) { placement.members.get(page)?.size == 0 }

  is_changed = parallel.filled_by(placement.members.size, page => placement.changes(map, page))
  var moves = Moves { map, placement, is_changed }
  if moves.is_changed.has(true) {
    for page in moves.stale_leaves(pages) { moves.is_changed[page] = true }
  }

  for page in emptied {
    if not moves.placement.members[page].is_empty() { panic("a page in use was to be freed") }
    moves.freed[page] = pages.add_to_free_list(page)
  }

  moves
}

fn Moves.stale_leaves(self, pages: Pool) -> List<PageNumber> {
  others = List
    .filled_by(@is_changed.size, page => u32(page))
    .filter(page => page >= pool.directory_root and not @had_junctions(page))
  cores
    .map(others.chunks(64).list(), batch => batch.filter(page => @is_stale_leaf(pages, page)))
    .flatten()
}

fn Moves.had_junctions(self, page: PageNumber) -> Bool {
  @map.page_starts[page] < @map.page_starts[page + 1]
}

fn Moves.home_of(self, entry: layout.Entry) -> PageNumber {
  @placement.homes[@map.number_of(Stop { id: entry.id, page: entry.page })]
}

fn Moves.is_stale_leaf(self, pages: Pool, page: PageNumber) -> Bool {
  pages.peek(page) is :directory(node)
    and node.level == 0
    and node.entries.any(entry => @home_of(entry) != entry.page)
}

pub Moves is Rewrite {
  fn numbers(self) -> List<PageNumber> {
    claim every page: PageNumber {
      if page < @placement.members.size { result.has(page) or @placement.leaves_alone(@map, page) }
    }

    List.filled_by(@is_changed.size, page => u32(page)).filter(page => @is_changed[page])
  }

  fn payloads(self, pages: Pool, numbers: [PageNumber]) -> List<List<u8>> {
    numbers.map(number => if @freed.get(number) is some(next) {
      layout.encode(:free(next))
    } else if @had_junctions(number) {
      @junctions_payload(@old_pages_for(pages, number), number)
    } else {
      @leaf_payload(pages, number)
    })
  }
}

simd fn Moves.leaf_payload(self, pages: Pool, number: PageNumber) -> List<u8> {
  :directory(node) =
    pages.peek(number) else fail page_file.damage(number, "should be part of the directory")
  for entry in node.entries {
    if @map.page_starts.get(entry.page) is some(first) {
      for line in 0..4 { @map.ids.prefetch(first + 8 * line) }
      @placement.homes.prefetch(first + 8)
    }
  }

  entries = node.entries.map(entry => layout.Entry { ..entry, page: @home_of(entry) })
  layout.encode(:directory(Node { level: 0, entries }))
}

// A page as it's stored now. Its junctions have the atlas's numbers from `first` on.
data OldPage { first: u32, image: List<u8>, records: List<Record> }

fn OldPage.has(self, junction: u32) -> Bool { @first <= junction < @first + @records.size }

// Each old page is read once, for all the junctions that come from it.
fn Moves.old_pages_for(self, pages: Pool, number: PageNumber) -> List<OldPage> {
  var found = List<OldPage>()
  for member in @placement.members[number] {
    if found.any(page => page.has(member)) { continue }

    page = @map.stop(member).page
    var image = List.filled(pages.page_size(), u8(0))
    pages.read_image(page, edit image)
    records = layout.records(page_file.payload_in(image))
      else fail page_file.damage(page, "can't be decoded")
    found.push(OldPage { first: @map.page_starts[page], image, records })
  }

  found
}

fn Moves.junctions_payload(self, old_pages: [OldPage], number: PageNumber) -> List<u8> {
  members = @placement.members[number]
  size = layout.prefix_bytes + members.sum(member => Int(@map.bytes[member]))
  var writer = layout.Writer(members.size, size), junction = Junction { id: 0 }
  for member in members {
    page = old_pages.first_where(each => each.has(member)) else panic("its page has been read")
    layout.read_junction(
      page_file.payload_in(page.image),
      page.records[member - page.first],
      edit junction,
    )
    for k, arc in @map.arcs_from(member) { junction.roads[k].page = @placement.homes[arc.to] }
    writer.add(junction)
  }

  writer.finish()
}
