// Saves a reorganization. Each new page is put together from the junctions on their old
// pages, and then has its roads mended.
part moves/writing

import cores
import parallel
import ./atlas { Arc, Atlas }
import ./format
import ./junctions { Junction, PageNumber, Road, Stop, crossings_from }
import ./layout { Content, Node, Record }
import ./page_images
import ./pairs { on_map }
import ./placements { Placement }
import ./pool { Pool, Rewrite }

// `is_changed` marks the pages to write. `freed` has each emptied page's link in the list of free
// pages.
pub type Moves {
  pub readonly map: Atlas,
  pub readonly placement: Placement,
  is_changed: List<Bool>,
  freed: Map<PageNumber, PageNumber> = Map(),
}
  // No page that needs mending is left out.
  claim @is_changed.size == @placement.members.size
  claim every page, is_marked in @is_changed { is_marked or @placement.leaves_alone(@map, page) }

// The emptied pages are freed in the order given.
pub fn Moves.of(
  edit pages: Pool,
  take map: Atlas,
  take placement: Placement,
  emptied: [PageNumber],
) -> Moves {
  claim if succeeds { result.map == map and result.placement == placement }

  // A page is only freed if it has no junctions left.
  claim before Pool.add_to_free_list(_, page) { placement.members.get(page)?.size == 0 }

  is_changed = parallel.filled_by(placement.members.size, page => placement.changes(map, page))
  var moves = Moves { map, placement, is_changed }
  if not moves.is_empty() {
    for page in moves.stale_leaves(pages) { moves.is_changed[page] = true }
  }

  for page in emptied {
    if not moves.placement.members[page].is_empty() { panic("a page in use was to be freed") }
    moves.freed[page] = pages.add_to_free_list(page)
  }

  moves
}

// Whether there's no page to write.
pub fn Moves.is_empty(self) -> Bool { not @is_changed.has(true) }

fn Moves.stale_leaves(self, pages: Pool) -> List<PageNumber> {
  others = List
    .filled_by(@is_changed.size, page => u32(page))
    .filter(page => page >= pool.directory_root and not @had_junctions(page))
  cores
    .map(others.chunks(64).list(), batch => batch.filter(page => @is_stale_leaf(pages, page)))
    .flatten()
}

fn Moves.had_junctions(self, page: PageNumber) -> Bool {
  @map.page_starts[page] < @map.page_starts[page + 1]
}

fn Moves.home_of(self, entry: layout.Entry) -> PageNumber {
  @placement.homes[@map.number_of(Stop { id: entry.id, page: entry.page })]
}

fn Moves.is_stale_leaf(self, pages: Pool, page: PageNumber) -> Bool {
  pages.peek(page) is :directory(node)
    and node.level == 0
    and node.entries.any(entry => @home_of(entry) != entry.page)
}

pub Moves is Rewrite {
  fn numbers(self) -> List<PageNumber> {
    claim every page: PageNumber {
      if page < @placement.members.size { result.has(page) or @placement.leaves_alone(@map, page) }
    }

    List.filled_by(@is_changed.size, page => u32(page)).filter(page => @is_changed[page])
  }

  fn payloads(self, pages: Pool, numbers: [PageNumber]) -> List<List<u8>> {
    numbers.map(number => @payload(pages, number))
  }
}

fn Moves.payload(self, pages: Pool, number: PageNumber) -> List<u8> {
  // A page that's given junctions is written with just those, and their roads are mended.
  claim if succeeds and @placement.members[number].size > 0 {
    any written: List<Junction> {
      format.holds_junctions(result, written) and @is_page(number, written)
    }
  }

  match (@had_junctions(number), not @placement.members[number].is_empty()) {
    (true, true) => @junctions_payload(@old_pages_for(pages, number), number)
    (true, false) => layout.encode(:free(@freed[number]))
    (false, false) => @leaf_payload(pages, number)
    (false, true) => panic("a junction was traded to a page of another kind")
  }
}

fn Moves.leaf_payload(self, pages: Pool, number: PageNumber) -> List<u8> {
  :directory(node) =
    pages.peek(number) else fail page_images.damage(number, "should be part of the directory")
  layout.encode(:directory(Node { level: 0, entries: @mended_entries(node.entries) }))
}

simd fn Moves.mended_entries(self, entries: [layout.Entry]) -> List<layout.Entry> {
  // A leaf keeps its ids, and gives each one's new page.
  claim if succeeds {
    result.size == entries.size and every at, entry in result {
      entry.id == entries[at].id and @placement.puts(@map.ids, entry.id, entry.page)
    }
  }

  for entry in entries {
    if @map.page_starts.get(entry.page) is some(first) {
      for line in 0..4 { @map.ids.prefetch(first + 8 * line) }
      @placement.homes.prefetch(first + 8)
    }
  }

  entries.map(entry => layout.Entry { ..entry, page: @home_of(entry) })
}
