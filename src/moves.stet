// Saves a reorganization. Each new page is put together from the junctions' bytes on their old
// pages, and then has its roads mended.
import cores
import ./atlas { Atlas }
import ./junctions { PageNumber, Stop, junction_bytes, road_bytes }
import ./layout { Content, Node }
import ./page_file
import ./pool { Pool, Rewrite }

// `members` and `homes` say where the junctions of the atlas go. `freed` has each emptied page's
// link in the list of free pages.
pub type Moves {
  map: Atlas,
  members: List<List<u32>>,
  homes: List<PageNumber>,
  is_changed: List<Bool>,
  freed: Map<PageNumber, PageNumber> = Map(),
}

// `is_changed` marks the pages of junctions to write. This adds the directory's.
pub fn Moves.of(
  edit pages: Pool,
  take map: Atlas,
  take members: List<List<u32>>,
  take homes: List<PageNumber>,
  take is_changed: List<Bool>,
  emptied: [PageNumber],
) -> Moves {
  var moves = Moves { map, members, homes, is_changed }
  if moves.is_changed.has(true) {
    if not is_each_placed_once(moves.members, moves.homes) {
      panic("the trades lost track of a junction")
    }

    others = List
      .filled_by(moves.members.size, page => u32(page))
      .filter(page => page >= pool.directory_root and not moves.had_junctions(page))
    stale = cores.map(
      others.chunks(64).list(),
      batch => batch.filter(page => moves.is_stale_leaf(pages, page)),
    )
    for page in stale.flatten() { moves.is_changed[page] = true }
  }

  for page in emptied { moves.freed[page] = pages.add_to_free_list(page) }
  moves
}

// Whether each junction is a member of just one page, and that's the one that its roads will name.
fn is_each_placed_once(members: [List<u32>], homes: [PageNumber]) -> Bool {
  var is_placed = List.filled(homes.size, false)
  for page, junctions in members {
    for junction in junctions {
      if homes[junction] != page or replace(edit is_placed[junction], true) { return false }
    }
  }

  not is_placed.has(false)
}

test "a junction that's lost, doubled or on another page than its home is noticed" {
  homes: List<PageNumber> = [1, 0, 1]
  expect is_each_placed_once([[1], [2, 0]], homes)
  expect not is_each_placed_once([[1], [2]], homes)
  expect not is_each_placed_once([[1], [2, 0, 2]], homes)
  expect not is_each_placed_once([[1, 0], [2]], homes)
}

fn Moves.had_junctions(self, page: PageNumber) -> Bool {
  @map.page_starts[page] < @map.page_starts[page + 1]
}

fn Moves.home_of(self, entry: layout.Entry) -> PageNumber {
  @homes[@map.number_of(Stop { id: entry.id, page: entry.page })]
}

fn Moves.is_stale_leaf(self, pages: Pool, page: PageNumber) -> Bool {
  pages.peek(page) is :directory(node)
    and node.level == 0
    and node.entries.any(entry => @home_of(entry) != entry.page)
}

pub Moves is Rewrite {
  fn numbers(self) -> List<PageNumber> {
    List.filled_by(@is_changed.size, page => u32(page)).filter(page => @is_changed[page])
  }

  fn payloads(self, pages: Pool, numbers: [PageNumber]) -> List<List<u8>> {
    var image = List.filled(pages.page_size(), u8(0))
    numbers.map(number => if @freed.get(number) is some(next) {
      layout.encode(:free(next))
    } else if @had_junctions(number) {
      @junctions_payload(pages, number, edit image)
    } else {
      @leaf_payload(pages, number)
    })
  }
}

simd fn Moves.leaf_payload(self, pages: Pool, number: PageNumber) -> List<u8> {
  :directory(node) =
    pages.peek(number) else fail page_file.damage(number, "should be part of the directory")
  for entry in node.entries {
    if @map.page_starts.get(entry.page) is some(first) {
      for line in 0..4 { @map.ids.prefetch(first + 8 * line) }
      @homes.prefetch(first + 8)
    }
  }

  entries = node.entries.map(entry => layout.Entry { ..entry, page: @home_of(entry) })
  layout.encode(:directory(Node { level: 0, entries }))
}

simd fn Moves.junctions_payload(
  self,
  pages: Pool,
  number: PageNumber,
  edit image: [u8],
) -> List<u8> {
  members = @members[number]
  var size = layout.prefix_bytes
  var waiting = members.map(junction => {
    size += @map.bytes[junction]
    (junction, size - @map.bytes[junction])
  })

  var payload = layout.junctions_prefix(members.size)
  payload.grow_to(size, 0)

  // Each old page is read once, for all the junctions that come from it.
  while waiting.first() is some(next) {
    old_page = @map.stop(next.0).page
    (first, end) = (@map.page_starts[old_page], @map.page_starts[old_page + 1])
    pages.read_image(old_page, edit image)
    waiting.retain(((junction, at)) => {
      if not (first <= junction < end) { return true }

      old_at = layout.prefix_bytes + @map.bytes[first..junction].sum(bytes => Int(bytes))
      edit record = payload[at..at + @map.bytes[junction]]
      record.copy_from(page_file.payload_in(image)[old_at..old_at + record.size])
      for k, arc in @map.arcs_from(junction) {
        record.store_le32(junction_bytes + k * road_bytes + layout.road_page_offset, @homes[arc.to])
      }

      false
    })
  }

  payload
}
