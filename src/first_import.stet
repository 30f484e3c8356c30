// Imports into a store that has never held anything. It makes just the pages that adding the roads
// one by one would, but a split only moves numbers between lists, and each page is encoded once.
import parallel
import ./atlas { Arc }
import ./cuts { Group, Tie }
import ./first_directory { FirstDirectory }
import ./junctions { JunctionId, PageNumber, Road, junction_bytes, road_bytes, source_bytes }
import ./lanes { Board }
import ./layout
import ./network { Refusal }
import ./pairs
import ./pool { Pool, Rewrite, directory_root }
import ./road_lists { NumberedRoad, RoadList }

// Where a junction's roads and sources are in the lists of all of them.
data Span { first_arc: u32 = 0, first_source: u32 = 0, arcs: u16 = 0, sources: u16 = 0 }

type Roads { spans: List<Span> = [], arcs: List<Arc> = [], sources: List<u32> = [] }

// A junction as it is so far. `position` is among the members of its page.
data Progress { home: PageNumber, arcs: u16 = 0, sources: u16 = 0, position: u16 }

// Pages of the directory have no members.
data Sketch { members: List<u32> = [], bytes: Int = 0 }

// `node_pages` has the page of each node of the directory, in order.
pub type Import {
  ids: List<JunctionId> = [],
  roads: Roads = Roads {},
  directory: FirstDirectory = FirstDirectory.empty(),
  node_pages: List<PageNumber> = [],
  sketches: List<Sketch> = [],
  homes: List<PageNumber> = [],
}

pub fn Import.of_nothing() -> Import { Import {} }

// `list` and `origins` are from the walk. The result has to be saved along with the pool.
pub fn run(edit pages: Pool, take list: RoadList, origins: [u32]) -> Import {
  capacity = pages.capacity()
  var listed = take list.roads
  ids = take list.ids
  (roads, directory) = parallel.both_complete(
    () => Roads.gather(edit listed, ids, capacity),
    () => FirstDirectory.of(ids, origins, capacity),
  )

  var packer = Packer { capacity }
  packer.add_all(listed, roads, directory)
  _ = take listed
  pages.grow_to(u32(packer.sketches.size))
  homes = packer.progress.map(junction => junction.home)
  Import {
    ids,
    roads,
    directory,
    node_pages: take packer.node_pages,
    sketches: take packer.sketches,
    homes,
  }
}

fn size_of(arcs: u16, sources: u16) -> Int {
  junction_bytes + road_bytes * Int(arcs) + source_bytes * Int(sources)
}

// Removes each line that only sets the length of an earlier one's road.
fn Roads.gather(edit listed: List<NumberedRoad>, ids: [JunctionId], capacity: Int) -> Roads {
  var spans = List.filled(ids.size, Span {})
  for road in listed {
    spans[road.from].first_arc += 1
    spans[road.to].first_source += 1
  }

  var arc_count: u32 = 0, source_count: u32 = 0
  for edit span in spans {
    arc_count += replace(edit span.first_arc, arc_count)
    source_count += replace(edit span.first_source, source_count)
  }

  var arcs = List.filled(listed.size, Arc { to: 0, amount: 0 })
  var sources = List.filled(listed.size, u32(0))
  listed.retain(road => {
    start = copy spans[road.from]
    if edit arcs[start.first_arc..][..start.arcs].first_where(arc => arc.to == road.to)
        is some(arc) {
      arc.amount = road.length
      return false
    }

    edit end = spans[road.to]
    sources[end.first_source + end.sources] = road.from
    end.sources += 1
    if size_of(end.arcs, end.sources) > capacity { fail Refusal.too_many_roads(ids[road.to]) }

    edit grown = spans[road.from]
    arcs[grown.first_arc + grown.arcs] = Arc { to: road.to, amount: road.length }
    grown.arcs += 1
    if size_of(grown.arcs, grown.sources) > capacity { fail Refusal.too_many_roads(ids[road.from]) }
    true
  })

  Roads { spans, arcs, sources }
}

type Packer {
  capacity: Size,
  progress: List<Progress> = [],
  sketches: List<Sketch> = List.filled(directory_root + 1, Sketch {}),
  node_pages: List<PageNumber> = [directory_root],
  group: Group = Group {},
  board: Board = Board(),
}

// The steps are those of `network.set_road`.
fn Packer.add_all(edit self, listed: [NumberedRoad], roads: Roads, directory: FirstDirectory) {
  var origins = 0
  @progress.reserve_exact(roads.spans.size)
  for NumberedRoad { from, to, .. } in listed {
    if from == @progress.size {
      page = if to < from {
        @progress[to].home
      } else {
        origins += 1
        if from == 0 { @allocate() } else { @progress[directory.nearest[origins - 2]].home }
      }

      @add_junction(page, roads, directory)
    }

    if to == @progress.size { @add_junction(@progress[from].home, roads, directory) }
    @progress[to].sources += 1
    @fill(@progress[to].home, source_bytes, roads)
    @progress[from].arcs += 1
    @fill(@progress[from].home, road_bytes, roads)
  }
}

fn Packer.allocate(edit self) -> PageNumber {
  @sketches.push(Sketch {})
  u32(@sketches.size - 1)
}

inline fn Packer.add_junction(
  edit self,
  page: PageNumber,
  roads: Roads,
  directory: FirstDirectory,
) {
  junction = u32(@progress.size)
  @progress.push(Progress { home: page, position: u16(@sketches[page].members.size) })
  @sketches[page].members.push(junction)
  while directory.births.get(@node_pages.size - 1) == junction { @node_pages.push(@allocate()) }
  @fill(page, junction_bytes, roads)
}

inline fn Packer.fill(edit self, page: PageNumber, bytes: Int, roads: Roads) {
  @sketches[page].bytes += bytes
  if @sketches[page].bytes > @capacity { @split(page, roads) }
}

// The choice is that of `pairs.split`.
fn Packer.split(edit self, page: PageNumber, roads: Roads) {
  Sketch { members, bytes } = replace(edit @sketches[page], Sketch {})
  @group.bytes.clear()
  @group.ties.clear()
  for from, junction in members {
    so_far = @progress[junction]
    @group.bytes.push(u16(size_of(so_far.arcs, so_far.sources)))
    for arc in roads.arcs[roads.spans[junction].first_arc..][..so_far.arcs] {
      other = @progress[arc.to]
      if other.home == page and arc.to != junction {
        @group.ties.push(Tie { from: u16(from), to: other.position })
      }
    }
  }

  is_right = @group.bisect(edit @board, pairs.split_limit(bytes, @capacity)) else {
    largest = @group.bytes.find_max_by(size => size)
    List.filled_by(members.size, at => at == largest)
  }

  spare = @allocate()
  for home in [page, spare] { @sketches[home].members.reserve_exact(members.size) }
  for at, junction in members {
    home = if is_right[at] { spare } else { page }
    edit sketch = @sketches[home]
    @progress[junction].home = home
    @progress[junction].position = u16(sketch.members.size)
    sketch.members.push(junction)
    sketch.bytes += @group.bytes[at]
  }

  if max(@sketches[page].bytes, @sketches[spare].bytes) > @capacity {
    panic("the page was too full to split in two")
  }
}

pub Import is Rewrite {
  fn numbers(self) -> List<PageNumber> {
    List.filled_by(@sketches.size, page => u32(page)).filter(page => page >= directory_root)
  }

  fn payloads(self, _pages: Pool, numbers: [PageNumber]) -> List<List<u8>> {
    numbers.map(number => if @sketches[number].members.is_empty() {
      node = u32(@node_pages.partition_point(page => page < number))
      layout.encode(:directory(@directory.node(node, @ids, @homes, @node_pages)))
    } else {
      @junctions_payload(@sketches[number])
    })
  }
}

fn Import.junctions_payload(self, sketch: Sketch) -> List<u8> {
  var payload = layout.junctions_prefix(sketch.members.size), at = layout.prefix_bytes
  payload.grow_by(sketch.bytes, 0)
  for junction in sketch.members {
    span = @roads.spans[junction]
    layout.store_head(edit payload, at, @ids[junction], span.arcs, span.sources)
    at += junction_bytes
    for arc in @roads.arcs[span.first_arc..][..span.arcs] {
      layout.store_road(edit payload, at, Road {
        to: @ids[arc.to],
        page: @homes[arc.to],
        length: arc.amount,
      })

      at += road_bytes
    }

    for source in @roads.sources[span.first_source..][..span.sources] {
      payload.store_le64(at, @ids[source])
      at += source_bytes
    }
  }

  payload
}
