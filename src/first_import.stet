// Imports into a store that has never held anything. It makes just the pages that adding the roads
// one by one would, but a split only moves numbers between lists, and each page is encoded once.
import parallel
import ./atlas { Arc }
import ./first_directory { FirstDirectory }
import ./first_pages { FirstPages, Member }
import ./first_roads { Roads }
import ./format
import ./junctions { Junction, JunctionId, PageNumber, Road }
import ./layout
import ./placements { Placement }
import ./pool { Pool, Rewrite, directory_root }
import ./road_lists { RoadList }

// Pages of the directory have no members. `node_pages` has the page of each of its nodes, in order.
pub type Import {
  ids: List<JunctionId> = [],
  roads: Roads = Roads {},
  directory: FirstDirectory = FirstDirectory.empty(),
  node_pages: List<PageNumber> = [],
  placement: Placement = Placement.empty(),
  capacity: Size = 0,
}
  // Every page fits, with all of its junctions' roads.
  claim every members in @placement.members { bytes_of(@roads, members) <= @capacity }

spec fn bytes_of(roads: Roads, members: [u32]) -> Int {
  members.sum(member => roads.bytes_of(member))
}

pub fn Import.of_nothing() -> Import { Import {} }

// `list` and `origins` are from the walk, and not empty. The result has to be saved along with the
// pool.
pub fn run(edit pages: Pool, take list: RoadList, origins: [u32]) -> Import {
  // What the pages are made to fit is the page size, less a page's frame and prefix.
  claim if succeeds { result.capacity + 12 == (old pages).page_size() }

  capacity = pages.capacity()
  var listed = take list.roads
  ids = take list.ids
  (roads, directory) = parallel.both_complete(
    () => Roads.gather(edit listed, ids, capacity),
    () => FirstDirectory.of(ids, origins, capacity),
  )

  first = FirstPages.of(listed, roads, directory, capacity)
  _ = take listed
  members = parallel.map(first.members, page => junctions_of(page, roads))
  homes = List.filled_by(ids.size, junction => first.places[junction].home)
  placement = Placement.of(members, homes) else panic("the splits lost track of a junction")
  pages.grow_to(u32(placement.members.size))
  Import { ids, roads, directory, node_pages: take first.node_pages, placement, capacity }
}

fn junctions_of(members: [Member], roads: Roads) -> List<u32> {
  claim bytes_of(roads, result) == members.sum(member => member.size())

  members.map(member => {
    Member { junction, arcs, sources } = member
    if arcs != roads.arcs_from(junction).size or sources != roads.sources_of(junction).size {
      panic("the splits lost count of a road")
    }

    junction
  })
}

pub Import is Rewrite {
  fn numbers(self) -> List<PageNumber> {
    claim every page: PageNumber {
      result.has(page) == (directory_root <= page < @placement.members.size)
    }

    List
      .filled_by(@placement.members.size, page => u32(page))
      .filter(page => page >= directory_root)
  }

  fn payloads(self, _pages: Pool, numbers: [PageNumber]) -> List<List<u8>> {
    numbers.map(number => if @placement.members[number].is_empty() {
      node = u32(@node_pages.partition_point(page => page < number))
      layout.encode(:directory(@directory.node(node, @ids, @placement.homes, @node_pages)))
    } else {
      @junctions_payload(number)
    })
  }
}

// It has all of that member's roads and sources, and each road names the page of its far end.
spec fn Import.is_member(self, member: u32, junction: Junction) -> Bool {
  (arcs, sources) = (@roads.arcs_listed(member), @roads.sources_listed(member))
  @ids.get(member) == junction.id
    and junction.roads.size == arcs.size
    and junction.sources.size == sources.size
    and (every k, source in junction.sources { @ids.get(sources[k]) == source })
    and every k, road in junction.roads { @is_road(arcs[k], road) }
}

spec fn Import.is_road(self, arc: Arc, road: Road) -> Bool {
  @ids.get(arc.to) == road.to
    and road.length == arc.amount
    and road.trips == 0
    and @placement.puts(@ids, road.to, road.page)
}

spec fn Import.are_members(self, members: [u32], junctions: [Junction]) -> Bool {
  junctions.size == members.size
    and every at, member in members { @is_member(member, junctions[at]) }
}

fn Import.junctions_payload(self, number: PageNumber) -> List<u8> {
  // The bytes hold just the page's members, at the size that the splits went by.
  claim any written: List<Junction> {
    format.holds_junctions(result, written) and @are_members(@placement.members[number], written)
  }

  claim result.size - 4 == bytes_of(@roads, @placement.members[number])
    and result.size - 4 <= @capacity

  members = @placement.members[number]
  var writer = layout.Writer(members.size, layout.prefix_bytes + @capacity)
  var junction = Junction { id: 0 }
  for at, member in members {
    invariant writer.count == members.size and @are_members(members[..at], writer.junctions)

    @read_junction(member, edit junction)
    writer.add(junction)
  }

  writer.finish()
}

inline fn Import.read_junction(self, member: u32, edit into: Junction) {
  claim @is_member(member, into)

  into.id = @ids[member]
  into.roads.clear()
  for arc in @roads.arcs_from(member) {
    into.roads.push(Road { to: @ids[arc.to], page: @placement.homes[arc.to], length: arc.amount })
  }

  into.sources.clear()
  for source in @roads.sources_of(member) { into.sources.push(@ids[source]) }
}
