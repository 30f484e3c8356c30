// Imports into a store that has never held anything. It makes just the pages that adding the roads
// one by one would, but a split only moves numbers between lists, and each page is encoded once.
import parallel
import ./first_directory { FirstDirectory }
import ./first_pages { FirstPages, Member }
import ./first_roads { Roads, size_of }
import ./junctions { Junction, JunctionId, PageNumber, Road }
import ./layout
import ./pool { Pool, Rewrite, directory_root }
import ./road_lists { RoadList }

pub type Import {
  ids: List<JunctionId> = [],
  roads: Roads = Roads {},
  directory: FirstDirectory = FirstDirectory.empty(),
  pages: FirstPages = FirstPages {},
}

pub fn Import.of_nothing() -> Import { Import {} }

// `list` and `origins` are from the walk, and not empty. The result has to be saved along with the
// pool.
pub fn run(edit pages: Pool, take list: RoadList, origins: [u32]) -> Import {
  capacity = pages.capacity()
  var listed = take list.roads
  ids = take list.ids
  (roads, directory) = parallel.both_complete(
    () => Roads.gather(edit listed, ids, capacity),
    () => FirstDirectory.of(ids, origins, capacity),
  )

  first = FirstPages.of(listed, roads, directory, capacity)
  pages.grow_to(u32(first.members.size))
  Import { ids, roads, directory, pages: first }
}

pub Import is Rewrite {
  fn numbers(self) -> List<PageNumber> {
    List.filled_by(@pages.members.size, page => u32(page)).filter(page => page >= directory_root)
  }

  fn payloads(self, _pages: Pool, numbers: [PageNumber]) -> List<List<u8>> {
    numbers.map(number => if @pages.members[number].is_empty() {
      node = u32(@pages.node_pages.partition_point(page => page < number))
      layout.encode(:directory(@directory.node(node, @ids, @pages.places, @pages.node_pages)))
    } else {
      @junctions_payload(@pages.members[number])
    })
  }
}

fn Import.junctions_payload(self, members: [Member]) -> List<u8> {
  size = layout.prefix_bytes + members.sum(member => size_of(member.arcs, member.sources))
  var writer = layout.Writer(members.size, size), junction = Junction { id: 0 }
  for member in members {
    @read_junction(member.junction, edit junction)
    writer.add(junction)
  }

  writer.finish()
}

inline fn Import.read_junction(self, number: u32, edit into: Junction) {
  into.id = @ids[number]
  into.roads.clear()
  for arc in @roads.arcs_from(number) {
    into.roads.push(Road { to: @ids[arc.to], page: @pages.places[arc.to].home, length: arc.amount })
  }

  into.sources.clear()
  for source in @roads.sources_of(number) { into.sources.push(@ids[source]) }
}
