// Imports into a store that has never held anything. It makes just the pages that adding the roads
// one by one would, but a split only moves numbers between lists, and each page is encoded once.
import parallel
import ./first_directory { FirstDirectory }
import ./first_pages { FirstPages, Member }
import ./first_roads { Roads, size_of }
import ./junctions { JunctionId, PageNumber, Road, junction_bytes, road_bytes, source_bytes }
import ./layout
import ./pool { Pool, Rewrite, directory_root }
import ./road_lists { RoadList }

pub type Import {
  ids: List<JunctionId> = [],
  roads: Roads = Roads {},
  directory: FirstDirectory = FirstDirectory.empty(),
  pages: FirstPages = FirstPages {},
}

pub fn Import.of_nothing() -> Import { Import {} }

// `list` and `origins` are from the walk, and not empty. The result has to be saved along with the
// pool.
pub fn run(edit pages: Pool, take list: RoadList, origins: [u32]) -> Import {
  capacity = pages.capacity()
  var listed = take list.roads
  ids = take list.ids
  (roads, directory) = parallel.both_complete(
    () => Roads.gather(edit listed, ids, capacity),
    () => FirstDirectory.of(ids, origins, capacity),
  )

  first = FirstPages.of(listed, roads, directory, capacity)
  pages.grow_to(u32(first.members.size))
  Import { ids, roads, directory, pages: first }
}

pub Import is Rewrite {
  fn numbers(self) -> List<PageNumber> {
    List.filled_by(@pages.members.size, page => u32(page)).filter(page => page >= directory_root)
  }

  fn payloads(self, _pages: Pool, numbers: [PageNumber]) -> List<List<u8>> {
    numbers.map(number => if @pages.members[number].is_empty() {
      node = u32(@pages.node_pages.partition_point(page => page < number))
      layout.encode(:directory(@directory.node(node, @ids, @pages.places, @pages.node_pages)))
    } else {
      @junctions_payload(@pages.members[number])
    })
  }
}

fn Import.junctions_payload(self, members: [Member]) -> List<u8> {
  var payload = layout.junctions_prefix(members.size), at = layout.prefix_bytes
  payload.grow_by(members.sum(member => size_of(member.arcs, member.sources)), 0)
  for Member { junction, arcs, sources } in members {
    layout.store_head(edit payload, at, @ids[junction], arcs, sources)
    at += junction_bytes
    for arc in @roads.arcs_from(junction) {
      road = Road { to: @ids[arc.to], page: @pages.places[arc.to].home, length: arc.amount }
      layout.store_road(edit payload, at, road)
      at += road_bytes
    }

    for source in @roads.sources_of(junction) {
      payload.store_le64(at, @ids[source])
      at += source_bytes
    }
  }

  payload
}
