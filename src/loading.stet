// Adds many roads at once.
import ./directory
import ./first_import { Import }
import ./network
import ./pool { Pool }
import ./road_lists { RoadList }
import ./walks

// A new junction is put beside a neighbor, which only works well if one is there already. So roads
// are added as a breadth-first walk meets them, whatever order they're listed in. Two lines for the
// same road keep their order, so the later one sets the length. The result has to be saved
// along with the pool.
pub fn add_all(edit pages: Pool, take listed: RoadList) -> Import {
  var list = take listed
  origins = walks.reorder(edit list)
  is_new =
    pages.header.page_count == pool.directory_root + 1 and directory.nearest(edit pages, 0) is none
  if is_new and not list.roads.is_empty() { return first_import.run(edit pages, list, origins) }

  for road in list.roads {
    network.set_road(edit pages, list.ids[road.from], list.ids[road.to], road.length)
  }

  Import.of_nothing()
}
