// Adds many roads at once.
import ./network
import ./pool { Pool }
import ./road_lists { RoadList }
import ./walks

// A new junction is put beside a neighbor, which only works well if one is there already. So roads
// are added as a breadth-first walk meets them, whatever order they're listed in. Two lines for the
// same road keep their order, so the later one sets the length.
pub fn add_all(edit pages: Pool, take listed: RoadList) {
  var list = take listed
  _ = walks.reorder(edit list)
  for road in list.roads {
    network.set_road(edit pages, list.ids[road.from], list.ids[road.to], road.length)
  }
}
