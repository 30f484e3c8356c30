// The plain form of a reorganization, which the fast one is compared with. It stores each trade as
// it goes, and mends the roads and the directory each time.
import ./junctions { JunctionId, PageNumber }
import ./network
import ./pairs { Pair }
import ./pool { Pool }

pub data Outcome { trades: Int = 0, saved: Int = 0 }

// Each trade lowers the weighted count of crossings, so this ends.
pub fn run(edit pages: Pool) -> Outcome {
  var outcome = Outcome {}, unsettled = Set<PageNumber>()
  pages.each_page((number, content) => if content is :junctions(_) { unsettled.add(number) })

  // Two pages that found no trade won't find one until either has traded with a third.
  while not unsettled.is_empty() {
    var traded = Set<PageNumber>(), emptied = Set<PageNumber>()
    for (left, right) in neighbors_of(edit pages, unsettled) {
      if emptied.has(left) or emptied.has(right) { continue }

      pair = Pair {
        left: network.read_page(edit pages, left),
        right: network.read_page(edit pages, right),
      }

      repacking = pairs.trade(pair, pages.capacity()) else continue
      outcome.trades += 1
      outcome.saved += pair.crossings() - repacking.after.crossings()
      traded.extend([left, right])
      if repacking.after.left.junctions.is_empty() { emptied.add(left) }
      if repacking.after.right.junctions.is_empty() { emptied.add(right) }
      network.store_repacking(edit pages, pair, repacking)
    }

    unsettled = traded.difference(emptied)
  }

  outcome
}

// Returns each pair of pages that a road joins, in either direction, if one of them is in `among`.
fn neighbors_of(edit pages: Pool, among: Set<PageNumber>) -> List<(PageNumber, PageNumber)> {
  var found = Set<(PageNumber, PageNumber)>()
  for number in among {
    for other in neighboring_pages(edit pages, number) {
      found.add((min(number, other), max(number, other)))
    }
  }

  found.keys().sorted()
}

// The other pages that have a road to or from this one.
fn neighboring_pages(edit pages: Pool, number: PageNumber) -> Set<PageNumber> {
  var found = Set<PageNumber>(), sources = Set<JunctionId>()
  pages.read_junctions(number, list => {
    for junction in list { sources.extend(junction.sources) }

    // Most roads have a road back, which saves asking the directory.
    for junction in list {
      _ = sources.swap_remove(junction.id)
      for road in junction.roads {
        found.add(road.page)
        _ = sources.swap_remove(road.to)
      }
    }
  })

  for source in sources { found.add(network.locate_stored(edit pages, source)) }
  _ = found.swap_remove(number)
  found
}
