// What each command does to an open store. Each returns the text to print. One that changes the
// store also returns a Rewrite, of any pages that have to be saved along with those in the pool.
import ./audit
import ./counts { Counts }
import ./first_import { Import }
import ./junctions { JunctionId }
import ./listings { Journey }
import ./loading
import ./moves { Moves }
import ./network { Refusal }
import ./pool { NoRewrite, Pool }
import ./release_lines { Line }
import ./releases
import ./reorganization { Outcome }
import ./road_lists { RoadList }
import ./routes
import ./shrinking { Shrinking }
import ./survey
import ./traffic { Percent }

pub fn add_road(
  edit pages: Pool,
  from: JunctionId,
  to: JunctionId,
  length: u32,
  both_ways: Bool,
) -> (Text, NoRewrite) {
  network.set_road(edit pages, from, to, length)
  if both_ways { network.set_road(edit pages, to, from, length) }
  ("", NoRewrite {})
}

pub fn remove_road(
  edit pages: Pool,
  from: JunctionId,
  to: JunctionId,
  both_ways: Bool,
) -> (Text, NoRewrite) {
  network.remove_road(edit pages, from, to)
  if both_ways and from != to { network.remove_road(edit pages, to, from) }
  ("", NoRewrite {})
}

pub fn remove_junction(edit pages: Pool, id: JunctionId) -> (Text, NoRewrite) {
  network.remove_junction(edit pages, id)
  ("", NoRewrite {})
}

pub fn import_roads(edit pages: Pool, take list: RoadList) -> (Text, Import) {
  report = "imported {list.roads.size.with_noun("road", "roads")}\n"
  (report, loading.add_all(edit pages, list))
}

pub fn apply(edit pages: Pool, lines: [Line]) -> (Text, NoRewrite) {
  difference = releases.apply(edit pages, lines)
  report = """
    junctions added: {difference.junctions_added}
    junctions removed: {difference.junctions_removed}
    roads added: {difference.roads_added}
    roads removed: {difference.roads_removed}
    lengths changed: {difference.lengths_changed}

    """
  (report, NoRewrite {})
}

// The roads are sorted, so that the text depends on the map alone, and not on its pages.
pub fn export_roads(pages: Pool) -> Text {
  var roads = List<(JunctionId, JunctionId, u32)>()
  pages.each_page((_, content) => if content is :junctions(list) {
    for junction in list {
      for road in junction.roads { roads.push((junction.id, road.to, road.length)) }
    }
  })

  roads.sort()
  var text = ""
  for (from, to, length) in roads { text.add("{from} {to} {length}\n") }
  text
}

pub fn show(edit pages: Pool, id: JunctionId) -> Text {
  page = network.locate(edit pages, id)
  network.read_junction(edit pages, page, id, junction => {
    var text = "junction {id} on page {page}\n"
    for road in junction.roads {
      text.add("to {road.to} on page {road.page}, length {road.length}, trips {road.trips}\n")
    }

    for source in junction.sources { text.add("from {source}\n") }
    text
  })
}

pub fn route(edit pages: Pool, from: JunctionId, to: JunctionId) -> Text {
  found = routes.shortest(edit pages, from, to) else fail Refusal.no_route(from, to)
  """
    length: {found.length}
    junctions: {found.stops.map(stop => "{stop.id}").join(" ")}
    page crossings: {found.crossings()}
    pages searched: {found.pages_read}

    """
}

pub fn sample(edit pages: Pool, journeys: [Journey]) -> (Text, Counts) {
  (tally, counts) = traffic.sample(edit pages, journeys)
  report = """
    trips: {tally.trips}
    page crossings: {tally.crossings}
    trips with no route: {tally.trips_without_route}

    """
  (report, counts)
}

pub fn forget(edit pages: Pool, keep: Percent) -> (Text, NoRewrite) {
  traffic.forget(edit pages, keep)
  ("", NoRewrite {})
}

pub fn reorganize(edit pages: Pool) -> (Text, Moves) {
  (Outcome { trades, saved, before, after }, moves) = reorganization.run(edit pages)
  report = """
    trades: {trades}
    pages of junctions: {before.pages} -> {after.pages}
    roads between pages: {before.roads} -> {after.roads}
    sample crossings: {before.sampled()} -> {after.sampled()}
    weighted crossings: {before.weighted} -> {after.weighted}
    saved: {saved}

    """
  (report, moves)
}

pub fn shrink(edit pages: Pool) -> (Text, Shrinking) {
  shrunk = shrinking.run(edit pages)
  ("bytes: {pages.file_bytes()} -> {shrunk.file_bytes}\n", shrunk)
}

pub fn stats(pages: Pool) -> Text {
  counts = survey.of_store(pages)
  crossings = counts.crossings
  percent_full = if crossings.pages == 0 {
    0
  } else {
    100 * counts.bytes / (crossings.pages * pages.capacity())
  }

  """
    junctions: {counts.junctions}
    roads: {counts.roads}
    pages of junctions: {crossings.pages}, of {pages.page_size()} bytes, {percent_full}% full
    roads between pages: {crossings.roads}
    sample crossings: {crossings.sampled()}
    weighted crossings: {crossings.weighted}

    """
}

pub fn check(edit pages: Pool) -> Text {
  audit.check(edit pages)
  "ok\n"
}
