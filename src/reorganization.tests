import system { FakeDisk }
import ./audit
import ./listings { Journey }
import ./model { Edit, Id, Model, count_sample, new_pool }
import ./routes
import ./survey
import ./traffic

with Fs, Disk, FileInfo, FileControl = FakeDisk.new()

fn stops_from(edit pages: Pool, from: u64, ends: Set<u64>) -> List<List<u64>?> {
  ends.map(
    to => routes.shortest(edit pages, from, to).map(route => route.stops.map(stop => stop.id))
  )
}

test "the saving is real, and the map and its routes stay the same" (
  edits: List<Edit>,
  wishes: List<(Id, Id, u16)>,
) {
  var pages = new_pool(), expected = Model {}
  for change in edits { expected.apply(edit pages, change) }
  for (from, to, trips) in wishes {
    if expected.ids.has(from) and expected.ids.has(to) {
      _ = count_sample(edit pages, [Journey { from, to, trips }])
    }
  }

  routes_before = expected.ids.map(from => stops_from(edit pages, from, expected.ids))
  before = survey.of_store(pages).weighted_crossings
  outcome = run(edit pages)

  expect survey.of_store(pages).weighted_crossings == before - outcome.saved
  expect outcome.saved >= outcome.trades
  expect expected.ids.map(from => stops_from(edit pages, from, expected.ids)) == routes_before
  expected.expect_same(edit pages)
  audit.check(edit pages)
  expect run(edit pages) == Outcome {}
}

// A two-way grid of 8 by 8 junctions, numbered row by row.
fn grid() -> Pool {
  var pages = new_pool()
  for id in u64(0)..64 {
    for next in [id + 1, id + 8] {
      if next >= 64 or (next == id + 1 and next % 8 == 0) { continue }
      network.set_road(edit pages, id, next, 1)
      network.set_road(edit pages, next, id, 1)
    }
  }

  pages
}

test "pages follow the traffic when it changes direction" {
  var pages = grid()
  rows = List.filled_by(8, row => Journey { from: u64(8 * row), to: u64(8 * row + 7), trips: 100 })
  columns = List.filled_by(8, at => Journey { from: u64(at), to: u64(56 + at), trips: 100 })
  for journeys in [rows, columns, rows] {
    traffic.forget(edit pages, 0)
    before = count_sample(edit pages, journeys).crossings
    _ = run(edit pages)
    expect count_sample(edit pages, journeys).crossings < before * 2 / 3
    audit.check(edit pages)
  }
}

test "pages that removals have thinned are merged, and freed" {
  var pages = grid()
  for id in u64(8)..64 { network.remove_junction(edit pages, id) }
  network.remove_junction(edit pages, 7)
  expect survey.of_store(pages).pages > 1

  _ = run(edit pages)
  expect survey.of_store(pages).pages == 1
  audit.check(edit pages)
}
