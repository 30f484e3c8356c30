import system { FakeDisk }
import ./audit
import ./listings { Journey }
import ./model { Edit, Id, Model, apply_rewrite, contents, count_sample, new_pool }
import ./network
import ./plain_reorganization
import ./routes
import ./survey
import ./towns { some_ends, store_of, town }
import ./traffic

with Fs, Disk, FileInfo, FileControl = FakeDisk.new()

fn reorganize(edit pages: Pool) -> Outcome {
  (outcome, moves) = run(edit pages)
  apply_rewrite(edit pages, moves)
  outcome
}

fn stops_from(edit pages: Pool, from: u64, ends: Set<u64>) -> List<List<u64>?> {
  ends.map(
    to => routes.shortest(edit pages, from, to).map(route => route.stops.map(stop => stop.id))
  )
}

test "the saving is real, and the map and its routes stay the same" (
  edits: List<Edit>,
  wishes: List<(Id, Id, u16)>,
) {
  var pages = new_pool(), expected = Model {}
  for change in edits { expected.apply(edit pages, change) }
  for (from, to, trips) in wishes {
    if expected.ids.has(from) and expected.ids.has(to) {
      _ = count_sample(edit pages, [Journey { from, to, trips }])
    }
  }

  routes_before = expected.ids.map(from => stops_from(edit pages, from, expected.ids))
  before = survey.of_store(pages).crossings.weighted
  outcome = reorganize(edit pages)

  expect survey.of_store(pages).crossings.weighted == before - outcome.saved
  expect outcome.saved >= outcome.trades
  expect expected.ids.map(from => stops_from(edit pages, from, expected.ids)) == routes_before
  expected.expect_same(edit pages)
  audit.check(edit pages)
  expect reorganize(edit pages).trades == 0
}

// A two-way grid of 8 by 8 junctions, numbered row by row.
fn grid() -> Pool {
  var pages = new_pool()
  for id in u64(0)..64 {
    for next in [id + 1, id + 8] {
      if next >= 64 or (next == id + 1 and next % 8 == 0) { continue }
      network.set_road(edit pages, id, next, 1)
      network.set_road(edit pages, next, id, 1)
    }
  }

  pages
}

test "pages follow the traffic when it changes direction" {
  var pages = grid()
  rows = List.filled_by(8, row => Journey { from: u64(8 * row), to: u64(8 * row + 7), trips: 100 })
  columns = List.filled_by(8, at => Journey { from: u64(at), to: u64(56 + at), trips: 100 })
  for journeys in [rows, columns, rows] {
    traffic.forget(edit pages, 0)
    before = count_sample(edit pages, journeys).crossings
    _ = reorganize(edit pages)
    expect count_sample(edit pages, journeys).crossings < before * 2 / 3
    audit.check(edit pages)
  }
}

test "pages that removals have thinned are merged, and freed" {
  var pages = grid()
  for id in u64(8)..64 { network.remove_junction(edit pages, id) }
  network.remove_junction(edit pages, 7)
  expect survey.of_store(pages).crossings.pages > 1

  _ = reorganize(edit pages)
  expect survey.of_store(pages).crossings.pages == 1
  audit.check(edit pages)
}

fn expect_same_as_plain(edit fast: Pool, edit plain: Pool) {
  before = survey.of_store(plain).crossings
  expected = plain_reorganization.run(edit plain)
  after = survey.of_store(plain).crossings
  expect reorganize(edit fast)
    == Outcome { trades: expected.trades, saved: expected.saved, before, after }
  expect contents(fast) == contents(plain)
}

test "a town is reorganized into just the pages that the plain form makes" {
  set_time_limit(120s)
  (side, page_size) = each((20, 512), (24, 2048))
  most_trips: u64 = each(9, 1 << 26)
  roads = town(side, :varied, side)
  var fast = store_of("fast", roads, page_size), plain = store_of("plain", roads, page_size)
  journeys =
    some_ends(roads, 20, 1).map(((from, to)) => Journey { from, to, trips: u32(to % most_trips) })
  expect count_sample(edit fast, journeys) == count_sample(edit plain, journeys)
  expect_same_as_plain(edit fast, edit plain)
}

test "so is any town" (seed: u32) {
  roads = town(10, :varied, seed)
  var fast = store_of("fast", roads), plain = store_of("plain", roads)
  journeys = some_ends(roads, 10, seed).map(((from, to)) => Journey { from, to, trips: 3 })
  expect count_sample(edit fast, journeys) == count_sample(edit plain, journeys)
  expect_same_as_plain(edit fast, edit plain)
}

test "so is any small map" (edits: List<Edit>) {
  var fast = store_of("fast", []), plain = store_of("plain", []), a = Model {}, b = Model {}
  for change in edits {
    a.apply(edit fast, change)
    b.apply(edit plain, change)
  }

  expect_same_as_plain(edit fast, edit plain)
}

test "so is a town whose two-way streets have more trips than one count can hold" {
  roads = town(10, :varied, 2)
  var stores = [store_of("fast", roads), store_of("plain", roads)]
  for edit pages in stores {
    for listed in roads {
      page = network.locate(edit pages, listed.from)
      for edit road in network.edit_junction(edit pages, page, listed.from).roads {
        road.trips = [0, (1 << 31) - 1, 1 << 31, u32.max_value()][Int((road.to >> 40) % 4)]
      }
    }
  }

  stores.edit_two(0, 1, (edit fast, edit plain) => expect_same_as_plain(edit fast, edit plain))
}
