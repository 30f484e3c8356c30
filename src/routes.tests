import io
import system { FakeDisk }
import ./model { Edit, Model, new_pool }
import ./towns { Lengths, some_ends, store_of, town }

with Fs, Disk, FileInfo, FileControl = FakeDisk.new()

test "every route is real, and as short as the model's" (edits: List<Edit>) {
  var pages = new_pool(), expected = Model {}
  for change in edits { expected.apply(edit pages, change) }
  for from in expected.ids {
    distances = expected.distances(from)
    for to in expected.ids {
      found = shortest(edit pages, from, to)
      expect found?.length == distances.get(to)
      route = found else continue

      ids = route.stops.map(stop => stop.id)
      var length = 0
      for at in 1..ids.size { length += expected.lengths[(ids[at - 1], ids[at])] }
      expect ids.first() == from and ids.last() == to and length == route.length
      for stop in route.stops { expect network.locate(edit pages, stop.id) == stop.page }
    }
  }
}

test "a long street crosses each page once, and a short trip reads just one" {
  var pages = new_pool()
  for from in u64(0)..100 {
    network.set_road(edit pages, from, from + 1, u32.max_value())
  }

  route = try shortest(edit pages, 0, 100)
  expect route.length == 100 * 4_294_967_295
  expect route.pages_read > 8 and route.crossings() == route.pages_read - 1
  expect shortest(edit pages, 0, 1)?.pages_read == 1
}

test "routes and their counts are the plain search's, even with ties" (edits: List<Edit>) {
  var pages = new_pool(), expected = Model {}
  for change in edits {
    expected.apply(edit pages, match change {
      :road(from, to, length) => :road(from, to, length % 3)
      :hub(id, length) => :hub(id, length % 3)
      else => change
    })
  }

  for from in expected.ids {
    for to in expected.ids {
      expect shortest(edit pages, from, to) == dijkstra.shortest(edit pages, from, to)
    }
  }
}

test "routes across a town are the plain search's" {
  lengths = each(Lengths.all)
  roads = town(30, lengths, 1)
  var pages = store_of("store", roads)
  for (from, to) in some_ends(roads, 40, 2) + [(roads[0].from, roads[0].from)] {
    expect shortest(edit pages, from, to) == dijkstra.shortest(edit pages, from, to)
  }
}

test "without roads of length 0, the plain search is never needed" {
  roads = town(12, each(Lengths.varied, Lengths.equal), 3)
  var pages = store_of("store", roads)
  for (from, to) in some_ends(roads, 40, 4) {
    (start, end) = (stop_at(edit pages, from), stop_at(edit pages, to))
    expect by_pages(edit pages, start, end) == dijkstra.shortest(edit pages, from, to)
  }
}

test "a damaged page fails the routes that depend on it, and no others" {
  roads = town(8, :varied, 5)
  _ = store_of("store", roads)
  page = each(3, 5, 9)
  Fs.files["store/pages"][512 * page + 100] ^= 1
  var pages = pool.open("store", :reading)
  for (from, to) in some_ends(roads, 60, 6) {
    plain = dijkstra.shortest(edit pages, from, to) catch Damage(_) {
      expect shortest(edit pages, from, to) fails Damage { .. }
      continue
    }

    expect shortest(edit pages, from, to) == plain
  }
}

test "a search that several cores finish finds the same" {
  roads = town(12, each(Lengths.varied, Lengths.few), 7)
  var pages = store_of("store", roads)
  (solo_pages, core_count) = (each(1, 10), each(1, 2, 5))
  for (from, to) in some_ends(roads, 10, 8) {
    (start, end) = (stop_at(edit pages, from), stop_at(edit pages, to))
    expect by_pages(edit pages, start, end, solo_pages, core_count)
      == dijkstra.shortest(edit pages, from, to)
  }
}

test "cores find the same in any order, and a failed read fails the search" {
  roads = town(7, :few, 9)
  var pages = store_of("store", roads)
  (start, end) = (stop_at(edit pages, roads[0].from), stop_at(edit pages, roads[1].to))
  plain = dijkstra.shortest(edit pages, start.id, end.id)
  simulate(() => {
    found = by_pages(edit pages, start, end, 1, 3) catch io.Error(_) { return }
    expect found == plain
  })
}

fn stop_at(edit pages: Pool, id: JunctionId) -> Stop {
  Stop { id, page: network.locate(edit pages, id) }
}

test "an end is cut off only if there's no route to it" {
  roads = town(8, :varied, 11)
  var pages = store_of("store", roads), cut_off = 0
  from = roads[0].from
  for road in roads {
    (start, end) = (stop_at(edit pages, from), stop_at(edit pages, road.from))
    answer = is_cut_off(edit pages, start, end)
    expect answer == (dijkstra.shortest(edit pages, from, road.from) is none)
    cut_off += Int(answer)
  }

  expect cut_off > 0
}

// Its searches come to enough pages to drop those behind them, and its long roads lead back there.
test "routes across any town are the plain search's, on any number of cores" (
  seed: u32,
  lengths: Lengths,
) {
  set_time_limit(120s)
  roads = town(24, lengths, seed)
  var pages = store_of("store", roads)
  for at, (from, to) in some_ends(roads, 12, seed) {
    (start, end) = (stop_at(edit pages, from), stop_at(edit pages, to))
    found = by_pages(edit pages, start, end, [1000, 1, 80][at % 3], 1 + at % 4) catch Tangled(_) {
      expect lengths.shortest == 0
      shortest(edit pages, from, to)
    }

    expect found == dijkstra.shortest(edit pages, from, to)
  }
}
