import system { FakeDisk }
import ./model { Edit, Model, new_pool }

with Fs, Disk, FileInfo, FileControl = FakeDisk.new()

test "every route is real, and as short as the model's" (edits: List<Edit>) {
  var pages = new_pool(), expected = Model {}
  for change in edits { expected.apply(edit pages, change) }
  for from in expected.ids {
    distances = expected.distances(from)
    for to in expected.ids {
      found = shortest(edit pages, from, to)
      expect found?.length == distances.get(to)
      route = found else continue

      ids = route.stops.map(stop => stop.id)
      var length = 0
      for at in 1..ids.size { length += expected.lengths[(ids[at - 1], ids[at])] }
      expect ids.first() == from and ids.last() == to and length == route.length
      for stop in route.stops { expect network.locate(edit pages, stop.id) == stop.page }
    }
  }
}

test "a long street crosses each page once, and a short trip reads just one" {
  var pages = new_pool()
  for from in u64(0)..100 {
    network.set_road(edit pages, from, from + 1, u32.max_value())
  }

  route = try shortest(edit pages, 0, 100)
  expect route.length == 100 * 4_294_967_295
  expect route.pages_read > 8 and route.crossings() == route.pages_read - 1
  expect shortest(edit pages, 0, 1)?.pages_read == 1
}
