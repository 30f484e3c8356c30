import system { FakeDisk }
import ./model { new_pool }
import ./network

with Fs, Disk, FileInfo, FileControl = FakeDisk.new()

type Flaw = too_short | too_long | wrong_start | wrong_end | gap | wrong_page | no_stops

test "a route is accepted, and each kind of flaw in it is noticed" {
  var pages = new_pool()
  for from in u64(0)..30 { network.set_road(edit pages, from, from + 1, 0) }
  var route = try dijkstra.shortest(edit pages, 0, 30)
  expect route.crossings() > 1 and check(pages, route, 0, 30)

  match each(Flaw.all) {
    :too_short => route.length -= 1
    :too_long => route.length += 1
    :wrong_start => _ = route.stops.remove(0)
    :wrong_end => _ = route.stops.pop()
    :gap => _ = route.stops.remove(each(1..30))
    :wrong_page => route.stops[30].page = route.stops[0].page
    :no_stops => route.stops.clear()
  }

  expect not check(pages, route, 0, 30)
}
