import system { FakeDisk }
import ./network
import ./towns { store_of, town }

with Fs, Disk, FileInfo, FileControl = FakeDisk.new()

test "with no route to stop at, a crew finds every distance that one core does" {
  roads = town(12, :varied, 1)
  var pages = store_of("store", roads), reader = SheetReader.new(512)
  stops = roads.map(road => Stop { id: road.to, page: network.locate(edit pages, road.to) })
  nowhere = Stop { id: 0, page: 0 }
  var alone = Search.new(pages.header.page_count), begun = Search.new(pages.header.page_count)
  _ = alone.run(stops[0], nowhere, 1000, page => reader.read(pages, page))
  _ = begun.run(stops[0], nowhere, 3, page => reader.read(pages, page))

  var shares = finish(begun, pages, nowhere, unreached, each(2, 3))
  for stop in stops {
    expected = alone.distance_to(stop, page => reader.read(pages, page))
    edit share = shares[share_of(stop.page, shares.size)]
    expect share.distance_to(stop, page => reader.read(pages, page)) == expected
  }
}
