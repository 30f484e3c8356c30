import system { FakeDisk }
import ./listings { ListedRoad }
import ./model { Id, apply_rewrite, contents }
import ./network { Refusal }
import ./plain_loading
import ./towns { store_of, town }

with Fs, Disk, FileInfo, FileControl = FakeDisk.new()

// Imports each list in turn.
fn expect_plain_pages(imports: [List<ListedRoad>], page_size: Int = 512) {
  var fast = store_of("fast", [], page_size), plain = store_of("plain", [], page_size)
  for roads in imports {
    rest = add_all(edit fast, RoadList.of(roads))
    apply_rewrite(edit fast, rest)
    plain_loading.add_all(edit plain, roads)
    expect contents(fast) == contents(plain)
  }
}

fn road(from: Int, to: Int) -> ListedRoad { ListedRoad { from: u64(from), to: u64(to), length: 1 } }

test "any imports make just the pages that the plain form makes" (
  imports: List<List<(Id, Id, u8)>>,
) {
  expect_plain_pages(imports.map(roads => roads.map(((from, to, length)) => ListedRoad {
    from,
    to,
    length,
  })))
}

test "so does a town, with a directory of up to three levels" {
  set_time_limit(120s)
  (side, page_size) = each((44, 512), (24, 4096))
  expect_plain_pages([town(side, :varied, 1)], page_size)
}

test "so does any town, whose roads are dealt out in several portions" (seed: u32) {
  expect_plain_pages([town(16, :varied, seed)])
}

test "so do many islands, which go beside the nearest ids" {
  step = each(1, 997, 1 << 50)
  expect_plain_pages([
    List.filled_by(400, at => road(at * 613 % 1009 * step, (at * 613 + at % 3) % 1009 * step)),
  ])
}

test "so do hubs that nearly fill a page, and one road more is refused" {
  hubs = List.filled_by(24, at => road(100, at)) + List.filled_by(61, at => road(at, 200))
  expect_plain_pages([hubs])

  (extra, refused) = each((road(100, 50), u64(100)), (road(70, 200), u64(200)))
  var pages = store_of("store", [])
  _ = add_all(edit pages, RoadList.of(hubs + [extra])) catch Refusal(refusal) {
    expect refusal == :too_many_roads(refused)
    return
  }

  panic("the import wasn't refused")
}
