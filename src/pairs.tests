import ./sketches { Sketch, SmallId, junctions_of, two_towns }

fn Page.ids(self) -> List<JunctionId> { @junctions.map(junction => junction.id) }

// Every road has to name the page that its junction is on.
fn expect_true_roads(pair: Pair) {
  for junction in pair.left.junctions + pair.right.junctions {
    for road in junction.roads {
      home = if pair.left.ids().has(road.to) { pair.left } else { pair.right }
      expect road.page == home.number and home.ids().has(road.to)
    }
  }
}

test "a full page is split between its two towns" {
  after = split(Page { number: 0, junctions: two_towns() }, 1, 700).after
  expect [after.left.ids(), after.right.ids()].sorted() == [[0, 2, 4, 6, 8], [1, 3, 5, 7, 9]]
  expect after.left.crossings() + after.right.crossings() == 1
  expect_true_roads(after)
}

test "a junction that nearly fills a page gets one to itself" {
  hub = Junction { id: 2, sources: List.filled_by(60, at => u64(100 + at)) }
  page = Page { number: 0, junctions: [Junction { id: 1 }, hub, Junction { id: 3 }] }
  after = split(page, 1, 500).after
  expect after.left.ids() == [1, 3] and after.right.ids() == [2]
}

test "any page that one junction overfilled can be split" (roads: List<Sketch>, grown: SmallId) {
  page = Page { number: 0, junctions: junctions_of(roads) }
  grown_bytes = page.junctions[Int(grown)].bytes()
  capacity = max(page.bytes() - grown_bytes, grown_bytes)
  after = split(page, 1, capacity).after
  expect after.fits(capacity)
  expect (after.left.ids() + after.right.ids()).sorted() == page.ids()
  expect_true_roads(after)
}

// The two towns on pages 0 and 1, with the junctions 8 and 9 each among the wrong town's.
fn muddled_towns() -> Pair {
  one_page = Pair { left: Page { number: 0, junctions: two_towns() }, right: Page { number: 1 } }
  repack(one_page, Set.of([1, 3, 5, 7, 8])).after
}

test "a trade puts strays back with their towns, and then there's no better one" {
  after = (try trade(muddled_towns(), 360)).after
  expect after.left.ids() == [0, 2, 4, 6, 8] and after.crossings() == 1
  expect_true_roads(after)
  expect trade(after, 360) is none
}

test "a proposal is refused if it ties, is worse or doesn't fit" {
  pair = muddled_towns()
  proposals: List<List<JunctionId>> = [[0, 2, 4, 6, 9], [1, 3, 4, 6, 8], []]
  for goes_right in proposals {
    expect accept_if_better(pair, repack(pair, Set.of(goes_right)), 500) is none
  }

  expect accept_if_better(pair, repack(pair, Set()), 1000) is not none
}
