test "the pages in use fill the start of the file, and only those past its new end move" (
  is_free: List<Bool>,
) {
  pages = List.filled_by(is_free.size, page => u32(page))
  in_use = pages.filter(page => not is_free[page])
  Renumbering { origins, homes } =
    Renumbering(u32(pages.size), Set.of(pages.filter(page => is_free[page])))

  expect origins.sorted() == in_use
  for page in pages {
    expect homes[page] == origins.find(page).map(at => u32(at))
    if page < in_use.size and not is_free[page] { expect homes[page] == page }
  }
}

// Pages 3 and 5 of seven are free, so page 6 becomes page 3.
fn sample() -> Renumbering { Renumbering(7, Set.of([u32(3), 5])) }

// Every other number is 6 too, and has to stay so.
fn pages_that_name(page: PageNumber) -> List<Content> {
  roads: List<Road> = [Road { to: 6, page, length: 6, trips: 6 }]
  entries: List<Entry> = [Entry { id: 6, page }]
  [
    :junctions([Junction { id: 6, roads, sources: [6] }]),
    :directory(Node { level: 0, entries }),
    :directory(Node { level: 6, entries }),
  ]
}

test "roads, leaves and branches follow a page that moves" {
  expect pages_that_name(6).map(content => sample().mended(content)) == pages_that_name(3)
  expect pages_that_name(4).map(content => sample().mended(content)) == pages_that_name(4)
}

test "a link to a page that isn't in use is noticed" {
  for content in pages_that_name(each(3, 5, 7)) {
    expect sample().mended(content) fails page_images.Damage { .. }
  }
}
