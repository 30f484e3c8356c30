// Gives the pages in use numbers with no gaps, and mends the page numbers that they hold.
import ./junctions { Junction, PageNumber, Road, crossings_from }
import ./layout { Content, Entry, Node }
import ./page_images { damage }
import ./pairs { on_map }

// `origins` has each page's old number, by its new one. `homes` has the new by the old, and none
// for a free page.
pub type Renumbering {
  pub readonly origins: List<PageNumber>,
  pub readonly homes: List<PageNumber?>,
}
  // Each list undoes the other, so no page is doubled, and no two get the same number.
  claim every home, origin in @origins {
    origin < @homes.size and @homes[origin] is some(at) and at == home
  }
  claim every origin, home in @homes {
    if home is some(at) { at < @origins.size and @origins[at] == origin }
  }

// The last pages fill the gaps, so that few of them move.
pub fn Renumbering.new(page_count: PageNumber, free: Set<PageNumber>) -> Renumbering {
  // Every free page is dropped, and no other.
  claim result.homes.size == page_count
  claim every page in 0..page_count { (result.homes[page] is none) == free.has(u32(page)) }

  var origins = List.filled_by(page_count, page => u32(page))
  for page in reverse 0..page_count {
    invariant page <= origins.size <= page_count and origins.all_distinct(each => each)
    invariant every at, origin in origins {
      if at < page { origin == at } else { page <= origin < page_count and not free.has(origin) }
    }

    invariant every done in page..page_count { free.has(u32(done)) or origins.has(u32(done)) }

    if free.has(page) { _ = origins.swap_remove(page) }
  }

  var homes = List<PageNumber?>.filled(page_count, none)
  for home, origin in origins { homes[origin] = u32(home) }
  Renumbering { origins, homes }
}

fn Renumbering.home_of(self, page: PageNumber) -> PageNumber {
  if page < @homes.size and @homes[page] is some(home) { return home }
  fail damage(page, "isn't in use, but another page leads to it")
}

// It's the same junction, and each road leads to what has become of its old page.
spec fn Renumbering.keeps_junction(self, before: Junction, after: Junction) -> Bool {
  on_map(after) == on_map(before)
    and after.roads.size == before.roads.size
    and every k, road in after.roads { @origins.get(road.page) == before.roads[k].page }
}

pub spec fn Renumbering.keeps(self, before: Content, after: Content) -> Bool {
  match before {
    :junctions(list) => after is :junctions(mended)
      and mended.size == list.size
      and every k, junction in list { @keeps_junction(junction, mended[k]) }
    :directory(node) => after is :directory(mended)
      and mended.level == node.level
      and mended.entries.size == node.entries.size
      and every k, entry in mended.entries {
        entry.id == node.entries[k].id and @origins.get(entry.page) == node.entries[k].page
      }
    :header(_) | :free(_) => after == before
  }
}

// No road starts or stops crossing between pages.
pub proof fn crossings_stay(
  renumbering: Renumbering,
  home: PageNumber,
  before: Junction,
  after: Junction,
) {
  require home < renumbering.origins.size, renumbering.keeps_junction(before, after)
  claim crossings_from(after, home) == crossings_from(before, renumbering.origins[home])
}

pub fn Renumbering.mended(self, content: Content) -> Content {
  claim if succeeds { @keeps(content, result) }

  match content {
    :junctions(list) => :junctions(list.map(junction => @mended_junction(junction)))
    :directory(node) => :directory(Node {
      level: node.level,
      entries: node.entries.map(entry => Entry { ..entry, page: @home_of(entry.page) }),
    })
    :header(_) | :free(_) => content
  }
}

fn Renumbering.mended_junction(self, junction: Junction) -> Junction {
  claim if succeeds { @keeps_junction(junction, result) }

  Junction {
    ..junction,
    roads: junction.roads.map(road => Road { ..road, page: @home_of(road.page) }),
  }
}
