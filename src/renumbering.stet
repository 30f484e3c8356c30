// Gives the pages in use numbers with no gaps, and mends the page numbers that they hold.
import ./junctions { Junction, PageNumber, Road }
import ./layout { Content, Entry, Node }
import ./page_file { damage }

// `origins` has each page's old number, by its new one. `homes` has the new by the old, and none
// for a free page.
pub type Renumbering {
  pub readonly origins: List<PageNumber>,
  pub readonly homes: List<PageNumber?>,
}

// The last pages fill the gaps, so that few of them move.
pub fn Renumbering.new(page_count: PageNumber, free: Set<PageNumber>) -> Renumbering {
  var origins = List.filled_by(page_count, page => u32(page))
  for page in reverse 0..page_count {
    if free.has(page) { _ = origins.swap_remove(page) }
  }

  var homes = List<PageNumber?>.filled(page_count, none)
  for home, origin in origins { homes[origin] = u32(home) }
  Renumbering { origins, homes }
}

fn Renumbering.home_of(self, page: PageNumber) -> PageNumber {
  if page < @homes.size and @homes[page] is some(home) { return home }
  fail damage(page, "isn't in use, but another page leads to it")
}

pub fn Renumbering.mended(self, content: Content) -> Content {
  match content {
    :junctions(list) => :junctions(list.map(junction => @mended_junction(junction)))
    :directory(node) => :directory(Node {
      level: node.level,
      entries: node.entries.map(entry => Entry { ..entry, page: @home_of(entry.page) }),
    })
    :header(_) | :free(_) => content
  }
}

fn Renumbering.mended_junction(self, junction: Junction) -> Junction {
  Junction {
    ..junction,
    roads: junction.roads.map(road => Road { ..road, page: @home_of(road.page) }),
  }
}
