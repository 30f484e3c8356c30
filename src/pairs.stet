// Shares junctions between two pages. Edits split pages here. A reorganization and a store's first
// import have faster forms, which tests compare with these.
import ./cuts
import ./junctions { Junction, JunctionId, Page, PageNumber, Road, crossings_of }

pub data Pair { left: Page, right: Page }

// Which of the junctions on two pages end up on the right one. The rest end up on the left.
pub data Plan { left: PageNumber, right: PageNumber, goes_right: Set<JunctionId> }

// A pair's new contents. The plan says how to mend the roads that come to it from other pages.
pub data Repacking { plan: Plan, after: Pair }

// A junction as the map knows it, with nothing about where its neighbors are stored.
pub spec fn on_map(junction: Junction) -> Junction {
  Junction { ..junction, roads: junction.roads.map(road => Road { ..road, page: 0 }) }
}

pub spec fn map_of(pair: Pair) -> [Junction] {
  (pair.left.junctions + pair.right.junctions).map(junction => on_map(junction))
}

pub spec fn leads_to(road: Road, page: Page) -> Bool {
  road.page == page.number and any junction in page.junctions { junction.id == road.to }
}

pub spec fn leads_into(road: Road, pair: Pair) -> Bool {
  leads_to(road, pair.left) or leads_to(road, pair.right)
}

pub spec fn keeps_map(before: Pair, after: Pair) -> Bool {
  is_permutation(map_of(after), map_of(before))
}

// Each of the pair's roads that names one of its two pages finds its junction there.
pub spec fn has_true_roads(pair: Pair) -> Bool {
  every junction in pair.left.junctions + pair.right.junctions {
    every road in junction.roads {
      if road.page == pair.left.number or road.page == pair.right.number { leads_into(road, pair) }
    }
  }
}

// No road within the pair goes astray, and nor does one from elsewhere once the plan has mended it.
pub spec fn keeps_roads_true(before: Pair, repacking: Repacking) -> Bool {
  Repacking { plan, after } = repacking
  after.left.number == before.left.number
    and after.right.number == before.right.number
    and (not has_true_roads(before) or has_true_roads(after))
    and every road: Road {
      if leads_into(road, before) { leads_into(plan.mended_road(road), after) }
    }
}

pub fn Plan.home_of(self, id: JunctionId) -> PageNumber {
  if @goes_right.has(id) { @right } else { @left }
}

pub fn Plan.mended_road(self, road: Road) -> Road {
  claim if road.page != @left and road.page != @right { result == road }

  if road.page == @left or road.page == @right {
    Road { ..road, page: @home_of(road.to) }
  } else {
    road
  }
}

fn Plan.mended_junction(self, junction: Junction) -> Junction {
  claim on_map(result) == on_map(junction)
  claim result.bytes() == junction.bytes()

  Junction { ..junction, roads: junction.roads.map(road => @mended_road(road)) }
}

// Mends a page that has roads into the pair.
pub fn Plan.mended_page(self, page: Page) -> Page {
  claim result.number == page.number and result.bytes() == page.bytes()
  claim result.junctions.map(each => on_map(each)) == page.junctions.map(each => on_map(each))
  claim every at, junction in page.junctions {
    result.junctions[at].roads == junction.roads.map(road => @mended_road(road))
  }

  // So what the pair saves is what the whole store saves.
  claim if page.number != @left and page.number != @right {
    crossings_of(result) == crossings_of(page)
  }

  Page { number: page.number, junctions: page.junctions.map(each => @mended_junction(each)) }
}

fn repack(pair: Pair, take goes_right: Set<JunctionId>) -> Repacking {
  claim keeps_map(pair, result.after)
  claim keeps_roads_true(pair, result)

  plan = Plan { left: pair.left.number, right: pair.right.number, goes_right }
  all = (pair.left.junctions + pair.right.junctions).map(each => plan.mended_junction(each))
  left = Page { number: plan.left, junctions: all.filter(each => not plan.goes_right.has(each.id)) }
  right = Page { number: plan.right, junctions: all.filter(each => plan.goes_right.has(each.id)) }

  prove all.map(each => on_map(each)) == map_of(pair)
  proof permutation_map(left.junctions + right.junctions, all, each => on_map(each))
  after = Pair { left, right }
  prove every road: Road {
    if leads_into(road, pair) { leads_into(plan.mended_road(road), after) }
  }

  prove if has_true_roads(pair) {
    every junction in all {
      every road in junction.roads {
        if road.page == plan.left or road.page == plan.right { leads_into(road, after) }
      }
    }
  }

  prove if has_true_roads(pair) { has_true_roads(after) }
  Repacking { plan, after }
}

pub fn Pair.has_page(self, number: PageNumber) -> Bool {
  number == @left.number or number == @right.number
}

fn Pair.fits(self, capacity: Int) -> Bool {
  @left.bytes() <= capacity and @right.bytes() <= capacity
}

pub fn Pair.crossings(self) -> Int {
  claim result == crossings_of(@left) + crossings_of(@right)

  @left.crossings() + @right.crossings()
}

// Returns a better way for two pages to share their junctions, if one is found. This is the plain
// form of `Trader.trade`, and only tests call it.
pub fn trade(pair: Pair, capacity: Size) -> Repacking? {
  claim if result is some(Repacking { after, .. }) {
    crossings_of(after.left) + crossings_of(after.right)
      < crossings_of(pair.left) + crossings_of(pair.right)
  }

  claim if result is some(Repacking { after, .. }) {
    after.left.bytes() <= capacity and after.right.bytes() <= capacity
  }

  claim if result is some(Repacking { after, .. }) { keeps_map(pair, after) }
  claim if result is some(repacking) { keeps_roads_true(pair, repacking) }

  goes_right = try cuts.improve(pair.left.junctions, pair.right.junctions, capacity)
  accept_if_better(pair, repack(pair, goes_right), capacity)
}

// Recounts from the pages themselves, so nothing here trusts the search's own figures.
fn accept_if_better(pair: Pair, take proposal: Repacking, capacity: Size) -> Repacking? {
  if proposal.after.fits(capacity) and proposal.after.crossings() < pair.crossings() {
    proposal
  } else {
    none
  }
}

// Divides an overfull page between itself and the empty page `spare`. It must have fitted until one
// of its junctions grew or arrived, and that junction must fit on a page alone.
pub fn split(page: Page, spare: PageNumber, capacity: Size) -> Repacking {
  claim result.after.left.bytes() <= capacity and result.after.right.bytes() <= capacity
  claim keeps_map(Pair { left: page, right: Page { number: spare } }, result.after)
  claim keeps_roads_true(Pair { left: page, right: Page { number: spare } }, result)

  limit = split_limit(page.bytes(), capacity)
  goes_right = cuts.bisect(page.junctions, limit) else largest_junction(page)
  repacking = repack(Pair { left: page, right: Page { number: spare } }, goes_right)
  if not repacking.after.fits(capacity) { panic("the page was too full to split in two") }
  repacking
}

// The most bytes for either half. The cheapest cut of all takes off one junction, and the page
// would soon be full again.
pub fn split_limit(bytes: Int, capacity: Size) -> Int { min(capacity, bytes * 3 / 5) }

// Moving this one always makes room, since it's at least as large as the one that overfilled the
// page.
fn largest_junction(page: Page) -> Set<JunctionId> {
  largest = page.junctions.max_by(junction => junction.bytes()) else panic("the page is empty")
  Set.of([largest.id])
}
