// Finds, adds, removes and moves junctions and roads, keeping the directory and each road's page
// number true.
import io
import ./directory
import ./junctions { Junction, JunctionId, Page, PageNumber, Road }
import ./page_images { Damage, damage }
import ./pairs { Pair, Plan, Repacking }
import ./pool { Pool }

// Why a sound store can't do what was asked.
pub type Refusal =
  | no_junction(id: JunctionId)
  | no_road(from: JunctionId, to: JunctionId)
  | no_route(from: JunctionId, to: JunctionId)
  | too_many_roads(id: JunctionId)
  | too_many_trips(from: JunctionId, to: JunctionId)
  | road_is_loop(id: JunctionId)
  | junction_exists(id: JunctionId)
  | road_too_short(from: JunctionId, to: JunctionId, length: u32)
  | not_along_street(id: JunctionId)
  | road_exists(from: JunctionId, to: JunctionId)
  | road_too_long(from: JunctionId, to: JunctionId)

pub fn locate(edit pages: Pool, id: JunctionId) -> PageNumber {
  directory.find(edit pages, id) else fail Refusal.no_junction(id)
}

// For an id that came from the store itself.
pub fn locate_stored(edit pages: Pool, id: JunctionId) -> PageNumber {
  directory.find(edit pages, id) else fail Damage { detail: "the directory lacks junction {id}" }
}

pub fn read_page(edit pages: Pool, number: PageNumber) -> Page {
  pages.read_junctions(number, junctions => Page { number, junctions: copy junctions })
}

pub fn read_junction<T: Owned>(
  edit pages: Pool,
  page: PageNumber,
  id: JunctionId,
  look: fn(Junction) -> T,
) -> T {
  found = pages.read_junctions(page, list => list.first_where(each => each.id == id).map(look))
  found else fail damage(page, "lacks junction {id}")
}

pub fn edit_junction(edit pages: Pool, page: PageNumber, id: JunctionId) -> edit Junction
    fails io.Error | Damage {
  edit list = pages.edit_junctions(page)
  at = list.find_where(each => each.id == id) else fail damage(page, "lacks junction {id}")
  list[at]
}

// Adds a road and any end of it that's new. If the road is there already, only its length changes,
// and its trips if they're given.
pub fn set_road(
  edit pages: Pool,
  from: JunctionId,
  to: JunctionId,
  length: u32,
  trips: u32? = none,
) {
  add_if_new(edit pages, from, beside: to)
  add_if_new(edit pages, to, beside: from)
  edit start = edit_junction(edit pages, locate(edit pages, from), from)
  if edit start.roads.first_where(road => road.to == to) is some(road) {
    road.length = length
    road.trips = trips else road.trips
    return
  }

  // The far end grows first, since that may move it, and the road has to name its final page.
  grow(edit pages, to, (edit junction) => junction.sources.push(from))
  added = Road { to, page: locate(edit pages, to), length, trips: trips else 0 }
  grow(edit pages, from, (edit junction) => junction.roads.push(added))
}

// A junction whose neighbor is new too goes beside the nearest id, rather than on a page of its
// own.
pub fn add_if_new(edit pages: Pool, id: JunctionId, beside: JunctionId) {
  if directory.find(edit pages, id) is not none { return }

  page = directory.find(edit pages, beside)
    else directory.nearest(edit pages, id)?.page
    else pages.allocate(:junctions([]))
  pages.edit_junctions(page).push(Junction { id })
  directory.put(edit pages, id, page)
  split_if_overfull(edit pages, page)
}

fn grow(edit pages: Pool, id: JunctionId, change: fn(edit Junction)) {
  capacity = pages.capacity()
  page = locate(edit pages, id)
  edit junction = edit_junction(edit pages, page, id)
  change(edit junction)
  if junction.bytes() > capacity { fail Refusal.too_many_roads(id) }
  split_if_overfull(edit pages, page)
}

fn split_if_overfull(edit pages: Pool, number: PageNumber) {
  capacity = pages.capacity()
  if pages.read_junctions(number, list => list.sum(each => each.bytes())) <= capacity { return }

  spare = Page { number: pages.allocate(:junctions([])) }
  before = Pair { left: read_page(edit pages, number), right: spare }
  store_repacking(edit pages, before, pairs.split(before.left, spare.number, capacity))
}

spec fn is_stored(pages: Pool, page: Page) -> Bool {
  page.junctions.size == 0 or pages.to_save(page.number) == page.junctions
}

// The page will be saved, and each of its roads into the pair names the page that the plan gives.
spec fn is_mended(pages: Pool, plan: Plan, number: PageNumber) -> Bool {
  pages.to_save(number) is some(list) and every junction in list {
    every road in junction.roads {
      if road.page == plan.left or road.page == plan.right { road.page == plan.home_of(road.to) }
    }
  }
}

spec fn was_entered(plan: Plan, id: JunctionId) -> Bool {
  any directory.put(_, entered, page) returned _ { entered == id and page == plan.home_of(id) }
}

// Replaces a pair of pages, and mends all that pointed to the junctions that moved.
pub fn store_repacking(edit pages: Pool, before: Pair, take repacking: Repacking) {
  spec given = old repacking

  // Both pages are stored.
  claim if succeeds and given.after.left.number != given.after.right.number {
    is_stored(pages, given.after.left) and is_stored(pages, given.after.right)
  }

  // The directory is told where each junction has moved to.
  claim if succeeds {
    every junction in moved_by(given.plan, before) { was_entered(given.plan, junction.id) }
  }

  // Wherever the directory says that one of such a junction's sources is, that page is mended.
  claim if succeeds {
    every junction in moved_by(given.plan, before) {
      every source in junction.sources {
        any locate_stored(_, id) returned page {
          id == source and (given.after.has_page(page) or is_mended(pages, given.plan, page))
        }
      }
    }
  }

  Repacking { plan, after } = take repacking
  moved = moved_by(plan, before)
  enter_moves(edit pages, plan, moved)
  others = source_pages(edit pages, moved).filter(number => not after.has_page(number))
  for at, number in others {
    invariant every done in others[..at] { is_mended(pages, plan, done) }

    mend(edit pages, plan, number)
  }

  store_page(edit pages, after.left)
  store_page(edit pages, after.right)
}

fn moved_by(plan: Plan, before: Pair) -> List<Junction> {
  claim every each in before.left.junctions {
    result.has(each) or plan.home_of(each.id) == plan.left
  }

  claim every each in before.right.junctions {
    result.has(each) or plan.home_of(each.id) == plan.right
  }

  before.left.junctions.filter(each => plan.home_of(each.id) != plan.left)
    + before.right.junctions.filter(each => plan.home_of(each.id) != plan.right)
}

fn enter_moves(edit pages: Pool, plan: Plan, moved: [Junction]) {
  claim if succeeds {
    every junction in moved { was_entered(plan, junction.id) }
  }

  for junction in moved {
    directory.put(edit pages, junction.id, plan.home_of(junction.id))
  }
}

spec fn has_page_of(found: [PageNumber], source: JunctionId) -> Bool {
  any locate_stored(_, id) returned page { id == source and found.has(page) }
}

fn source_pages(edit pages: Pool, moved: [Junction]) -> List<PageNumber> {
  claim if succeeds {
    every junction in moved {
      every source in junction.sources { has_page_of(result, source) }
    }
  }

  var found = List<PageNumber>()
  for junction in moved {
    for source in junction.sources { found.push_unique(locate_stored(edit pages, source)) }
  }

  found
}

spec fn keeps_others(before: Pool, after: Pool, number: PageNumber) -> Bool {
  every other: PageNumber {
    if other != number and before.to_save(other) is some(list) { after.to_save(other) == list }
  }
}

fn mend(edit pages: Pool, plan: Plan, number: PageNumber) {
  claim if succeeds {
    is_mended(pages, plan, number) and keeps_others(old pages, pages, number)
  }

  claim if succeeds {
    any read_page(_, asked) returned page {
      asked == number and pages.to_save(number) == plan.mended_page(page).junctions
    }
  }

  mended = plan.mended_page(read_page(edit pages, number))
  pages.put(number, :junctions(take mended.junctions))
}

fn store_page(edit pages: Pool, take page: Page) {
  claim is_stored(pages, old page) and keeps_others(old pages, pages, old page.number)

  Page { number, junctions } = take page
  if junctions.is_empty() { pages.free(number) } else { pages.put(number, :junctions(junctions)) }
}

// The road's junctions stay, even if it was their last.
pub fn remove_road(edit pages: Pool, from: JunctionId, to: JunctionId) {
  if not try_unlink(edit pages, locate(edit pages, from), from, to) {
    fail Refusal.no_road(from, to)
  }
}

// Removes the junction, and every road to or from it.
pub fn remove_junction(edit pages: Pool, id: JunctionId) {
  number = locate(edit pages, id)
  junction = read_junction(edit pages, number, id, found => copy found)
  roads = junction.roads.map(road => (id, road.to))
    + junction.sources.filter(source => source != id).map(source => (source, id))
  for (from, to) in roads {
    home = locate_stored(edit pages, from)
    if not try_unlink(edit pages, home, from, to) { fail damage(home, "lacks road {from} {to}") }
  }

  var page = read_page(edit pages, number)
  page.junctions.retain(each => each.id != id)
  store_page(edit pages, page)
  directory.remove(edit pages, id)
}

// Returns false if there's no such road.
fn try_unlink(edit pages: Pool, home: PageNumber, from: JunctionId, to: JunctionId) -> Bool {
  edit roads = edit_junction(edit pages, home, from).roads
  at = roads.find_where(road => road.to == to) else return false
  removed = roads.remove(at)
  edit_junction(edit pages, removed.page, to).sources.retain(source => source != from)
  true
}
