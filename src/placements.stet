// Which page each junction ends up on, after a reorganization or a store's first import.
import ./atlas { Atlas }
import ./junctions { JunctionId, PageNumber }

// `members` are by page, and `homes` by junction.
pub type Placement { pub readonly members: List<List<u32>>, pub readonly homes: List<PageNumber> }
  // Each junction is a member of just one page, once, and that's its home.
  claim are_at_home(@members, @homes)
  claim every junction, home in @homes { is_member(@members, home, junction) }

spec fn is_member(members: [List<u32>], page: Int, junction: Int) -> Bool {
  0 <= page < members.size and any member in members[page] { member == junction }
}

spec fn are_on(junctions: [u32], page: Int, homes: [PageNumber]) -> Bool {
  junctions.all_distinct(each => each)
    and every junction in junctions { junction < homes.size and homes[junction] == page }
}

spec fn are_at_home(members: [List<u32>], homes: [PageNumber]) -> Bool {
  every page, junctions in members { are_on(junctions, page, homes) }
}

pub fn Placement.empty() -> Placement {
  claim result.members.size == 0

  Placement { members: [], homes: [] }
}

// Returns none if a junction is lost, doubled or on another page than its home.
pub fn Placement.of(take members: List<List<u32>>, take homes: List<PageNumber>) -> Placement? {
  claim if result is some(placement) { placement.members == members and placement.homes == homes }

  var is_placed = List.filled(homes.size, false)
  for page, junctions in members {
    invariant every each, home in homes { not is_placed[each] or is_member(members, home, each) }

    for at, junction in junctions {
      invariant is_placed.size == homes.size and are_on(junctions[..at], page, homes)

      if homes[junction] != page or replace(edit is_placed[junction], true) { return none }
    }
  }

  if is_placed.has(false) { none } else { Placement { members, homes } }
}

test "a junction that's lost, doubled or on another page than its home is noticed" {
  homes: List<PageNumber> = [1, 0, 1]
  expect Placement.of([[1], [2, 0]], homes) is not none
  expect Placement.of([[1], [2]], homes) is none
  expect Placement.of([[1], [2, 0, 2]], homes) is none
  expect Placement.of([[1, 0], [2]], homes) is none
}

// A junction with this id ends up on this page.
pub spec fn Placement.puts(self, ids: [JunctionId], id: JunctionId, page: PageNumber) -> Bool {
  page < @members.size and any member in @members[page] { ids.get(member) == id }
}

spec fn Placement.stays(self, map: Atlas, junction: u32) -> Bool {
  junction < @homes.size and map.is_on(junction, @homes[junction])
}

// The page keeps its junctions, and none of their roads leads to one that moves.
pub spec fn Placement.leaves_alone(self, map: Atlas, page: Int) -> Bool {
  0 <= page < @members.size
    and map.has_page(page, @members[page])
    and every member in @members[page] {
      every arc in map.arcs_of(member) { @stays(map, arc.to) }
    }
}

pub fn Placement.changes(self, map: Atlas, page: Size) -> Bool {
  claim result == not @leaves_alone(map, page)

  (first, end) = (map.page_starts[page], map.page_starts[page + 1])
  if @members[page].size != Int(end) - first { return true }

  for at, member in @members[page] {
    if member != first + at { return true }

    for arc in map.arcs_from(member) {
      home = Int(@homes[arc.to])
      if not (map.page_starts[home] <= arc.to < map.page_starts[home + 1]) { return true }
    }
  }

  false
}

// The weight of a junction's roads that lead to other pages.
pub spec fn crossings_at(map: Atlas, homes: [PageNumber], junction: Int) -> Int {
  map.arcs_of(junction)
    .sum(arc => if homes.get(arc.to) == homes.get(junction) { 0 } else { 1 + arc.amount })
}
