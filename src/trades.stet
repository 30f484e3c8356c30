// Tries a trade between two pages of an atlas.
import ./atlas { Atlas }
import ./cuts { Group, Tie }
import ./junctions { PageNumber }
import ./lanes { Board }

// A tie from a member of a page to a junction on another.
pub data Exit { from: u16, to: u32, trips: u32 }

// What a page has now, ready to be put in a group. A tie between two pages is on just one of them.
pub data Holding {
  members: List<u32> = [],
  bytes: List<u16> = [],
  ties: List<Tie> = [],
  exits: List<Exit> = [],
}

// What each page ends up with, and how much that lowers the weighted crossings.
pub data Trade { left: Holding, right: Holding, saved: Int }

// The two roads of a two-way street make one tie, if its trips fit.
pub fn Holding.of(map: Atlas, page: PageNumber) -> Holding {
  (first, end) = (map.page_starts[page], map.page_starts[Int(page) + 1])
  var holding = Holding {
    members: List.filled_by(end - first, at => first + u32(at)),
    bytes: copy map.bytes[first..end],
  }

  holding.ties.reserve_exact(map.arc_starts[end] - map.arc_starts[first])
  for junction in first..end {
    for arc in map.arcs_from(junction) {
      var both = Int.max_value()
      for back in map.arcs_from(arc.to) {
        both = if back.to == junction { Int(arc.amount) + back.amount + 1 } else { both }
      }

      if arc.to == junction or (arc.to < junction and both <= u32.max_value()) { continue }

      (from, trips) = (u16(junction - first), u32.of(both) else arc.amount)
      if first <= arc.to < end {
        holding.ties.push(Tie { from, to: u16(arc.to - first), trips })
      } else {
        holding.exits.push(Exit { from, to: arc.to, trips })
      }
    }
  }

  holding.ties.shrink_to_fit()
  holding
}

pub inline fn Holding.prefetch(self) {
  for line in 0..3 { @members.prefetch(16 * line) }
  for line in 0..2 { @bytes.prefetch(32 * line) }
  for line in 0..7 { @ties.prefetch(8 * line) }
  for line in 0..2 { @exits.prefetch(5 * line) }
}

// Scratch space for one trade after another. It holds two pages as one, with `exits` to other
// pages.
pub type Trader {
  members: List<u32> = [],
  group: Group = Group {},
  exits: List<Exit> = [],
  board: Board = Board(),
  positions: List<u16> = [],
}

pub fn Trader.new() -> Trader { Trader {} }

// Returns a better way for two pages to share their junctions, if one is found.
pub fn Trader.trade(edit self, left: Holding, right: Holding, capacity: Int) -> Trade? {
  @join(left, right)
  is_right = try @group.improve(edit @board, left.members.size, capacity)
  saved = try saving(@group, left.members.size, is_right, capacity)
  (new_left, new_right) = @divide(is_right)
  Trade { left: new_left, right: new_right, saved }
}

simd fn Trader.join(edit self, left: Holding, right: Holding) {
  @members.clear()
  @group.bytes.clear()
  @group.ties.clear()
  @exits.clear()
  @add(left, 0, right, u16(left.members.size))
  @add(right, u16(left.members.size), left, 0)
}

inline fn Trader.add(edit self, page: Holding, first: u16, other: Holding, others_first: u16) {
  @members.extend(page.members)
  @group.bytes.extend(page.bytes)
  @group.ties.extend(page.ties)
  if first > 0 {
    for edit tie in @group.ties.last_items(page.ties.size) {
      tie = Tie { ..tie, from: first + tie.from, to: first + tie.to }
    }
  }

  for exit in page.exits {
    from = first + exit.from
    if position_of(exit.to, other.members) is some(at) {
      @group.ties.push(Tie { from, to: others_first + at, trips: exit.trips })
    } else {
      @exits.push(Exit { ..exit, from })
    }
  }
}

// Like `find`, but it always looks at them all, which is faster than a branch that's hard to
// predict.
inline fn position_of(junction: u32, members: [u32]) -> u16? {
  var found: u32 = 0
  for at, member in members {
    found |= if member == junction { u32.wrap(at) +% 1 } else { 0 }
  }

  if found == 0 { none } else { u16(found - 1) }
}

fn Trader.divide(edit self, is_right: [Bool]) -> (Holding, Holding) {
  var sides = [Holding {}, Holding {}], tie_counts = [0, 0]
  right_count = is_right.sum(each => Int(each))
  for tie in @group.ties { tie_counts[Int(is_right[tie.from])] += 1 }
  for side, count in [is_right.size - right_count, right_count] {
    sides[side].members.reserve_exact(count)
    sides[side].bytes.reserve_exact(count)
    sides[side].ties.reserve_exact(tie_counts[side])
  }

  @positions.clear()
  for at, junction in @members {
    edit side = sides[Int(is_right[at])]
    @positions.push(u16(side.members.size))
    side.members.push(junction)
    side.bytes.push(@group.bytes[at])
  }

  for Tie { from, to, trips } in @group.ties {
    edit side = sides[Int(is_right[from])]
    if is_right[from] == is_right[to] {
      side.ties.push(Tie { from: @positions[from], to: @positions[to], trips })
    } else {
      side.exits.push(Exit { from: @positions[from], to: @members[to], trips })
    }
  }

  for exit in @exits {
    sides[Int(is_right[exit.from])].exits.push(Exit { ..exit, from: @positions[exit.from] })
  }

  (replace(edit sides[0], Holding {}), replace(edit sides[1], Holding {}))
}

spec fn cut_before(group: Group, left_count: Size) -> Int {
  group.ties.sum(tie => if (tie.from < left_count) != (tie.to < left_count) {
    tie.weight()
  } else {
    0
  })
}

spec fn cut_after(group: Group, is_right: [Bool]) -> Int {
  group.ties.sum(tie => if is_right[tie.from] != is_right[tie.to] { tie.weight() } else { 0 })
}

spec fn bytes_on(group: Group, is_right: [Bool], side: Bool) -> Int {
  range_list(0, group.bytes.size)
    .sum(at => if is_right[at] == side { Int(group.bytes[at]) } else { 0 })
}

// Returns how much a division saves, unless it saves nothing or a side doesn't fit. It counts from
// the roads themselves, so nothing here trusts the search's own figures.
fn saving(group: Group, left_count: Size, is_right: [Bool], capacity: Int) -> Int? {
  claim if result is some(amount) {
    amount > 0 and amount == cut_before(group, left_count) - cut_after(group, is_right)
  }

  claim if result is not none {
    bytes_on(group, is_right, false) <= capacity and bytes_on(group, is_right, true) <= capacity
  }

  var saved = 0, left_bytes = 0, right_bytes = 0
  for tie in group.ties {
    was_cut = (tie.from < left_count) != (tie.to < left_count)
    saved += tie.weight() * (Int(was_cut) - Int(is_right[tie.from] != is_right[tie.to]))
  }

  for at, bytes in group.bytes {
    left_bytes += if is_right[at] { 0 } else { bytes }
    right_bytes += if is_right[at] { bytes } else { 0 }
  }

  if saved > 0 and left_bytes <= capacity and right_bytes <= capacity { saved } else { none }
}
