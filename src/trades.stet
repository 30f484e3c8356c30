// Tries a trade between two pages of an atlas.
import ./atlas { Atlas }
import ./cuts { Group, Tie }
import ./lanes { Board }

// The junctions that each page ends up with, and how much that lowers the weighted crossings.
pub data Trade { left: List<u32>, right: List<u32>, saved: Int }

// Scratch space for one trade after another. `positions` has each junction's position in the group
// plus 1, or else 0.
pub type Trader {
  positions: List<u16>,
  members: List<u32> = [],
  group: Group = Group {},
  board: Board = Board(),
}

pub fn Trader.new(map: Atlas) -> Trader { Trader { positions: List.filled(map.ids.size, 0) } }

// Returns a better way for two pages to share their junctions, if one is found.
pub fn Trader.trade(edit self, map: Atlas, left: [u32], right: [u32], capacity: Int) -> Trade? {
  @members.clear()
  @members.extend(left)
  @members.extend(right)
  @gather(map)
  is_right = try @group.improve(edit @board, left.size, capacity)
  saved = try saving(@group, left.size, is_right, capacity)
  Trade {
    left: on_side(@members, is_right, false),
    right: on_side(@members, is_right, true),
    saved,
  }
}

simd fn Trader.gather(edit self, map: Atlas) {
  edit positions = @positions[..]
  var arc_count = 0
  @group.bytes.clear()
  for at, junction in @members {
    positions[junction] = u16(at + 1)
    @group.bytes.push(map.bytes[junction])
    arc_count += map.arcs_from(junction).size
    map.arcs.prefetch(map.arc_starts[junction])
  }

  // Every road is written down, and then counted only if it's a tie.
  @group.ties.grow_to(arc_count, Tie { from: 0, to: 0, weight: 0 })
  edit ties = @group.ties[..]
  var count = 0
  for from, junction in @members {
    for arc in map.arcs_from(junction) {
      to = u32(positions[arc.to])
      ties[count] = Tie { from: u32(from), to: to -% 1, weight: 1 + Int(arc.amount) }
      count += Int((to != 0) & (arc.to != junction))
    }
  }

  @group.ties.truncate(count)
  for junction in @members { positions[junction] = 0 }
}

spec fn cut_before(group: Group, left_count: Size) -> Int {
  group.ties.sum(tie => if (tie.from < left_count) != (tie.to < left_count) {
    tie.weight
  } else {
    0
  })
}

spec fn cut_after(group: Group, is_right: [Bool]) -> Int {
  group.ties.sum(tie => if is_right[tie.from] != is_right[tie.to] { tie.weight } else { 0 })
}

// Returns how much a division saves, unless it saves nothing or a side doesn't fit. It counts from
// the roads themselves, so nothing here trusts the search's own figures.
fn saving(group: Group, left_count: Size, is_right: [Bool], capacity: Int) -> Int? {
  tested claim if result is some(amount) {
    amount > 0 and amount == cut_before(group, left_count) - cut_after(group, is_right)
  }

  var saved = 0, left_bytes = 0, right_bytes = 0
  for tie in group.ties {
    was_cut = (tie.from < left_count) != (tie.to < left_count)
    saved += tie.weight * (Int(was_cut) - Int(is_right[tie.from] != is_right[tie.to]))
  }

  for at, bytes in group.bytes {
    left_bytes += if is_right[at] { 0 } else { bytes }
    right_bytes += if is_right[at] { bytes } else { 0 }
  }

  if saved > 0 and left_bytes <= capacity and right_bytes <= capacity { saved } else { none }
}

fn on_side(members: [u32], is_right: [Bool], side: Bool) -> List<u32> {
  var found = List<u32>()
  found.reserve_exact(is_right.count(each => each == side))
  for at, junction in members {
    if is_right[at] == side { found.push(junction) }
  }

  found
}
