// Tries a trade between two pages of an atlas.
part trades/gathering, trades/joining, trades/dividing

import ./atlas { Arc, Atlas }
import ./cuts { Group, Tie }
import ./junctions { PageNumber }
import ./lanes { Board }

// A tie from a member of a page to a junction on another.
pub data Exit { from: u16, to: u32, trips: u32 }

// What a page has now, ready to be put in a group. A tie between two pages is on just one of them.
pub type Holding {
  pub readonly members: List<u32> = [],
  pub readonly bytes: List<u16> = [],
  pub readonly ties: List<Tie> = [],
  pub readonly exits: List<Exit> = [],
}
  claim @bytes.size == @members.size and are_within(@ties, @exits, @members.size)

spec fn are_within(ties: [Tie], exits: [Exit], count: Int) -> Bool {
  (every tie in ties { tie.from < count and tie.to < count })
    and every exit in exits { exit.from < count }
}

// A tie or an exit by the atlas's numbers for its ends, which don't depend on the pages.
data Link { from: u32, to: u32, trips: u32 }

spec fn member_at(members: [u32], at: u16) -> u32 { members.get(at) else 0 }

spec fn tie_links(members: [u32], ties: [Tie]) -> [Link] {
  ties.map(tie => Link {
    from: member_at(members, tie.from),
    to: member_at(members, tie.to),
    trips: tie.trips,
  })
}

spec fn exit_links(members: [u32], exits: [Exit]) -> [Link] {
  exits.map(exit => Link { from: member_at(members, exit.from), to: exit.to, trips: exit.trips })
}

spec fn copies(members: [u32], ties: [Tie], exits: [Exit], link: Link) -> Int {
  tie_links(members, ties).count_of(link) + exit_links(members, exits).count_of(link)
}

spec fn Holding.copies_of(self, link: Link) -> Int { copies(@members, @ties, @exits, link) }

// `sizes` has the bytes of each junction of the atlas.
spec fn have_sizes(members: [u32], bytes: [u16], sizes: [u16]) -> Bool {
  bytes.size == members.size and every at, member in members { sizes.get(member) == bytes[at] }
}

spec fn Holding.has_sizes(self, sizes: [u16]) -> Bool { have_sizes(@members, @bytes, sizes) }

spec fn all_leave(exits: [Exit], members: [u32]) -> Bool {
  every exit in exits { not members.has(exit.to) }
}

spec fn Holding.has_true_exits(self) -> Bool { all_leave(@exits, @members) }

spec fn are_distinct(members: [u32]) -> Bool { members.all_distinct(member => member) }
spec fn total_of(bytes: [u16]) -> Int { bytes.sum(each => Int(each)) }
spec fn weight_of(exits: [Exit]) -> Int { exits.sum(exit => 1 + exit.trips) }

pub fn Holding.into_members(take self) -> List<u32> { take @members }

// What each page ends up with, and how much that lowers the weighted crossings.
pub data Trade { left: Holding, right: Holding, saved: Int }

pub inline fn Holding.prefetch(self) {
  for line in 0..3 { @members.prefetch(16 * line) }
  for line in 0..2 { @bytes.prefetch(32 * line) }
  for line in 0..7 { @ties.prefetch(8 * line) }
  for line in 0..2 { @exits.prefetch(5 * line) }
}

// Scratch space for one trade after another. It holds two pages as one, with `exits` to other
// pages.
pub type Trader {
  members: List<u32> = [],
  group: Group = Group {},
  exits: List<Exit> = [],
  board: Board = Board(),
  positions: List<u16> = [],
}

pub fn Trader.new() -> Trader { Trader {} }

// Returns a better way for two pages to share their junctions, if one is found.
pub fn Trader.trade(edit self, left: Holding, right: Holding, capacity: Int) -> Trade? {
  // It lowers the weight of the ties that leave the two pages, by just what it says.
  claim if result is some(after) {
    after.saved > 0
      and weight_of(after.left.exits) + weight_of(after.right.exits)
        == weight_of(left.exits) + weight_of(right.exits) - after.saved
  }

  // An exit stays a real crossing, which never leads to a member of its own page.
  claim if result is some(after) and are_distinct(left.members + right.members) {
    if left.has_true_exits() and right.has_true_exits() {
      after.left.has_true_exits() and after.right.has_true_exits()
    }
  }

  // Both pages fit.
  claim if result is some(after) {
    total_of(after.left.bytes) <= capacity and total_of(after.right.bytes) <= capacity
  }

  // No junction is lost or doubled, and each keeps its size.
  claim if result is some(after) {
    is_permutation(after.left.members + after.right.members, left.members + right.members)
  }

  claim if result is some(after) {
    every sizes: List<u16> {
      if left.has_sizes(sizes) and right.has_sizes(sizes) {
        after.left.has_sizes(sizes) and after.right.has_sizes(sizes)
      }
    }
  }

  // No tie is lost or doubled, and each keeps its junctions and its trips.
  claim if result is some(after) {
    every link: Link {
      after.left.copies_of(link) + after.right.copies_of(link)
        == left.copies_of(link) + right.copies_of(link)
    }
  }

  @join(left, right)
  is_right = try @group.improve(edit @board, left.members.size, capacity)
  saved = try saving(@group, left.members.size, is_right, capacity)
  (new_left, new_right) = @divide(is_right)
  Trade { left: new_left, right: new_right, saved }
}

spec fn cut_before(ties: [Tie], left_count: Size) -> Int {
  ties.sum(tie => if (tie.from < left_count) != (tie.to < left_count) { 1 + tie.trips } else { 0 })
}

spec fn cut_after(ties: [Tie], is_right: [Bool]) -> Int {
  ties.sum(tie => if is_right.get(tie.from) != is_right.get(tie.to) { 1 + tie.trips } else { 0 })
}

spec fn bytes_on(bytes: [u16], is_right: [Bool], side: Bool) -> Int {
  range_list(0, bytes.size).sum(at => if is_right.get(at) == side { Int(bytes[at]) } else { 0 })
}

// Returns how much a division saves, unless it saves nothing or a side doesn't fit. It counts from
// the roads themselves, so nothing here trusts the search's own figures.
fn saving(group: Group, left_count: Size, is_right: [Bool], capacity: Int) -> Int? {
  claim if result is some(amount) {
    amount > 0 and amount == cut_before(group.ties, left_count) - cut_after(group.ties, is_right)
  }

  claim if result is not none {
    bytes_on(group.bytes, is_right, false) <= capacity
      and bytes_on(group.bytes, is_right, true) <= capacity
  }

  var saved = 0, left_bytes = 0, right_bytes = 0
  for tie in group.ties {
    was_cut = (tie.from < left_count) != (tie.to < left_count)
    saved += tie.weight() * (Int(was_cut) - Int(is_right[tie.from] != is_right[tie.to]))
  }

  for at, bytes in group.bytes {
    left_bytes += if is_right[at] { 0 } else { bytes }
    right_bytes += if is_right[at] { bytes } else { 0 }
  }

  if saved > 0 and left_bytes <= capacity and right_bytes <= capacity { saved } else { none }
}
