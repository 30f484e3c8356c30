// Deals a group out to two holdings.
part of trades

// A holding that's being filled.
data Side {
  members: List<u32> = [],
  bytes: List<u16> = [],
  ties: List<Tie> = [],
  exits: List<Exit> = [],
}

type Sides = [Side; 2]

spec fn copies_on(sides: Sides, link: Link) -> Int {
  copies(sides[0].members, sides[0].ties, sides[0].exits, link)
    + copies(sides[1].members, sides[1].ties, sides[1].exits, link)
}

spec fn crossings_on(sides: Sides) -> Int { weight_of(sides[0].exits) + weight_of(sides[1].exits) }

spec fn are_whole(sides: Sides) -> Bool {
  are_within(sides[0].ties, sides[0].exits, sides[0].members.size)
    and are_within(sides[1].ties, sides[1].exits, sides[1].members.size)
}

spec fn have_same_members(a: Sides, b: Sides) -> Bool {
  a[0].members == b[0].members
    and a[1].members == b[1].members
    and a[0].bytes == b[0].bytes
    and a[1].bytes == b[1].bytes
}

// Each of the members is at its position on its side.
spec fn are_placed(members: [u32], is_right: [Bool], positions: [u16], sides: Sides) -> Bool {
  positions.size == members.size <= is_right.size and every at, member in members {
    (if is_right[at] { sides[1].members } else { sides[0].members }).get(positions[at]) == member
  }
}

// No member is on both sides, and the sides have no others.
spec fn are_apart(members: [u32], is_right: [Bool], sides: Sides) -> Bool {
  members.size <= is_right.size
    and (every member in sides[0].members + sides[1].members { members.has(member) })
    and every at, member in members {
      not (if is_right[at] { sides[0].members } else { sides[1].members }).has(member)
    }
}

spec fn have_true_exits(sides: Sides) -> Bool {
  all_leave(sides[0].exits, sides[0].members) and all_leave(sides[1].exits, sides[1].members)
}

fn Trader.divide(edit self, is_right: [Bool]) -> (Holding, Holding) {
  proved require @group.bytes.size == @members.size
  claim is_permutation(result.0.members + result.1.members, @members)
  claim every sizes: List<u16> {
    if have_sizes(@members, @group.bytes, sizes) {
      result.0.has_sizes(sizes) and result.1.has_sizes(sizes)
    }
  }

  claim total_of(result.0.bytes) == bytes_on(@group.bytes, is_right, false)
  claim total_of(result.1.bytes) == bytes_on(@group.bytes, is_right, true)
  claim every link: Link {
    result.0.copies_of(link) + result.1.copies_of(link) == @copies_of(link)
  }

  claim weight_of(result.0.exits) + weight_of(result.1.exits)
    == cut_after(@group.ties, is_right) + weight_of(@exits)
  claim if are_distinct(@members) and all_leave(@exits, @members) {
    result.0.has_true_exits() and result.1.has_true_exits()
  }

  var sides = [Side {}, Side {}], tie_counts = [0, 0]
  right_count = is_right.sum(each => Int(each))
  for tie in @group.ties { tie_counts[Int(is_right[tie.from])] += 1 }
  sides[0].reserve(is_right.size - right_count, tie_counts[0])
  sides[1].reserve(right_count, tie_counts[1])

  @deal_members(is_right, edit sides)
  @deal_ties(is_right, edit sides)
  @deal_exits(is_right, edit sides)
  (replace(edit sides[0], Side {}).finish(), replace(edit sides[1], Side {}).finish())
}

inline fn Side.reserve(edit self, member_count: Int, tie_count: Int) {
  @members.reserve_exact(member_count)
  @bytes.reserve_exact(member_count)
  @ties.reserve_exact(tie_count)
}

inline fn Side.finish(take self) -> Holding {
  proved require @bytes.size == @members.size and are_within(@ties, @exits, @members.size)

  Side { members, bytes, ties, exits } = take self
  Holding { members, bytes, ties, exits }
}

inline fn Trader.deal_members(edit self, is_right: [Bool], edit sides: Sides) {
  proved require sides[0] == Side {} and sides[1] == Side {} and @group.bytes.size == @members.size
  claim are_placed(@members, is_right, @positions, sides) and have_only_members(sides)
  claim is_permutation(sides[0].members + sides[1].members, @members)
  claim every sizes: List<u16> {
    if have_sizes(@members, @group.bytes, sizes) { both_have_sizes(sides, sizes) }
  }

  claim total_of(sides[0].bytes) == bytes_on(@group.bytes, is_right, false)
  claim total_of(sides[1].bytes) == bytes_on(@group.bytes, is_right, true)
  claim if are_distinct(@members) { are_apart(@members, is_right, sides) }

  @positions.clear()
  for at, junction in @members {
    invariant is_permutation(sides[0].members + sides[1].members, @members[..at])

    invariant total_of(sides[0].bytes) == bytes_on(@group.bytes[..at], is_right, false)
    invariant total_of(sides[1].bytes) == bytes_on(@group.bytes[..at], is_right, true)

    edit side = sides[Int(is_right[at])]
    @positions.push(u16(side.members.size))
    side.members.push(junction)
    side.bytes.push(@group.bytes[at])
  }
}

spec fn have_only_members(sides: Sides) -> Bool {
  every side in sides {
    side.bytes.size == side.members.size and side.ties.size == 0 and side.exits.size == 0
  }
}

spec fn both_have_sizes(sides: Sides, sizes: [u16]) -> Bool {
  have_sizes(sides[0].members, sides[0].bytes, sizes)
    and have_sizes(sides[1].members, sides[1].bytes, sizes)
}

// A tie goes with its first end, and becomes an exit if the other end goes to the other side.
inline fn Trader.deal_ties(self, is_right: [Bool], edit sides: Sides) {
  proved require are_placed(@members, is_right, @positions, sides) and have_only_members(sides)
  claim have_same_members(sides, old sides) and are_whole(sides)
  claim every link: Link {
    copies_on(sides, link) == tie_links(@members, @group.ties).count_of(link)
  }

  claim crossings_on(sides) == cut_after(@group.ties, is_right)
  claim if are_apart(@members, is_right, old sides) { have_true_exits(sides) }

  for done, Tie { from, to, trips } in @group.ties {
    invariant have_same_members(sides, old sides) and are_whole(sides)
    invariant every link: Link {
      copies_on(sides, link) == tie_links(@members, @group.ties[..done]).count_of(link)
    }

    invariant crossings_on(sides) == cut_after(@group.ties[..done], is_right)

    edit side = sides[Int(is_right[from])]
    if is_right[from] == is_right[to] {
      side.ties.push(Tie { from: @positions[from], to: @positions[to], trips })
    } else {
      side.exits.push(Exit { from: @positions[from], to: @members[to], trips })
    }
  }
}

inline fn Trader.deal_exits(self, is_right: [Bool], edit sides: Sides) {
  proved require are_placed(@members, is_right, @positions, sides) and are_whole(sides)
  claim have_same_members(sides, old sides) and are_whole(sides)
  claim every link: Link {
    copies_on(sides, link)
      == copies_on(old sides, link) + exit_links(@members, @exits).count_of(link)
  }

  claim crossings_on(sides) == crossings_on(old sides) + weight_of(@exits)
  claim if are_apart(@members, is_right, old sides) and have_true_exits(old sides) {
    if all_leave(@exits, @members) { have_true_exits(sides) }
  }

  for done, exit in @exits {
    invariant have_same_members(sides, old sides) and are_whole(sides)
    invariant every link: Link {
      copies_on(sides, link)
        == copies_on(old sides, link) + exit_links(@members, @exits[..done]).count_of(link)
    }

    invariant crossings_on(sides) == crossings_on(old sides) + weight_of(@exits[..done])

    sides[Int(is_right[exit.from])].exits.push(Exit { ..exit, from: @positions[exit.from] })
  }
}
