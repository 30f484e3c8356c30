// Puts two holdings together as one group.
part of trades

spec fn Trader.copies_of(self, link: Link) -> Int { copies(@members, @group.ties, @exits, link) }

// The weight that leaves the two pages, if the first `left_count` members are on the left.
spec fn Trader.crossings(self, left_count: Size) -> Int {
  cut_before(@group.ties, left_count) + weight_of(@exits)
}

simd fn Trader.join(edit self, left: Holding, right: Holding) {
  claim @members == left.members + right.members and @group.bytes == left.bytes + right.bytes
  claim every link: Link {
    @copies_of(link) == left.copies_of(link) + right.copies_of(link)
  }

  claim @crossings(left.members.size) == weight_of(left.exits) + weight_of(right.exits)
  claim if left.has_true_exits() and right.has_true_exits() { all_leave(@exits, @members) }

  @members.clear()
  @members.extend(left.members)
  @members.extend(right.members)
  @group.bytes.clear()
  @group.bytes.extend(left.bytes)
  @group.bytes.extend(right.bytes)
  @group.ties.clear()
  @group.ties.extend(left.ties)
  add_shifted(edit @group.ties, right.ties, u16(left.members.size))
  prove tie_links(@members, @group.ties)
    == tie_links(left.members, left.ties) + tie_links(right.members, right.ties)
  prove every tie in @group.ties {
    (tie.from < left.members.size) == (tie.to < left.members.size)
  }

  // No tie is cut so far, so all of the two pages' crossings are among their exits.
  prove cut_before(@group.ties, left.members.size) == 0

  @exits.clear()
  @add_exits(left.exits, u16(left.members.size), is_right: false)
  @add_exits(right.exits, u16(left.members.size), is_right: true)
}

inline fn add_shifted(edit ties: List<Tie>, added: [Tie], shift: u16) {
  claim ties.size == old ties.size + added.size and ties[..old ties.size] == old ties
  claim every at in old ties.size..ties.size {
    is_shifted(added[at - old ties.size], ties[at], shift)
  }

  first = ties.size
  ties.extend(added)
  for edit tie in ties[first..] {
    tie = Tie { ..tie, from: shift + tie.from, to: shift + tie.to }
  }
}

spec fn is_shifted(before: Tie, after: Tie, shift: u16) -> Bool {
  after.from == before.from + shift
    and after.to == before.to + shift
    and after.trips == before.trips
}

// Adds the exits of one side. Those that lead to the other become ties.
inline fn Trader.add_exits(edit self, exits: [Exit], left_count: u16, is_right: Bool) {
  spec own = if is_right { (old @members)[left_count..] } else { (old @members)[..left_count] }
  proved require left_count <= @members.size
  proved require are_within([], exits, own.size)
  claim every link: Link {
    @copies_of(link) == (old self).copies_of(link) + exit_links(own, exits).count_of(link)
  }

  claim @crossings(left_count) == (old self).crossings(left_count) + weight_of(exits)
  claim if all_leave(old @exits, @members) and all_leave(exits, own) { all_leave(@exits, @members) }

  (first, others_first) = if is_right { (left_count, u16(0)) } else { (u16(0), left_count) }
  others = if is_right { @members[..left_count] } else { @members[left_count..] }
  for done, exit in exits {
    invariant every link: Link {
      @copies_of(link) == (old self).copies_of(link) + exit_links(own, exits[..done]).count_of(link)
    }

    invariant @crossings(left_count) == (old self).crossings(left_count) + weight_of(exits[..done])

    from = first + exit.from
    if position_of(exit.to, others) is some(at) {
      @group.ties.push(Tie { from, to: others_first + at, trips: exit.trips })
    } else {
      @exits.push(Exit { ..exit, from })
    }
  }
}

// Like `find`, but it always looks at them all, which is faster than a branch that's hard to
// predict.
inline fn position_of(junction: u32, members: [u32]) -> u16? {
  require members.size <= u16.max_value()
  claim if result is some(at) { members.get(at) == junction } else { not members.has(junction) }

  var found: u32 = 0
  for at, member in members {
    found = max(found, if member == junction { u32.wrap(at) +% 1 } else { 0 })
  }

  if found == 0 { none } else { u16(found - 1) }
}
