// What a Grower's lists have to agree on.
part of first_pages

spec fn bytes_at(locals: [Local], at: u32) -> Int {
  if locals.get(at) is some(local) { local.member.size() } else { 0 }
}

spec fn bytes_in(locals: [Local], listed: [u32]) -> Int { listed.sum(at => bytes_at(locals, at)) }

spec fn is_at(locals: [Local], at: u32, part: Int, position: Int) -> Bool {
  at < locals.size and locals[at].part == part and locals[at].position == position
}

// Each part lists only junctions that are on it, once, and knows their real size.
spec fn are_true(locals: [Local], parts: [Growing]) -> Bool {
  every part, growing in parts {
    growing.bytes == bytes_in(locals, growing.locals)
      and every position, at in growing.locals { is_at(locals, at, part, position) }
  }
}

spec fn is_listed(locals: [Local], parts: [Growing], at: Int) -> Bool {
  locals.get(at) is some(local)
    and local.part < parts.size
    and local.position < parts[local.part].locals.size
    and parts[local.part].locals[local.position] == at
}

// Each junction is on just one part, and each part's size is right.
spec fn Grower.is_in_order(self) -> Bool {
  are_true(@locals, @parts) and every at in 0..@locals.size { is_listed(@locals, @parts, at) }
}

spec fn Grower.all_fit_but(self, except: Int) -> Bool {
  every part, growing in @parts { part == except or growing.bytes <= @capacity }
}

spec fn Grower.all_fit(self) -> Bool { @all_fit_but(-1) }

spec fn have_same_members(a: [Local], b: [Local]) -> Bool {
  a.size == b.size and every at in 0..a.size { a[at].member == b[at].member }
}

// The first junctions are these, though they may have gained roads.
spec fn begin_with(locals: [Local], members: [Member]) -> Bool {
  members.size <= locals.size
    and every at, member in members { locals[at].member.junction == member.junction }
}
