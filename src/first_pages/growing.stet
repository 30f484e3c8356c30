// Takes one page through a job's events, and splits it whenever it's overfull.
part of first_pages

// A junction of a job, and where it is among the job's pages.
data Local { member: Member, part: u32, position: u16 }

data Growing { birth: Int, locals: List<u32> = [], bytes: Int = 0 }

// Scratch space for one job after another.
type Grower {
  capacity: Size,
  locals: List<Local> = [],
  parts: List<Growing> = [],
  group: Group = Group {},
  board: Board = Board(),
}

// The page that keeps the job's number has a birth of -1.
fn Grower.run(edit self, job: Job, pages: FirstPages, roads: Roads) -> List<Part> {
  spec before = pages.members[job.page]

  // However often the page is split, every part of it fits, and none of its junctions is lost.
  claim if fit_in(before, old @capacity) {
    every part in result { fit_in(part.members, old @capacity) }
  }

  claim every member in before {
    any part in result {
      any kept in part.members { kept.junction == member.junction }
    }
  }

  @locals.clear()
  @parts = [Growing { birth: -1 }]
  first_newcomer = pages.members[job.page].size
  for at, member in pages.members[job.page] {
    invariant @is_in_order() and @locals.size == at and begin_with(@locals, before[..at])
    invariant @parts.size == 1 and @parts[0].bytes == before[..at].sum(each => each.size())

    @add(member, 0)
  }

  for Event { road, from, to, is_road } in job.events {
    invariant @is_in_order() and begin_with(@locals, before)
    invariant if fit_in(before, @capacity) { @all_fit() }

    if from == @locals.size or to == @locals.size {
      part = @locals[min(from, to)].part
      @add(Member { junction: job.newcomers[@locals.size - first_newcomer] }, part)
      @fit(
        part,
        time_of(road, if is_road { :end_placed } else { :origin_placed }),
        job.page,
        pages,
        roads,
      )
    }

    if is_road and to != elsewhere {
      @grow(to, arcs: 0, sources: 1)
      @fit(@locals[to].part, time_of(road, :source_added), job.page, pages, roads)
    }

    if is_road and from != elsewhere {
      @grow(from, arcs: 1, sources: 0)
      @fit(@locals[from].part, time_of(road, :road_added), job.page, pages, roads)
    }
  }

  @parts.map(part => Part { birth: part.birth, members: @members_of(part) })
}

inline fn Grower.members_of(self, part: Growing) -> List<Member> {
  claim result.sum(member => member.size()) == bytes_in(@locals, part.locals)
  claim result.size == part.locals.size
  claim every position, at in part.locals { @locals.get(at)?.member == result[position] }

  part.locals.map(at => @locals[at].member)
}

inline fn Grower.add(edit self, member: Member, part: u32) {
  proved require @is_in_order()
  claim @is_in_order() and if (old self).all_fit() { @all_fit_but(part) }
  claim @locals.size == old @locals.size + 1 and @locals[old @locals.size].member == member
  claim have_same_members(@locals[..old @locals.size], old @locals)
  claim @parts.size == old @parts.size
    and @parts[part].bytes == (old @parts)[part].bytes + member.size()

  @locals.push(Local { member, part, position: 0 })
  @put(u32(@locals.size - 1), part)
}

// Lists a junction that no part has yet.
inline fn Grower.put(edit self, at: u32, part: u32) {
  proved require are_true(@locals, @parts)
    and every growing in @parts { not growing.locals.has(at) }
  claim are_true(@locals, @parts) and is_listed(@locals, @parts, at) and @locals[at].part == part
  claim have_same_members(@locals, old @locals)
  claim @locals == (old @locals).with_item_at(at, @locals[at])
  claim @parts == (old @parts).with_item_at(part, @parts[part])
  claim @parts[part].locals == (old @parts)[part].locals + [at]
  claim @parts[part].bytes == (old @parts)[part].bytes + @locals[at].member.size()

  edit growing = @parts[part]
  edit local = @locals[at]
  (local.part, local.position) = (part, u16(growing.locals.size))
  growing.locals.push(at)
  growing.bytes += junction_size(local.member.arcs, local.member.sources)
}

inline fn Grower.grow(edit self, at: u32, arcs: u16, sources: u16) {
  proved require @is_in_order()
  claim @is_in_order() and if (old self).all_fit() { @all_fit_but(@locals[at].part) }
  claim @locals.size == old @locals.size
  claim every each, local in old @locals { @locals[each].member.junction == local.member.junction }

  @locals[at].member.arcs += arcs
  @locals[at].member.sources += sources
  part = @locals[at].part
  @parts[part].bytes += road_bytes * Int(arcs) + source_bytes * Int(sources)
}

inline fn Grower.fit(
  edit self,
  part: u32,
  time: Int,
  page: PageNumber,
  pages: FirstPages,
  roads: Roads,
) {
  proved require @is_in_order()
  claim @is_in_order() and have_same_members(@locals, old @locals)
  claim if (old self).all_fit_but(part) { @all_fit() }

  if @parts[part].bytes > @capacity { @split(part, time, page, pages, roads) }
}

fn Grower.split(
  edit self,
  part: u32,
  time: Int,
  page: PageNumber,
  pages: FirstPages,
  roads: Roads,
) {
  proved require @is_in_order()

  // Every junction is kept with its roads, on just one page, and both halves fit.
  claim @is_in_order() and have_same_members(@locals, old @locals)
  claim if (old self).all_fit_but(part) { @all_fit() }

  is_right = @choose_sides(part, page, pages, roads)
  spare = u32(@parts.size)
  room = 2 * @parts[part].locals.size
  full = replace(edit @parts[part], Growing.empty(@parts[part].birth, room))
  @parts.push(Growing.empty(time, room))
  for position, at in full.locals {
    // Only the full page's junctions from `position` on are still without a page.
    invariant are_true(@locals, @parts) and have_same_members(@locals, old @locals)
    invariant every other in 0..spare { other == part or @parts[other] == (old @parts)[other] }
    invariant every each, local in old @locals {
      is_listed(@locals, @parts, each) == (local.part != part or local.position < position)
    }

    @put(at, if is_right[position] { spare } else { part })
  }

  if max(@parts[part].bytes, @parts[spare].bytes) > @capacity {
    panic("the page was too full to split in two")
  }
}

inline fn Growing.empty(birth: Int, room: Size) -> Growing {
  var growing = Growing { birth }
  growing.locals.reserve_exact(room)
  growing
}

// The choice is that of `pairs.split`.
fn Grower.choose_sides(
  edit self,
  part: u32,
  page: PageNumber,
  pages: FirstPages,
  roads: Roads,
) -> List<Bool> {
  full = @parts[part]
  @group.bytes.clear()
  @group.ties.clear()
  for from, at in full.locals {
    Member { junction, arcs, sources } = @locals[at].member
    @group.bytes.push(u16(junction_size(arcs, sources)))
    for arc in roads.arcs_from(junction)[..arcs] {
      place = pages.places[arc.to]
      if place.home == page and @locals[place.position].part == part and arc.to != junction {
        @group.ties.push(Tie { from: u16(from), to: @locals[place.position].position })
      }
    }
  }

  @group.bisect(edit @board, pairs.split_limit(full.bytes, @capacity)) else {
    largest = @group.bytes.find_max_by(size => size)
    List.filled_by(full.locals.size, at => at == largest)
  }
}
