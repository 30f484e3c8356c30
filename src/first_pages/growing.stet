// Takes one page through a job's steps, and splits it whenever it's overfull.
part of first_pages

// A junction of a job, and where it is among the job's pages.
data Local { member: Member, part: u32, position: u16 }

data Growing { birth: Int, locals: List<u32> = [], bytes: Int = 0 }

// Scratch space for one job after another.
type Grower {
  capacity: Size,
  locals: List<Local> = [],
  parts: List<Growing> = [],
  group: Group = Group {},
  board: Board = Board(),
}

// The page that keeps the job's number has a birth of -1.
fn Grower.run(edit self, job: Job, pages: FirstPages, roads: Roads) -> List<Part> {
  @locals.clear()
  @parts = [Growing { birth: -1 }]
  first_newcomer = pages.members[job.page].size
  for member in pages.members[job.page] { @add(member, 0) }
  for Step { road, from, to, is_road } in job.steps {
    if from == @locals.size or to == @locals.size {
      part = @locals[min(from, to)].part
      @add(Member { junction: job.newcomers[@locals.size - first_newcomer] }, part)
      @fit(
        part,
        time_of(road, if is_road { :end_placed } else { :origin_placed }),
        job.page,
        pages,
        roads,
      )
    }

    if is_road and to != elsewhere {
      @locals[to].member.sources += 1
      @parts[@locals[to].part].bytes += source_bytes
      @fit(@locals[to].part, time_of(road, :source_added), job.page, pages, roads)
    }

    if is_road and from != elsewhere {
      @locals[from].member.arcs += 1
      @parts[@locals[from].part].bytes += road_bytes
      @fit(@locals[from].part, time_of(road, :road_added), job.page, pages, roads)
    }
  }

  @parts.map(part => Part { birth: part.birth, members: part.locals.map(at => @locals[at].member) })
}

inline fn Grower.add(edit self, member: Member, part: u32) {
  @locals.push(Local { member, part, position: 0 })
  @put(u32(@locals.size - 1), part)
}

inline fn Grower.put(edit self, at: u32, part: u32) {
  edit growing = @parts[part]
  edit local = @locals[at]
  (local.part, local.position) = (part, u16(growing.locals.size))
  growing.locals.push(at)
  growing.bytes += size_of(local.member.arcs, local.member.sources)
}

inline fn Grower.fit(
  edit self,
  part: u32,
  time: Int,
  page: PageNumber,
  pages: FirstPages,
  roads: Roads,
) {
  if @parts[part].bytes > @capacity { @split(part, time, page, pages, roads) }
}

// The choice is that of `pairs.split`.
fn Grower.split(
  edit self,
  part: u32,
  time: Int,
  page: PageNumber,
  pages: FirstPages,
  roads: Roads,
) {
  full = replace(edit @parts[part], Growing { birth: @parts[part].birth })
  @group.bytes.clear()
  @group.ties.clear()
  for from, at in full.locals {
    Member { junction, arcs, sources } = @locals[at].member
    @group.bytes.push(u16(size_of(arcs, sources)))
    for arc in roads.arcs_from(junction)[..arcs] {
      place = pages.places[arc.to]
      if place.home == page and @locals[place.position].part == part and arc.to != junction {
        @group.ties.push(Tie { from: u16(from), to: @locals[place.position].position })
      }
    }
  }

  is_right = @group.bisect(edit @board, pairs.split_limit(full.bytes, @capacity)) else {
    largest = @group.bytes.find_max_by(size => size)
    List.filled_by(full.locals.size, at => at == largest)
  }

  spare = u32(@parts.size)
  @parts.push(Growing { birth: time })
  for half in [part, spare] { @parts[half].locals.reserve_exact(2 * full.locals.size) }
  for position, at in full.locals {
    @put(at, if is_right[position] { spare } else { part })
  }

  if max(@parts[part].bytes, @parts[spare].bytes) > @capacity {
    panic("the page was too full to split in two")
  }
}
