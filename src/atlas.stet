// A whole map in a few flat lists, for the commands that use most of it. Its junctions are numbered
// in the order of their pages.
import cores
import parallel
import ./junctions { JunctionId, PageNumber, Stop, bare_junction_bytes, road_bytes }
import ./layout
import ./page_images { Batch, damage }
import ./pool { Pool }
import ./scans { Scanner }

// What's kept about each road, apart from its ends.
pub type Measure = length | trips

pub data Arc { to: u32, amount: u32 }

// Page p has the junctions from page_starts[p] up to page_starts[p + 1], and likewise junction j
// has the arcs from arc_starts[j]. `neighbors` lists for each page the others that it has roads to.
pub data Atlas {
  page_starts: List<u32> = [],
  neighbors: List<List<PageNumber>> = [],
  ids: List<JunctionId> = [],
  bytes: List<u16> = [],
  arc_starts: List<u32> = [],
  arcs: List<Arc> = [],
  most_trips: u32 = 0,  // On any one road.
}

// An arc that leaves its page, and can't be given its end until that's been read.
data Exit { arc: u32, page: PageNumber, to: JunctionId }

// The atlas of a batch of pages, whose numbers count from the start of the batch.
data Part { atlas: Atlas, exits: List<Exit> }

// The arcs from `first_arc` on came from one part.
data Joint { first_arc: Int, exits: List<Exit> }

pub fn Atlas.read(pages: Pool, measure: Measure) -> Atlas {
  // Reserving the most that the pages could hold saves copying, and what isn't used costs nothing.
  var empty = Atlas {}
  room = Int(pages.header.page_count) * pages.capacity()
  empty.ids.reserve_exact(room / bare_junction_bytes)
  empty.bytes.reserve_exact(room / bare_junction_bytes)
  empty.arc_starts.reserve_exact(room / bare_junction_bytes)
  empty.arcs.reserve_exact(room / road_bytes)
  var (atlas, joints) = cores.fold(
    pages.batches(),
    :in_order,
    (empty, List<Joint>()),
    batch => read_part(pages, batch, measure),
    (edit whole, take part) => whole.1.push(whole.0.append(part)),
  )

  atlas.page_starts.push(u32(atlas.ids.size))
  atlas.arc_starts.push(u32(atlas.arcs.size))
  ends = parallel.map(joints, joint => atlas.ends_of(joint.exits))
  bounds = joints.map(joint => joint.first_arc) + [atlas.arcs.size]
  parallel.parts(edit atlas.arcs, bounds, (part, edit arcs) => {
    for at, exit in joints[part].exits { arcs[exit.arc].to = ends[part][at] }
  })

  atlas
}

simd fn read_part(pages: Pool, batch: Batch, measure: Measure) -> Part {
  var part = Atlas {}, exits = List<Exit>(), scanner = Scanner(pages.page_size())
  part.arcs.reserve_exact((batch.end - batch.first) * pages.capacity() / road_bytes)
  pages.each_payload(batch, (number, payload) => {
    first = part.ids.size
    var next_arc = u32(part.arcs.size), neighbors = List<PageNumber>()
    if layout.junction_count(payload) is not none {
      scanner.scan(
        number,
        payload,
        record => {
          part.ids.push(record.id)
          part.bytes.push(u16(record.end - record.at))
          part.arc_starts.push(next_arc)
          next_arc += record.road_count
        },
        (road, _, to) => {
          if to < 0 {
            exits.push(Exit { arc: u32(part.arcs.size), page: road.page, to: road.to })
            neighbors.push_unique(road.page)
          }

          amount = if measure is :length { road.length } else { road.trips }
          part.arcs.push(Arc { to: u32(first + max(to, 0)), amount })
          part.most_trips = max(part.most_trips, road.trips)
        },
      )
    } else if number > 0 {
      // An atlas has no use for this page, but mustn't pass over damage. Page 0 is the file's
      // label.
      _ = pool.decode(number, payload)
    }

    part.page_starts.push(u32(first))
    part.neighbors.push(neighbors)
  })

  exits.shrink_to_fit()
  Part { atlas: part, exits }
}

fn Atlas.append(edit self, take part: Part) -> Joint {
  Part { atlas, exits } = take part
  (first, first_arc) = (u32(@ids.size), u32(@arcs.size))
  for start in atlas.page_starts { @page_starts.push(first + start) }
  for start in atlas.arc_starts { @arc_starts.push(first_arc + start) }
  for arc in atlas.arcs { @arcs.push(Arc { ..arc, to: first + arc.to }) }
  @ids.extend(atlas.ids)
  @bytes.extend(atlas.bytes)
  @neighbors.append(take atlas.neighbors)
  @most_trips = max(@most_trips, atlas.most_trips)
  Joint { first_arc, exits }
}

simd fn Atlas.ends_of(self, exits: [Exit]) -> List<u32> {
  exits.map(exit => @number_of(Stop { id: exit.to, page: exit.page }))
}

pub fn Atlas.page_count(self) -> Size { @page_starts.size - 1 }

// These are the numbers of the page's junctions, in order.
pub spec fn Atlas.has_page(self, page: Int, junctions: [u32]) -> Bool {
  0 <= page < @page_starts.size - 1
    and junctions.size == @page_starts[page + 1] - @page_starts[page]
    and every at, junction in junctions { junction == @page_starts[page] + at }
}

pub spec fn Atlas.is_on(self, junction: u32, page: PageNumber) -> Bool {
  page < @page_starts.size - 1 and @page_starts[page] <= junction < @page_starts[page + 1]
}

pub inline fn Atlas.number_of(self, stop: Stop) -> u32 {
  claim if succeeds { @ids.get(result) == stop.id and @is_on(result, stop.page) }

  if stop.page < @page_count() {
    first = @page_starts[stop.page]
    if @ids[first..@page_starts[stop.page + 1]].find(stop.id) is some(at) { return first + u32(at) }
  }

  fail damage(stop.page, "lacks junction {stop.id}")
}

// The numbers of those of these junctions that are on the map.
pub fn Atlas.numbers_of(self, ids: [JunctionId]) -> Map<JunctionId, u32> {
  wanted = Set.of(ids)
  parallel.fold(
    @ids.size,
    @ids.size / (1 << 16) + 1,
    Map<JunctionId, u32>(),
    (edit found, at) => if wanted.has(@ids[at]) { found[@ids[at]] = u32(at) },
    (edit found, take more) => for id, number in more { found[id] = number },
  )
}

pub fn Atlas.stop(self, junction: u32) -> Stop {
  Stop {
    id: @ids[junction],
    page: u32(@page_starts.partition_point(start => start <= junction) - 1),
  }
}

// A number that isn't a junction's has none.
pub spec fn Atlas.arcs_of(self, junction: Int) -> [Arc] {
  first = @arc_starts.get(junction) else return []
  end = @arc_starts.get(junction + 1) else return []
  if first <= end <= @arcs.size { @arcs[first..end] } else { [] }
}

pub inline fn Atlas.arcs_from(self, junction: u32) -> [Arc] {
  claim result == @arcs_of(junction)

  @arcs[@arc_starts[junction]..@arc_starts[Int(junction) + 1]]
}

// An atlas of just the arcs, each turned around.
pub fn Atlas.reversed(self) -> Atlas {
  var arc_starts = List.filled(@ids.size + 2, u32(0))
  var arcs = List.filled(@arcs.size, Arc { to: 0, amount: 0 })
  for arc in @arcs { arc_starts[Int(arc.to) + 2] += 1 }
  for at in 2..arc_starts.size { arc_starts[at] += arc_starts[at - 1] }

  // Each junction's start moves up to the next one's as its arcs are filled in.
  for from in 0..u32(@ids.size) {
    for arc in @arcs_from(from) {
      edit next = arc_starts[Int(arc.to) + 1]
      arcs[next] = Arc { ..arc, to: from }
      next += 1
    }
  }

  _ = arc_starts.pop()
  Atlas { arc_starts, arcs }
}
