// The roads and sources that each junction of a new store ends up with, in the order they're added.
import ./atlas { Arc }
import ./junctions { JunctionId, junction_size }
import ./network { Refusal }
import ./road_lists { NumberedRoad }

// Where a junction's roads and sources are in the lists of all of them.
pub data Span { first_arc: u32 = 0, first_source: u32 = 0, arcs: u16 = 0, sources: u16 = 0 }

pub data Roads { spans: List<Span> = [], arcs: List<Arc> = [], sources: List<u32> = [] }

// Removes each line that only sets the length of an earlier one's road.
pub fn Roads.gather(edit listed: List<NumberedRoad>, ids: [JunctionId], capacity: Int) -> Roads {
  var spans = List.filled(ids.size, Span {})
  for road in listed {
    spans[road.from].first_arc += 1
    spans[road.to].first_source += 1
  }

  var arc_count: u32 = 0, source_count: u32 = 0
  for edit span in spans {
    arc_count += replace(edit span.first_arc, arc_count)
    source_count += replace(edit span.first_source, source_count)
  }

  var arcs = List.filled(listed.size, Arc { to: 0, amount: 0 })
  var sources = List.filled(listed.size, u32(0))
  listed.retain(road => {
    start = copy spans[road.from]
    if edit arcs[start.first_arc..][..start.arcs].first_where(arc => arc.to == road.to)
        is some(arc) {
      arc.amount = road.length
      return false
    }

    edit end = spans[road.to]
    sources[end.first_source + end.sources] = road.from
    end.sources += 1
    if junction_size(end.arcs, end.sources) > capacity { fail Refusal.too_many_roads(ids[road.to]) }

    edit grown = spans[road.from]
    arcs[grown.first_arc + grown.arcs] = Arc { to: road.to, amount: road.length }
    grown.arcs += 1
    if junction_size(grown.arcs, grown.sources) > capacity {
      fail Refusal.too_many_roads(ids[road.from])
    }

    true
  })

  Roads { spans, arcs, sources }
}

pub spec fn Roads.arcs_listed(self, junction: u32) -> [Arc] {
  Span { first_arc, arcs, .. } = @spans.get(junction) else return []
  if first_arc + arcs <= @arcs.size { @arcs[first_arc..first_arc + arcs] } else { [] }
}

pub spec fn Roads.sources_listed(self, junction: u32) -> [u32] {
  Span { first_source, sources, .. } = @spans.get(junction) else return []
  if first_source + sources <= @sources.size {
    @sources[first_source..first_source + sources]
  } else {
    []
  }
}

pub spec fn Roads.bytes_of(self, junction: u32) -> Int {
  12 + 20 * @arcs_listed(junction).size + 8 * @sources_listed(junction).size
}

pub inline fn Roads.arcs_from(self, junction: u32) -> [Arc] {
  claim result == @arcs_listed(junction)

  @arcs[@spans[junction].first_arc..][..@spans[junction].arcs]
}

pub inline fn Roads.sources_of(self, junction: u32) -> [u32] {
  claim result == @sources_listed(junction)

  @sources[@spans[junction].first_source..][..@spans[junction].sources]
}
