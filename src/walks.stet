// Puts the roads of an import in the order that a breadth-first walk meets them.
//
// The walk may take a road in either direction. It starts from each junction that it hasn't met, in
// order of number. At a junction it takes the roads that haven't been taken, in the order of the
// list. It queues the ends of the roads out in that order too, and then those of the roads in, by
// number.
import parallel
import ./road_lists { NumberedRoad, RoadList }

// A road as one of its junctions sees it: twice the number of the other, plus 1 if it comes in.
data End { other: u32, length: u32 }

// Junction j has the ends from starts[j] up to starts[j + 1].
type Ends { starts: List<u32>, ends: List<End> }

// A junction's mark is one of these, or else `numbered` plus its new number.
const unmet: u32 = 0
const met: u32 = 1
const passed: u32 = 2
const numbered: u32 = 3

// How many items ahead to fetch from the large lists, which are used in no order.
const lead = 16

const range_count = 4
const smallest_range = 1024
const batch_roads = 256

// Each core takes a range of the junctions, and goes through all of the roads for their ends.
fn Ends.of(list: RoadList) -> Ends {
  range_size = max(list.ids.size.ceil_div(range_count), smallest_range)
  var starts = List.filled(list.ids.size + 1, u32(0))
  starts[1..].parallel_chunks(range_size, (first, edit counts) => {
    each_batch(
      list.roads,
      first,
      counts.size,
      batch => for (junction, _) in batch { counts[junction] += 1 },
    )
  })

  for at in 1..starts.size { starts[at] += starts[at - 1] }

  firsts = List.filled_by(
    list.ids.size.ceil_div(range_size) + 1,
    at => min(at * range_size, list.ids.size),
  )
  var ends = List.filled(2 * list.roads.size, End { other: 0, length: 0 })
  parallel.parts(edit ends, firsts.map(first => Int(starts[first])), (range, edit own) => {
    first = firsts[range]
    var next = starts[first..firsts[range + 1]].map(start => start - starts[first])
    each_batch(list.roads, first, next.size, batch => {
      for (junction, _) in batch { own.prefetch(next[junction]) }
      for (junction, end) in batch {
        own[next[junction]] = end
        next[junction] += 1
      }
    })
  })

  Ends { starts, ends }
}

// Passes on the ends at the `count` junctions from `first` on, with each one's position among
// those.
inline fn each_batch(roads: [NumberedRoad], first: Int, count: Size, visit: fn([(u32, End)])) {
  var batch = [(u32(0), End { other: 0, length: 0 }); 2 * batch_roads]
  (start, size) = (u32(first), u32(count))
  for some_roads in roads.chunks(batch_roads) {
    var found = 0
    for NumberedRoad { from, to, length } in some_roads {
      batch[found] = (from -% start, End { other: 2 * to, length })
      found += Int(from -% start < size)
      batch[found] = (to -% start, End { other: 2 * from + 1, length })
      found += Int(to -% start < size)
    }

    visit(batch[..found])
  }
}

inline fn Ends.at(self, junction: u32) -> [End] {
  @ends[@starts[junction]..@starts[Int(junction) + 1]]
}

// Reorders the roads, and numbers the junctions again to match. Two lines for the same road keep
// their order. Returns the junctions that a walk starts from.
pub fn reorder(edit list: RoadList) -> List<u32> {
  all = Ends.of(list)
  count = list.ids.size
  var marks = List.filled(count, unmet)
  var queue = List.filled(count + 1, u32(0))
  var origins = List<u32>()
  var head = 0, tail = 0, next_number: u32 = 0, taken = 0

  // A write that isn't counted may go here.
  list.roads.push(NumberedRoad { from: 0, to: 0, length: 0 })
  edit roads = list.roads[..]
  var ids = List.filled(count, u64(0))
  for origin in 0..count {
    if marks[origin] != unmet { continue }

    origins.push(next_number)
    marks[origin] = numbered + next_number
    next_number += 1
    queue[tail] = u32(origin)
    tail += 1
    while head < tail {
      if head + 2 * lead < tail {
        all.starts.prefetch(queue[head + 2 * lead])
        list.ids.prefetch(queue[head + lead])
        all.ends.prefetch(all.starts[queue[head + lead]])
        all.ends.prefetch(Int(all.starts[queue[head + lead]]) + 7)
        for end in all.at(queue[head + lead / 2]) { marks.prefetch(end.other >> 1) }
      }

      junction = queue[head]
      head += 1
      here = marks[junction] - numbered
      ids[here] = list.ids[junction]
      for end in all.at(junction) {
        other = end.other >> 1
        is_next = (marks[other] == unmet) & (end.other & 1 == 0)
        marks[other] |= u32(is_next)
        queue[tail] = other
        tail += Int(is_next)
      }

      first_in = tail
      for end in all.at(junction) {
        (other, comes_in) = (end.other >> 1, end.other & 1 == 1)
        mark = marks[other]

        // A junction that's still unmet here has no road from this one.
        queue[tail] = other
        tail += Int(mark == unmet)
        is_new = mark <= met
        marks[other] = if is_new { numbered + next_number } else { mark }
        next_number += u32(is_new)
        there = marks[other] -% numbered
        roads[taken] = NumberedRoad {
          from: if comes_in { there } else { here },
          to: if comes_in { here } else { there },
          length: end.length,
        }

        // A road back to its own junction is seen from both ends, and taken once.
        taken += Int((mark != passed) & (not (comes_in & (other == junction))))
      }

      if tail > first_in + 1 { queue[first_in..tail].sort() }
      marks[junction] = passed
    }
  }

  _ = list.roads.pop()
  list.ids = ids
  origins
}
