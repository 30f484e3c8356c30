// Puts the roads of an import in the order that a breadth-first walk meets them.
//
// The walk may take a road in either direction. It starts from each junction that it hasn't met, in
// order of number. At a junction it takes the roads that haven't been taken, in the order of the
// list. It queues the ends of the roads out in that order too, and then those of the roads in, by
// number.
import ./road_lists { NumberedRoad, RoadList }

// A road as one of its junctions sees it: twice the number of the other, plus 1 if it comes in.
data End { other: u32, length: u32 }

// Junction j has the ends from starts[j] up to starts[j + 1].
type Ends { starts: List<u32>, ends: List<End> }

// A junction's mark is one of these, or else `numbered` plus its new number.
const unmet: u32 = 0
const met: u32 = 1
const passed: u32 = 2
const numbered: u32 = 3

// How many items ahead to fetch from the large lists, which are used in no order.
const lead = 16

fn Ends.of(list: RoadList) -> Ends {
  var starts = List.filled(list.ids.size + 2, u32(0))
  for road in list.roads {
    starts[Int(road.from) + 2] += 1
    starts[Int(road.to) + 2] += 1
  }

  for at in 2..starts.size { starts[at] += starts[at - 1] }

  // Each junction's start moves up to the next one's as its ends are filled in.
  var ends = List.filled(2 * list.roads.size, End { other: 0, length: 0 })
  edit next = starts[1..]
  for at, road in list.roads {
    if list.roads.get(at + 2 * lead) is some(later) {
      next.prefetch(later.from)
      next.prefetch(later.to)
    }

    if list.roads.get(at + lead) is some(later) {
      ends.prefetch(next[later.from])
      ends.prefetch(next[later.to])
    }

    ends[next[road.from]] = End { other: 2 * road.to, length: road.length }
    next[road.from] += 1
    ends[next[road.to]] = End { other: 2 * road.from + 1, length: road.length }
    next[road.to] += 1
  }

  Ends { starts, ends }
}

inline fn Ends.at(self, junction: u32) -> [End] {
  @ends[@starts[junction]..@starts[Int(junction) + 1]]
}

// Reorders the roads, and numbers the junctions again to match. Two lines for the same road keep
// their order. Returns the junctions that a walk starts from.
pub fn reorder(edit list: RoadList) -> List<u32> {
  all = Ends.of(list)
  count = list.ids.size
  var marks = List.filled(count, unmet)
  var queue = List.filled(count + 1, u32(0))
  var origins = List<u32>()
  var head = 0, tail = 0, next_number: u32 = 0, taken = 0

  // A write that isn't counted may go here.
  list.roads.push(NumberedRoad { from: 0, to: 0, length: 0 })
  edit roads = list.roads[..]
  var ids = List.filled(count, u64(0))
  for origin in 0..count {
    if marks[origin] != unmet { continue }

    origins.push(next_number)
    marks[origin] = numbered + next_number
    next_number += 1
    queue[tail] = u32(origin)
    tail += 1
    while head < tail {
      if head + 2 * lead < tail {
        all.starts.prefetch(queue[head + 2 * lead])
        list.ids.prefetch(queue[head + lead])
        all.ends.prefetch(all.starts[queue[head + lead]])
        all.ends.prefetch(Int(all.starts[queue[head + lead]]) + 7)
        for end in all.at(queue[head + lead / 2]) { marks.prefetch(end.other >> 1) }
      }

      junction = queue[head]
      head += 1
      here = marks[junction] - numbered
      ids[here] = list.ids[junction]
      for end in all.at(junction) {
        other = end.other >> 1
        is_next = (marks[other] == unmet) & (end.other & 1 == 0)
        marks[other] |= u32(is_next)
        queue[tail] = other
        tail += Int(is_next)
      }

      first_in = tail
      for end in all.at(junction) {
        (other, comes_in) = (end.other >> 1, end.other & 1 == 1)
        mark = marks[other]

        // A junction that's still unmet here has no road from this one.
        queue[tail] = other
        tail += Int(mark == unmet)
        is_new = mark <= met
        marks[other] = if is_new { numbered + next_number } else { mark }
        next_number += u32(is_new)
        there = marks[other] -% numbered
        roads[taken] = NumberedRoad {
          from: if comes_in { there } else { here },
          to: if comes_in { here } else { there },
          length: end.length,
        }

        // A road back to its own junction is seen from both ends, and taken once.
        taken += Int((mark != passed) & (not (comes_in & (other == junction))))
      }

      if tail > first_in + 1 { queue[first_in..tail].sort() }
      marks[junction] = passed
    }
  }

  _ = list.roads.pop()
  list.ids = ids
  origins
}
