import random
import ./junctions { Road }
import ./sketches { Sketch, SmallId, junctions_of, two_towns }

const evens: Set<JunctionId> = Set.of([0, 2, 4, 6, 8])
const odds: Set<JunctionId> = Set.of([1, 3, 5, 7, 9])

fn plain_cut(all: [Junction], right: Set<JunctionId>) -> Int {
  all.sum(junction => junction.roads.sum(road => {
    if right.has(junction.id) != right.has(road.to) { 1 + Int(road.trips) } else { 0 }
  }))
}

fn larger_side(all: [Junction], right: Set<JunctionId>) -> Int {
  right_bytes = all.filter(junction => right.has(junction.id)).sum(junction => junction.bytes())
  max(right_bytes, all.sum(junction => junction.bytes()) - right_bytes)
}

test "two towns are divided at the road between them" {
  right = try bisect(two_towns(), 450)
  expect right == evens or right == odds
}

test "a ring is cut where no trips pass" {
  var roads = List<Sketch>()
  for from in u64(0)..10 {
    roads.push(Sketch { from, to: (from + 1) % 10, trips: if from % 5 == 2 { 0 } else { 9 } })
  }

  ring = junctions_of(roads)
  expect plain_cut(ring, try bisect(ring, 260)) == 2
}

test "two full sides swap the junctions that belong on the other" {
  towns = two_towns()
  left = [0, 2, 4, 6, 9].map(at => towns[at])
  right = [1, 3, 5, 7, 8].map(at => towns[at])
  expect improve(left, right, larger_side(towns, odds)) == odds
}

test "a boundary across two busy streets is turned to run between them" {
  // The streets are the even and the odd junctions below 200, with a quiet link at every tenth.
  all = List.filled_by(200, at => {
    var junction = Junction { id: u64(at) }
    if at < 198 {
      junction.roads.push(Road { to: u64(at + 2), page: 0, length: 1, trips: 100 })
    }

    if at % 20 == 0 {
      junction.roads.push(Road { to: u64(at + 1), page: 0, length: 1 })
    }

    junction
  })

  // A reorganization keeps asking until there's no improvement.
  var right = Set.of(all[100..].map(junction => junction.id))
  loop {
    on_left = all.filter(junction => not right.has(junction.id))
    on_right = all.filter(junction => right.has(junction.id))
    right = improve(on_left, on_right, 3500) else break
  }

  expect plain_cut(all, right) == 10
}

test "sides that fit together are merged" {
  towns = two_towns()
  expect improve(towns[..5], towns[5..], 1000) == Set<JunctionId>()
}

test "the running cut and sizes match a recount" (roads: List<Sketch>, flips: List<SmallId>) {
  all = junctions_of(roads)
  graph = Graph.of(Group.of(all))
  var division = Division.all_left(graph)
  for id in flips { division.flip(graph, Int(id)) }
  right = ids_on_right(all, division.is_right)
  expect division.cut == plain_cut(all, right)
  expect max(division.left_bytes, division.right_bytes) == larger_side(all, right)
}

test "a proposal fits, and an improvement cuts less" (roads: List<Sketch>, slack: u8) {
  all = junctions_of(roads)
  last_five: Set<JunctionId> = Set.of([5, 6, 7, 8, 9])
  limit = larger_side(all, last_five) + slack
  if bisect(all, limit) is some(right) { expect larger_side(all, right) <= limit }
  if improve(all[..5], all[5..], limit) is some(right) {
    expect larger_side(all, right) <= limit
    expect plain_cut(all, right) < plain_cut(all, last_five)
  }
}

fn expect_same_in_lanes(edit board: Board, group: Group, left_count: Size, limit: Int) {
  expect group.bisect(edit board, limit) == plain_bisect(group, limit)
  expect group.improve(edit board, left_count, limit) == plain_improve(group, left_count, limit)
}

test "the search in lanes proposes what the plain one does" (
  roads: List<Sketch>,
  left: SmallId,
  limit: u8,
) {
  var board = Board()
  expect_same_in_lanes(edit board, Group.of(junctions_of(roads)), Int(left), 4 * Int(limit))
}

test "so it does for groups of many sizes, on a board that's used again" (seed: u8) {
  var rng = random.new(seed), board = Board()
  for count in [1, 2, 16, 17, 1 + rng.below(150)] {
    heaviest = [1, 3, 1000, 1 << 17, 1 << 32][rng.below(5)]
    var group = Group { bytes: List.filled_by(count, _ => u16(12 + rng.below(150))) }
    for _ in 0..3 * count {
      from = rng.below(count)
      to = (from + 1 + rng.below(9)) % count
      if to != from {
        group.ties.push(Tie { from: u16(from), to: u16(to), trips: u32(rng.below(heaviest)) })
      }
    }

    limit = group.bytes.sum(bytes => Int(bytes)) * (45 + rng.below(30)) / 100
    expect_same_in_lanes(edit board, group, count / 2, limit)
  }
}

test "the heaviest roads that lanes take don't overflow them, and heavier ones are left out" {
  var board = Board()
  (count, excess) = (each(2, 3, 128), each(-1, 0))
  weight = ((1 << 29) >> u64(count - 1).bit_width()) - 1 + excess
  group = Group {
    bytes: List.filled(count, 20),
    ties: [Tie { from: 0, to: u16(count - 1), trips: u32(weight - 1) }],
  }

  expect board.load(group) == (excess < 0)
  expect_same_in_lanes(edit board, group, 1, 10 * count + 10)
}
