import ./junctions { Road }
import ./sketches { Sketch, SmallId, junctions_of, two_towns }

const evens: Set<JunctionId> = Set.of([0, 2, 4, 6, 8])
const odds: Set<JunctionId> = Set.of([1, 3, 5, 7, 9])

fn plain_cut(all: [Junction], right: Set<JunctionId>) -> Int {
  all.sum(junction => junction.roads.sum(road => {
    if right.has(junction.id) != right.has(road.to) { 1 + Int(road.trips) } else { 0 }
  }))
}

fn larger_side(all: [Junction], right: Set<JunctionId>) -> Int {
  right_bytes = all.filter(junction => right.has(junction.id)).sum(junction => junction.bytes())
  max(right_bytes, all.sum(junction => junction.bytes()) - right_bytes)
}

test "two towns are divided at the road between them" {
  right = try bisect(two_towns(), 450)
  expect right == evens or right == odds
}

test "a ring is cut where no trips pass" {
  var roads = List<Sketch>()
  for from in u64(0)..10 {
    roads.push(Sketch { from, to: (from + 1) % 10, trips: if from % 5 == 2 { 0 } else { 9 } })
  }

  ring = junctions_of(roads)
  expect plain_cut(ring, try bisect(ring, 260)) == 2
}

test "two full sides swap the junctions that belong on the other" {
  towns = two_towns()
  left = [0, 2, 4, 6, 9].map(at => towns[at])
  right = [1, 3, 5, 7, 8].map(at => towns[at])
  expect improve(left, right, larger_side(towns, odds)) == odds
}

test "a boundary across two busy streets is turned to run between them" {
  // The streets are the even and the odd junctions below 200, with a quiet link at every tenth.
  all = List.filled_by(200, at => {
    var junction = Junction { id: u64(at) }
    if at < 198 {
      junction.roads.push(Road { to: u64(at + 2), page: 0, length: 1, trips: 100 })
    }

    if at % 20 == 0 {
      junction.roads.push(Road { to: u64(at + 1), page: 0, length: 1 })
    }

    junction
  })

  // A reorganization keeps asking until there's no improvement.
  var right = Set.of(all[100..].map(junction => junction.id))
  loop {
    on_left = all.filter(junction => not right.has(junction.id))
    on_right = all.filter(junction => right.has(junction.id))
    right = improve(on_left, on_right, 3500) else break
  }

  expect plain_cut(all, right) == 10
}

test "sides that fit together are merged" {
  towns = two_towns()
  expect improve(towns[..5], towns[5..], 1000) == Set<JunctionId>()
}

test "the running cut and sizes match a recount" (roads: List<Sketch>, flips: List<SmallId>) {
  all = junctions_of(roads)
  graph = Graph.of(all)
  var division = Division.all_left(graph)
  for id in flips { division.flip(graph, Int(id)) }
  right = division.right_ids(graph)
  expect division.cut == plain_cut(all, right)
  expect max(division.left_bytes, division.right_bytes) == larger_side(all, right)
}

test "a proposal fits, and an improvement cuts less" (roads: List<Sketch>, slack: u8) {
  all = junctions_of(roads)
  last_five: Set<JunctionId> = Set.of([5, 6, 7, 8, 9])
  limit = larger_side(all, last_five) + slack
  if bisect(all, limit) is some(right) { expect larger_side(all, right) <= limit }
  if improve(all[..5], all[5..], limit) is some(right) {
    expect larger_side(all, right) <= limit
    expect plain_cut(all, right) < plain_cut(all, last_five)
  }
}
