import graph
import random
import system { FakeDisk }
import ./listings { ListedRoad }
import ./towns { Lengths, store_of, town }

with Fs, Disk, FileInfo, FileControl = FakeDisk.new()

test "a distance that would make a bound too high, or rule out a route, is noticed" {
  map = Atlas { arc_starts: [0, 1, 1], arcs: [Arc { to: 1, amount: 10 }] }
  (column, from, to, is_right) = each(
    (0, u32(30), u32(40), true),
    (0, u32(30), u32(41), false),
    (7, ~u32(40), ~u32(30), true),
    (7, ~u32(41), ~u32(30), false),
    (3, out_of_reach, very_far, true),
    (3, very_far, out_of_reach, false),
    (4, ~very_far, ~out_of_reach, true),
    (4, ~out_of_reach, ~very_far, false),
  )

  var rows = List.filled(2, [u32(5); 8])
  (rows[0][column], rows[1][column]) = (from, to)
  expect Landmarks { rows, island_of: [0, 0] }.check(map) == is_right
}

test "so is a road between what should be two islands" {
  map = Atlas { arc_starts: [0, 1, 1], arcs: [Arc { to: 1, amount: 10 }] }
  expect not Landmarks { rows: List.filled(2, [u32(5); 8]), island_of: [0, 1] }.check(map)
}

// Bounds of 0 would pass every claim, and only make a sample slow.
test "most roads of a town are exactly as long as their bounds" {
  map = Atlas.read(store_of("store", town(12, :varied, 1)), :length)
  rows = Landmarks.survey(map).rows
  var exact = 0
  for from, row in rows {
    exact += map.arcs_from(u32(from)).count(arc => still_to_go(row, rows[arc.to]) == arc.amount)
  }

  expect exact > map.arcs.size / 2
}

test "a search that stops before its end is nearest is noticed" {
  map = Atlas { ids: [7, 8], arc_starts: [0, 1, 1], arcs: [Arc { to: 1, amount: 10 }] }
  landmarks = Landmarks { rows: List.filled(2, [u32(5); 8]), island_of: [0, 0] }
  var finder = Finder(map)
  finder.restart(0)
  expect not finder.check_done(landmarks, 1)

  finder.search(map, landmarks, 0, 1)
  expect finder.check_done(landmarks, 1)
}

// A two-way street through `count` junctions, whose ids start at `first`.
fn street(first: u64, count: Size) -> List<ListedRoad> {
  var roads = List<ListedRoad>()
  for from in first..first + u64(count - 1) {
    roads.push(ListedRoad { from, to: from + 1, length: 5 })
    roads.push(ListedRoad { from: from + 1, to: from, length: 5 })
  }

  roads
}

// How many junctions a search comes to.
fn effort(map: Atlas, landmarks: Landmarks, from: u64, to: u64) -> Int {
  var finder = Finder(map)
  numbers = map.numbers_of([from, to])
  _ = finder.route(map, landmarks, numbers[from], numbers[to])
  finder.steps.size - 1
}

test "a search on the mainland is steered, though an island comes first" {
  map = Atlas.read(store_of("store", street(0, 100) + street(1000, 400)), :length)
  expect effort(map, Landmarks.survey(map), 1200, 1300) < 110
}

test "searches are steered on every island, and none is needed between two" (sizes: [u8; 3]) {
  var roads = List<ListedRoad>()
  for at, size in sizes { roads.append(street(1000 * u64(at), 150 + Int(size))) }
  map = Atlas.read(store_of("store", roads), :length)
  landmarks = Landmarks.survey(map)
  for start in u64(0)..3 {
    for end in u64(0)..3 {
      // A route has 31 junctions, and there's one more beyond each of its ends.
      expect effort(map, landmarks, 1000 * start + 60, 1000 * end + 90)
        == if start == end { 33 } else { 0 }
    }
  }
}

test "a search is steered though the map's first part is only joined to it one way" {
  (from, to) = each((u64(1000), u64(99)), (u64(99), u64(1000)))
  roads = street(0, 100) + street(1000, 400) + [ListedRoad { from, to, length: 5 }]
  map = Atlas.read(store_of("store", roads), :length)
  landmarks = Landmarks.survey(map)
  expect effort(map, landmarks, 1200, 1230) == 33 and effort(map, landmarks, 1230, 1200) == 33
}

// One-way roads from each junction to the next.
fn lane(ids: [u64]) -> List<ListedRoad> {
  List.filled_by(ids.size - 1, at => ListedRoad { from: ids[at], to: ids[at + 1], length: 5 })
}

test "a search between two one-way approaches stops where it joins the rest of the map" {
  roads = street(0, 400) + lane([1000, 1001, 1002, 100]) + lane([2000, 2001, 2002, 300])
  map = Atlas.read(store_of("store", roads), :length)
  landmarks = Landmarks.survey(map)
  expect effort(map, landmarks, 1000, 2000) == 4
  expect effort(map, landmarks, 2001, 1001) == 3
}

test "wherever its ends lie, a journey with no route searches little of a town" (
  seed: u32,
  lengths: Lengths,
) {
  // The outskirts are 30 junctions with one-way roads to and from each other and the town.
  var roads = town(16, lengths, seed), rng = random.new(seed)
  outskirts = List.filled_by(30, at => u64(at + 1))
  ends = outskirts + List.filled_by(15, _ => roads[rng.below(roads.size)].from)
  for _ in 0..45 {
    (from, to) = (ends[rng.below(ends.size)], ends[rng.below(ends.size)])
    roads.push(ListedRoad { from, to, length: lengths.shortest })
  }

  map = Atlas.read(store_of("store", roads), :length)
  landmarks = Landmarks.survey(map)
  numbers = map.numbers_of(ends).values()
  var finder = Finder(map)
  for start in numbers {
    reached = graph.reachable([start], from => map.arcs_from(from).map(arc => arc.to))
    for end in numbers.filter(each => not reached.has(each)) {
      expect finder.route(map, landmarks, start, end) is none
      expect finder.steps.size < map.ids.size / 4
    }
  }
}

test "nor is the whole map searched if its outlying pages are all in one-way dead ends" {
  length = each(30, 100, 300)
  var roads = street(0, 100) + lane([1000, 1001, 1002, 40]) + lane([2000, 2001, 2002, 60])
  for from in [u64(0), 20, 40, 60, 80, 99] {
    roads.append(lane([from] + List.filled_by(length, at => 1000 * (from + 3) + u64(at))))
  }

  map = Atlas.read(store_of("store", roads), :length)
  landmarks = Landmarks.survey(map)
  expect effort(map, landmarks, 2001, 1001) == 3 and effort(map, landmarks, 50, 1001) == 0
}
