// Generated street maps, for comparing the fast forms of commands with the plain ones.
import random
import ./listings { ListedRoad }
import ./network
import ./pool { Pool }

// Lengths are from `shortest` up to that plus `spread`. With few of them, many routes tie.
pub table Lengths | shortest: u32 | spread: u32 {
  varied          | 20            | 200
  equal           | 1             | 1
  few             | 1             | 3
  some_zero       | 0             | 6
  often_zero      | 0             | 2
  huge            | 4_294_967_290 | 6
}

// A grid with gaps, one-way streets, repeated lines, loops, a few long roads and some islands. Its
// ids are scattered, and its roads are in no order.
pub fn town(side: Size, lengths: Lengths, seed: Int) -> List<ListedRoad> {
  var rng = random.new(seed), roads = List<ListedRoad>()
  ids = List.filled_by(side * side + 6, at => u64(at) *% 0xd134_2543_de82_ef95)
  var ends = List<(Int, Int)>()
  for at in 0..side * side {
    if (at + 1) % side != 0 and rng.below(5) > 0 { ends.push((at, at + 1)) }
    if at + side < side * side and rng.below(5) > 0 { ends.push((at, at + side)) }
    if rng.below(40) == 0 { ends.push((at, rng.below(side * side))) }
    if rng.below(40) == 0 { ends.push((at, at)) }
    if rng.below(20) == 0 and ends.last() is some(last) { ends.push(last) }
  }

  for at in side * side..ids.size by 2 { ends.push((at, at + 1)) }
  for (a, b) in ends {
    length = lengths.shortest + u32(rng.below(lengths.spread))
    kind = rng.below(10)
    if kind != 0 { roads.push(ListedRoad { from: ids[a], to: ids[b], length }) }
    if kind != 1 { roads.push(ListedRoad { from: ids[b], to: ids[a], length }) }
  }

  rng.shuffle(edit roads)
  roads
}

// Adds the roads one at a time to a new store, and saves it.
pub fn store_of(folder: Path, roads: [ListedRoad], page_size: Int = 512) -> Pool {
  pool.create(folder, page_size)
  var pages = pool.open(folder, :writing)
  for road in roads {
    network.set_road(edit pages, road.from, road.to, road.length)
  }

  expect pages.commit() is :finished
  pool.open(folder, :writing)
}

// Pairs of junctions that are in the map.
pub fn some_ends(roads: [ListedRoad], count: Size, seed: Int) -> List<(u64, u64)> {
  var rng = random.new(seed)
  List.filled_by(count, _ => (roads[rng.below(roads.size)].from, roads[rng.below(roads.size)].to))
}
