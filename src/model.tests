// A plain model of a road network, which knows nothing of pages, and generated edits to try on
// both.
import ./network { Refusal }
import ./pool { Pool }

// With this many, a store has several pages of 512 bytes, and no junction can outgrow one.
pub const id_count = 16
pub type Id = u64 where it < id_count

pub type Edit =
  | road(from: Id, to: Id, length: u32)
  | hub(id: Id, length: u8)  // Roads both ways between this junction and every third one.
  | remove_road(from: Id, to: Id)
  | remove_junction(id: Id)

pub data Model { ids: Set<u64> = Set(), lengths: Map<(u64, u64), u32> = Map() }

pub fn new_pool() -> Pool {
  pool.create("store", 512)
  pool.open("store", :writing)
}

fn Model.set_road(edit self, edit pages: Pool, from: u64, to: u64, length: u32) {
  network.set_road(edit pages, from, to, length)
  @ids.extend([from, to])
  @lengths[(from, to)] = length
}

// Makes the edit in both the model and the store.
pub fn Model.apply(edit self, edit pages: Pool, change: Edit) {
  match change {
    :road(from, to, length) => @set_road(edit pages, from, to, length)
    :hub(id, length) => for other in id % 3..id_count by 3 {
      @set_road(edit pages, id, other, length)
      @set_road(edit pages, other, id, length)
    }
    :remove_road(from, to) => if @lengths.swap_remove((from, to)) is none {
      expect network.remove_road(edit pages, from, to) fails Refusal(_)
    } else {
      network.remove_road(edit pages, from, to)
    }
    :remove_junction(id) => if @ids.has(id) {
      network.remove_junction(edit pages, id)
      _ = @ids.swap_remove(id)
      @lengths.retain(((from, to), _) => from != id and to != id)
    } else {
      expect network.remove_junction(edit pages, id) fails Refusal.no_junction(_)
    }
  }
}

// The store has just the model's map, every page fits, and every road names its junction's page.
pub fn Model.expect_same(self, edit pages: Pool) {
  var homes = Map<u64, u32>(), lengths = Map<(u64, u64), u32>(), targets = List<(u64, u32)>()
  pages.each_page((number, content) => if content is :junctions(list) {
    expect 0 < list.sum(junction => junction.bytes()) <= 500
    for junction in list {
      expect homes.put(junction.id, number) is none
      for road in junction.roads {
        expect lengths.put((junction.id, road.to), road.length) is none
        targets.push((road.to, road.page))
      }
    }
  })

  expect Set.of(homes.keys()) == @ids and lengths == @lengths
  for (id, page) in targets { expect homes.get(id) == page }
  for id, page in homes { expect network.locate(edit pages, id) == page }
}

// The length of the shortest route from `start` to each junction that it reaches, by Bellman-Ford.
pub fn Model.distances(self, start: u64) -> Map<u64, Int> {
  var distances = Map.of_pairs([(start, 0)])
  for _ in 0..@ids.size {
    for (from, to), length in @lengths {
      so_far = copy (distances.get(from) else continue)
      distances[to] = min(so_far + length, distances.get(to) else Int.max_value())
    }
  }

  distances
}
