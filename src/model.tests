// A plain model of a road network, which knows nothing of pages, and generated edits to try on
// both.
import ./layout { Header }
import ./listings { Journey }
import ./network { Refusal }
import ./pool { Pool, Rewrite }
import ./tallies { Tally }
import ./traffic

// With this many, a store has several pages of 512 bytes, and no junction can outgrow one.
pub const id_count = 16
pub type Id = u64 where it < id_count

pub type Edit =
  | road(from: Id, to: Id, length: u32)
  | hub(id: Id, length: u8)  // Roads both ways between this junction and every third one.
  | remove_road(from: Id, to: Id)
  | remove_junction(id: Id)

pub data Model { ids: Set<u64> = Set(), lengths: Map<(u64, u64), u32> = Map() }

pub fn new_pool() -> Pool {
  pool.create("store", 512)
  pool.open("store", :writing)
}

// Puts a rewrite's pages in the pool, so that a test can go on without a commit.
pub fn apply_rewrite(edit pages: Pool, rewrite: any Rewrite) {
  numbers = rewrite.numbers()
  payloads = rewrite.payloads(pages, numbers)
  for at, number in numbers {
    pages.put(number, layout.decode(payloads[at]) else panic("bad page"))
  }
}

pub fn count_sample(edit pages: Pool, journeys: [Journey]) -> Tally {
  (tally, counts) = traffic.sample(edit pages, journeys)
  apply_rewrite(edit pages, counts)
  tally
}

// The bytes of every page after the header, and what the header says.
pub fn contents(pages: Pool) -> (Header, List<List<u8>>) {
  var payloads = List<List<u8>>()
  pages.each_page((_, content) => payloads.push(layout.encode(content)))
  (pages.header, payloads)
}

fn Model.set_road(edit self, edit pages: Pool, from: u64, to: u64, length: u32) {
  network.set_road(edit pages, from, to, length)
  @ids.extend([from, to])
  @lengths[(from, to)] = length
}

// Makes the edit in both the model and the store.
pub fn Model.apply(edit self, edit pages: Pool, change: Edit) {
  match change {
    :road(from, to, length) => @set_road(edit pages, from, to, length)
    :hub(id, length) => for other in id % 3..id_count by 3 {
      @set_road(edit pages, id, other, length)
      @set_road(edit pages, other, id, length)
    }
    :remove_road(from, to) => if @lengths.swap_remove((from, to)) is none {
      expect network.remove_road(edit pages, from, to) fails Refusal(_)
    } else {
      network.remove_road(edit pages, from, to)
    }
    :remove_junction(id) => if @ids.has(id) {
      network.remove_junction(edit pages, id)
      _ = @ids.swap_remove(id)
      @lengths.retain(((from, to), _) => from != id and to != id)
    } else {
      expect network.remove_junction(edit pages, id) fails Refusal.no_junction(_)
    }
  }
}

// The store has just the model's map, every page fits, and every road names its junction's page.
pub fn Model.expect_same(self, edit pages: Pool) {
  var homes = Map<u64, u32>(), lengths = Map<(u64, u64), u32>(), targets = List<(u64, u32)>()
  pages.each_page((number, content) => if content is :junctions(list) {
    expect 0 < list.sum(junction => junction.bytes()) <= 500
    for junction in list {
      expect homes.put(junction.id, number) is none
      for road in junction.roads {
        expect lengths.put((junction.id, road.to), road.length) is none
        targets.push((road.to, road.page))
      }
    }
  })

  expect Set.of(homes.keys()) == @ids and lengths == @lengths
  for (id, page) in targets { expect homes.get(id) == page }
  for id, page in homes { expect network.locate(edit pages, id) == page }
}

// The length of the shortest route from `start` to each junction that it reaches, by Bellman-Ford.
pub fn Model.distances(self, start: u64) -> Map<u64, Int> {
  var distances = Map.of_pairs([(start, 0)])
  for _ in 0..@ids.size {
    for (from, to), length in @lengths {
      so_far = copy (distances.get(from) else continue)
      distances[to] = min(so_far + length, distances.get(to) else Int.max_value())
    }
  }

  distances
}
