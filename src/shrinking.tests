import random
import system { FakeDisk }
import ./junctions { Junction, JunctionId }
import ./model { Edit, Model, new_pool }
import ./network
import ./reorganization
import ./survey
import ./towns { store_of, town }
import ./page_images

with Fs, Disk, FileInfo, FileControl = FakeDisk.new()

// Each page's junctions, by the first one's id, and with no page numbers.
fn packing(pages: Pool) -> Map<JunctionId, List<Junction>> {
  var found = Map<JunctionId, List<Junction>>()
  pages.each_page((_, content) => if content is :junctions(list) { found[list[0].id] = list })
  for _, edit list in found {
    for edit junction in list {
      for edit road in junction.roads { road.page = 0 }
    }
  }

  found
}

fn free_count(pages: Pool) -> Int {
  var count = 0
  pages.each_page((_, content) => if content is :free(_) { count += 1 })
  count
}

fn reopened(take pages: Pool) -> Pool {
  expect pages.commit() is :finished
  pool.open("store", :writing)
}

// Saves the pool, and expects a shrink to give back every free page and to keep the rest.
fn shrunk(take unsaved: Pool) -> Pool {
  var pages = reopened(unsaved)
  before = (packing(pages), survey.of_store(pages))
  size = Fs.files["store/pages"].size - 512 * free_count(pages)
  rest = run(edit pages)
  expect rest.file_bytes == size and pages.commit(rest) is :finished

  var after = pool.open("store", :writing)
  audit.check(edit after)
  expect Fs.files["store/pages"].size == size and free_count(after) == 0
  expect (packing(after), survey.of_store(after)) == before
  after
}

test "any edits agree with a model, with shrinks between them" (rounds: List<List<Edit>>) {
  var pages = new_pool(), expected = Model {}
  for id in u64(0)..model.id_count { expected.apply(edit pages, :hub(id, 1)) }
  for edits in rounds {
    for change in edits { expected.apply(edit pages, change) }
    pages = shrunk(pages)
    expected.expect_same(edit pages)
  }
}

// Reorganizes a town and removes a range of its ids, until none are left. That empties nodes of
// the directory too.
fn wear_down(side: Size, seed: Int) {
  roads = town(side, :varied, seed)
  var pages = store_of("store", roads), rng = random.new(seed)
  var ids = Set.of(roads.flat_map(road => [road.from, road.to])).keys().sorted()
  for road in roads {
    network.set_road(edit pages, road.from, road.to, road.length, u32(rng.below(9)))
  }

  while not ids.is_empty() {
    (_, moves) = reorganization.run(edit pages)
    model.apply_rewrite(edit pages, moves)
    if rng.below(2) == 0 { pages = shrunk(pages) }

    count = min(ids.size, side * side / 3)
    first = rng.below(ids.size - count + 1)
    for id in ids[first..first + count] { network.remove_junction(edit pages, id) }
    ids.remove_range(first, first + count)
    pages = shrunk(pages)
  }

  expect pages.file_bytes() == 1536
}

test "any town keeps its packing as it shrinks to nothing" (seed: u32) { wear_down(12, seed) }

test "so does one whose directory has three levels" {
  set_time_limit(120s)
  wear_down(44, each(1..4))
}

test "a list of free pages that has a page in use, a loop or a gap is damage" {
  var pages = new_pool()
  network.set_road(edit pages, 1, 2, 10)
  spare = pages.allocate(:free(0))
  match each("in use", "loop", "gap") {
    "in use" => _ = pages.add_to_free_list(3)
    "loop" => for _ in 0..2 { pages.free(spare) }
    else => {}
  }

  expect run(edit pages) fails page_images.Damage { .. }
}
