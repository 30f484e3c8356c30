import random
import system { FakeDisk }
import ./model { new_pool }

with Fs, Disk, FileInfo, FileControl = FakeDisk.new()

fn node_count(pages: Pool) -> Int {
  var count = 0
  pages.each_page((_, content) => if content is :directory(_) { count += 1 })
  count
}

// A run of neighboring ids fills or empties whole nodes.
data Run { first: u8, count: u8, page: PageNumber? }

test "agrees with a map" (runs: List<Run>) {
  var pages = new_pool(), model = Map<JunctionId, PageNumber>()
  for run in runs {
    for id in u64(run.first)..u64(run.first) + run.count {
      if run.page is some(page) {
        put(edit pages, id, page)
        model[id] = page
      } else if model.swap_remove(id) is not none {
        remove(edit pages, id)
      }
    }
  }

  for id in u64(0)..512 {
    expect find(edit pages, id) == model.get(id)
    expect (nearest(edit pages, id) is none) == model.is_empty()
  }
}

test "three levels survive a commit, and shrink back to the root" {
  var ids = List.filled_by(3000, at => u64(at * 7)) + [u64.max_value()], rng = random.new(1)
  match each("up", "down", "shuffled") {
    "down" => ids.reverse()
    "shuffled" => rng.shuffle(edit ids)
    else => {}
  }

  var writer = new_pool()
  for at, id in ids { put(edit writer, id, u32(at)) }
  expect writer.commit() is :finished

  var pages = pool.open("store", :writing)
  expect pages.read_node(directory_root, node => node.level) == 2

  // Ids come back after the nodes that held them have gone.
  for id in ids[..2000] { remove(edit pages, id) }
  for at, id in ids[..2000] { put(edit pages, id, u32(at)) }
  for at, id in ids {
    expect find(edit pages, id) == u32(at)
    remove(edit pages, id)
    expect find(edit pages, id) is none
  }

  expect node_count(pages) == 1
}
