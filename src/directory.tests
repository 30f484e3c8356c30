import random
import system { FakeDisk }
import ./model { new_pool }

with Fs, Disk, FileInfo, FileControl = FakeDisk.new()

fn node_count(pages: Pool) -> Int {
  var count = 0
  pages.each_page((_, content) => if content is :directory(_) { count += 1 })
  count
}

// A run of neighboring ids fills or empties whole nodes.
data Run { first: u8, count: u8, page: PageNumber? }

test "agrees with a map" (runs: List<Run>) {
  var pages = new_pool(), model = Map<JunctionId, PageNumber>()
  for run in runs {
    for id in u64(run.first)..u64(run.first) + run.count {
      if run.page is some(page) {
        put(edit pages, id, page)
        model[id] = page
      } else if model.swap_remove(id) is not none {
        remove(edit pages, id)
      }
    }
  }

  for id in u64(0)..512 {
    expect find(edit pages, id) == model.get(id)
    expect (nearest(edit pages, id) is none) == model.is_empty()
  }
}

test "three levels survive a commit, and shrink back to the root" {
  var ids = List.filled_by(3000, at => u64(at * 7)) + [u64.max_value()], rng = random.new(1)
  match each("up", "down", "shuffled") {
    "down" => ids.reverse()
    "shuffled" => rng.shuffle(edit ids)
    else => {}
  }

  var writer = new_pool()
  for at, id in ids { put(edit writer, id, u32(at)) }
  expect writer.commit() is :finished

  var pages = pool.open("store", :writing)
  expect pages.read_node(directory_root, node => node.level) == 2

  // Ids come back after the nodes that held them have gone.
  for id in ids[..2000] { remove(edit pages, id) }
  for at, id in ids[..2000] { put(edit pages, id, u32(at)) }
  for at, id in ids {
    expect find(edit pages, id) == u32(at)
    remove(edit pages, id)
    expect find(edit pages, id) is none
  }

  expect node_count(pages) == 1
}

// Returns the entries in the leaves below a node, whose ids have to be from `low` up to `high`.
fn entries_below(pages: Pool, page: PageNumber, low: u64, high: u64) -> List<Entry> {
  :directory(node) = pages.peek(page) else panic("page {page} isn't a node")
  expect node.entries.size <= 41 and (page == directory_root or not node.entries.is_empty())
  if node.level == 0 {
    expect node.entries.all(entry => low <= entry.id < high)
    return node.entries
  }

  var found = List<Entry>()
  for at, entry in node.entries {
    from = if at == 0 { low } else { max(low, entry.id) }
    to = min(high, node.entries.get(at + 1)?.id else high)
    found.append(entries_below(pages, entry.page, from, to))
  }

  found
}

test "a deep tree stays in order while long stretches of ids come and go" (seed: u32) {
  set_time_limit(120s)
  var pages = new_pool(), rng = random.new(seed), model = List<PageNumber?>.filled(2500, none)
  for round in u32(0)..5 {
    (first, count) = if round == 0 { (0, model.size) } else { (rng.below(2500), rng.below(2500)) }
    var ids = List.filled_by(count, at => (first + at) % model.size)
    if rng.below(2) == 0 { rng.shuffle(edit ids) }
    for id in ids {
      if round % 2 == 0 {
        put(edit pages, u64(id), round)
        model[id] = round
      } else if model[id].take() is not none {
        remove(edit pages, u64(id))
      }
    }

    entries = entries_below(pages, directory_root, 0, 2500)
    expect entries
      == List
        .filled_by(model.size, id => id)
        .filter_map(id => model[id].map(page => Entry { id: u64(id), page }))
    for id in u64(0)..2500 by 37 {
      above = entries.partition_point(entry => entry.id < id)
      expect find(edit pages, id) == model[Int(id)]
      beside = entries[max(above - 1, 0)..min(above + 1, entries.size)]
      if nearest(edit pages, id) is some(entry) {
        expect beside.has(entry)
      } else {
        expect entries.is_empty()
      }
    }
  }
}
