import system { FakeDisk }
import ./junctions { Junction, Road }
import ./model { Edit, Model, new_pool }
import ./towns { store_of, town }

with Fs, Disk, FileInfo, FileControl = FakeDisk.new()

// The proofs about trades and samples start from an atlas, so it's compared here with `decode`.
fn expect_true_atlas(pages: Pool, measure: Measure) {
  map = Atlas.read(pages, measure)
  var next: u32 = 0
  pages.each_page((page, content) => if content is :junctions(list) {
    for junction in list {
      expect map.stop(next) == Stop { id: junction.id, page }
        and map.bytes[next] == junction.bytes()
      expect map.arcs_from(next).map(arc => (map.stop(arc.to), arc.amount))
        == junction.roads.map(road => {
          (
            Stop { id: road.to, page: road.page },
            if measure is :length { road.length } else { road.trips },
          )
        })

      next += 1
    }
  })

  expect map.ids.size == next
}

test "an atlas has just what the pages hold, after any edits" (
  edits: List<Edit>,
  measure: Measure,
) {
  var pages = new_pool(), expected = Model {}
  for change in edits { expected.apply(edit pages, change) }
  expect_true_atlas(pages, measure)
}

test "so it has for a town, whose scattered ids collide in a scanner" (seed: u32) {
  expect_true_atlas(store_of("store", town(10, :varied, seed), 2048), :length)
}

test "so it has when roads lead from one batch of pages to another" {
  var pages = store_of("store", [], 65_536)
  for page in u32(3)..14 {
    roads = List.filled_by(22, at => Road {
      to: u64(6 + at),
      page: u32(3 + at / 2),
      length: page,
      trips: u32(at) + 14 - page,
    })

    list = List.filled_by(2, at => Junction { id: 2 * u64(page) + u64(at), roads })
    expect pages.allocate(:junctions(list)) == page
  }

  expect pages.commit() is :finished
  saved = pool.open("store", :reading)
  expect saved.batches().size == 4 and Atlas.read(saved, :length).most_trips == 32
  expect_true_atlas(saved, each(Measure.all))
}
