import system { FakeDisk }
import ./junctions { Junction, Road }
import ./network
import ./model { Edit, Model, new_pool }

with Fs, Disk, FileInfo, FileControl = FakeDisk.new()

test "edits leave a store that passes" (edits: List<Edit>) {
  var pages = new_pool(), expected = Model {}
  for change in edits { expected.apply(edit pages, change) }
  check(edit pages)
}

table Flaw    | detail: Str {
  stale_road  | "page 3 has a road to junction 2, which isn't on page 9"
  lost_source | "the two ends of a road disagree about it"
  second_road | "there are two roads from 1 to 2"
  second_copy | "page 4 has a second junction 2"
  empty_page  | "page 4 is empty, but not free"
  stale_entry | "the directory doesn't say that junction 2 is on page 3"
  stray_entry | "the directory has stray entries"
  leaked_page | "page 4 is free, but not listed"
  freed_twice | "page 4 is wrongly listed as free"
}

test "each kind of flaw is found" {
  var pages = new_pool()
  network.set_road(edit pages, 1, 2, 10)
  flaw = each(Flaw.all)
  match flaw {
    :stale_road => network.edit_junction(edit pages, 3, 1).roads[0].page = 9
    :lost_source => network.edit_junction(edit pages, 3, 2).sources.clear()
    :second_road => {
      network.edit_junction(edit pages, 3, 1).roads.push(Road { to: 2, page: 3, length: 4 })
    }
    :second_copy => _ = pages.allocate(:junctions([Junction { id: 2 }]))
    :empty_page => _ = pages.allocate(:junctions([]))
    :stale_entry => directory.put(edit pages, 2, 9)
    :stray_entry => directory.put(edit pages, 7, 3)
    :leaked_page => _ = pages.allocate(:free(0))
    :freed_twice => {
      number = pages.allocate(:junctions([]))
      for _ in 0..2 { pages.free(number) }
    }
  }

  found = {
    check(edit pages)
    ""
  } catch Damage(damage) {
    damage.detail
  }

  expect found == flaw.detail
}

test "any road that's lost at one end, or doubled at one or both, is found" (
  edits: List<Edit>,
  choice: u8,
) {
  var pages = new_pool(), expected = Model {}
  for change in edits + [:road(1, 2, 3)] { expected.apply(edit pages, change) }
  (from, to) = expected.lengths.key_at(Int(choice) % expected.lengths.size)
  (road_count, source_count) = (each(0..3), each(0..3))

  edit roads = network.edit_junction(edit pages, network.locate(edit pages, from), from).roads
  road = roads.remove(try roads.find_where(each => each.to == to))
  roads.grow_by(road_count, road)
  edit sources = network.edit_junction(edit pages, network.locate(edit pages, to), to).sources
  sources.retain(source => source != from)
  sources.grow_by(source_count, from)

  if road_count == source_count <= 1 {
    check(edit pages)
  } else {
    expect check(edit pages) fails Damage { .. }
  }
}
