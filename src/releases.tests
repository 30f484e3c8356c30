import random
import system { FakeDisk }
import ./audit
import ./model { new_pool }
import ./plain_release { PlainMap, PlainRoad }
import ./survey

with Fs, Disk, FileInfo, FileControl = FakeDisk.new()

// Also expects the store to be sound.
fn map_in(edit pages: Pool) -> PlainMap {
  audit.check(edit pages)
  var map = PlainMap {}
  pages.each_page((_, content) => if content is :junctions(list) {
    expect list.sum(junction => junction.bytes()) <= 500
    for junction in list {
      map.ids.add(junction.id)
      for road in junction.roads {
        map.roads.push(PlainRoad {
          from: junction.id,
          to: road.to,
          length: road.length,
          trips: road.trips,
        })
      }
    }
  })

  map.sorted()
}

fn numbered(changes: [Change]) -> List<Line> {
  List.filled_by(changes.size, at => Line { number: at + 1, change: changes[at] })
}

// A two-way street from 0 to 29 with trips, over several pages. Junction 30 all but fills its own.
fn street_and_hub() -> Pool {
  var pages = new_pool()
  for at in u64(0)..29 {
    network.set_road(edit pages, at, at + 1, 100, trips: u32(at % 5))
    network.set_road(edit pages, at + 1, at, 105, trips: u32(at % 7))
  }

  for to in u64(31)..55 { network.set_road(edit pages, 30, to, 10, trips: 2) }
  pages
}

test "any releases agree with a plain list of roads" (seed: u32) {
  var pages = street_and_hub(), rng = random.new(seed)
  for _ in 0..8 {
    before = map_in(edit pages)
    var after = copy before, changes = List<Change>(), refused: RefusedLine? = none
    for _ in 0..rng.below(40) {
      change = after.any_change(edit rng, 64)
      if after.apply(change) is some(reason) {
        if rng.below(20) > 0 { continue }
        refused = refused else RefusedLine { number: changes.size + 1, reason }
      }

      changes.push(change)
    }

    outcome = outcome_of(edit pages, changes)
    if refused is some(line) {
      expect outcome == :refused_line(line) and map_in(edit pages) == before
    } else if after.first_overfull() is some(id) {
      expect outcome == :refused(:too_many_roads(id)) and map_in(edit pages) == before
    } else {
      expect outcome == :applied(after.difference_from(before))
      expect map_in(edit pages) == after.sorted()
    }
  }
}

type Outcome = applied(Difference) | refused_line(RefusedLine) | refused(Refusal)

fn outcome_of(edit pages: Pool, changes: [Change]) -> Outcome {
  Outcome.applied(apply(edit pages, numbered(changes))) catch e {
    match e {
      RefusedLine(line) => :refused_line(line)
      Refusal(reason) => :refused(reason)
      else => panic("the store failed")
    }
  }
}

test "a junction may have more roads partway than any page could hold" {
  var pages = street_and_hub()
  before = map_in(edit pages)
  changes = List.filled_by(4000, at => Change.add_road(30, u64(100 + at), 1))
    + List.filled_by(4000, at => Change.remove_junction(u64(100 + at)))
  _ = apply(edit pages, numbered(changes))
  expect map_in(edit pages) == before
}

test "new junctions go beside their neighbors, though the line that links them comes last" {
  var pages = street_and_hub()
  _ = apply(edit pages, numbered([:add_road(100, 101, 1), :add_road(101, 0, 1)]))
  for id in [u64(100), 101] {
    expect network.locate(edit pages, id) == network.locate(edit pages, 0)
  }
}

test "a junction that's made again goes beside its new neighbor" {
  var pages = street_and_hub()
  expect network.locate(edit pages, 20) != network.locate(edit pages, 0)
  _ = apply(edit pages, numbered([:remove_junction(20), :add_road(20, 0, 1)]))
  expect network.locate(edit pages, 20) == network.locate(edit pages, 0)
}

test "a lone divide that splits no page leaves the crossings as they were" {
  expect street_and_hub().commit() is :finished
  var stored = pool.open("store", :reading), crossings_divided = 0
  before = survey.of_store(stored).crossings
  for PlainRoad { from, to, .. } in map_in(edit stored).roads {
    var pages = pool.open("store", :reading)
    _ = apply(edit pages, numbered([:divide(from, to, 100, 5)]))
    after = survey.of_store(pages).crossings
    if after.pages > before.pages { continue }

    expect after == before
    crossings_divided += Int(network.locate(edit pages, from) != network.locate(edit pages, to))
  }

  expect crossings_divided > 0
}
