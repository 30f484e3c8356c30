// Applies a map release. Its lines change a draft of just the junctions that they touch, and the
// pages then get only the difference, so they never have to hold a half-changed map.
import ./directory
import ./drafts { Draft, Links }
import ./junctions { JunctionId }
import ./network { Refusal }
import ./pool { Pool }
import ./release_lines { Change, Line }
import ./road_lists { RoadList }
import ./walks

pub data RefusedLine { number: Int, reason: Refusal }

// How the map after a release differs from the map before it.
pub data Difference {
  junctions_added: Int,
  junctions_removed: Int,
  roads_added: Int,
  roads_removed: Int,
  lengths_changed: Int,
}

// `fetched` has each id that was looked up in the store, whether or not it was there. `removed` has
// each one that a line removed, even if a later line made it again.
type Release {
  before: Draft = Draft {},
  after: Draft = Draft {},
  fetched: Set<JunctionId> = Set(),
  removed: Set<JunctionId> = Set(),
}

pub fn apply(edit pages: Pool, lines: [Line]) -> Difference {
  var release = Release {}
  for Line { number, change } in lines {
    release.prepare_for(edit pages, change)
    release.after.apply(change) catch Refusal(reason) { fail RefusedLine { number, reason } }
  }

  capacity = pages.capacity()
  overfull = release.after.junctions.filter((_, links) => links.bytes() > capacity)
  if overfull.keys().min() is some(id) { fail Refusal.too_many_roads(id) }

  // With the removals first, no junction or page is ever larger than it is in the end.
  release.store_removals(edit pages)
  release.store_additions(edit pages)
  difference(release.before, release.after)
}

fn Release.prepare_for(edit self, edit pages: Pool, change: Change) {
  match change {
    :add_road(from, to, _) | :remove_road(from, to) => @fetch(edit pages, [from, to])
    :divide(from, to, middle, _) => @fetch(edit pages, [from, to, middle])
    :remove_junction(id) | :join(id) => {
      @fetch(edit pages, [id])
      @fetch(edit pages, @after.neighbors_of(id))
      @removed.add(id)
    }
  }
}

fn Release.fetch(edit self, edit pages: Pool, ids: [JunctionId]) {
  for id in ids {
    if not @fetched.add(id) { continue }

    page = directory.find(edit pages, id) else continue
    links = network.read_junction(edit pages, page, id, Links.of)
    @before.junctions[id] = links
    @after.junctions[id] = links
  }
}

// A junction that's made again may be somewhere else, so it and its roads are stored afresh.
fn Release.keeps_ends(self, from: JunctionId, to: JunctionId) -> Bool {
  not @removed.has(from) and not @removed.has(to)
}

fn Release.store_removals(self, edit pages: Pool) {
  for road in @before.roads_missing_from(@after) {
    if @keeps_ends(road.from, road.to) { network.remove_road(edit pages, road.from, road.to) }
  }

  for id in @removed {
    if @before.junctions.has(id) { network.remove_junction(edit pages, id) }
  }
}

// Roads are stored as a walk meets them, as in an import. Each walk starts from the stored map if
// it can, so that every new junction finds a neighbor there.
fn Release.store_additions(self, edit pages: Pool) {
  var roads = @after.roads_where((from, to, stretch) => {
    not @keeps_ends(from, to) or @before.road(from, to) != stretch
  })

  roads.sort_by(road => @is_new(road.from) and @is_new(road.to))
  var list = RoadList.of(roads)
  _ = walks.reorder(edit list)
  for road in list.roads {
    (from, to) = (list.ids[road.from], list.ids[road.to])
    network.set_road(edit pages, from, to, road.length, @after.junctions[from].roads[to].trips)
  }

  // A new junction stays, even if later lines took all of its roads.
  for id, _ in @after.junctions {
    if @is_new(id) { network.add_if_new(edit pages, id, beside: id) }
  }
}

fn Release.is_new(self, id: JunctionId) -> Bool {
  @removed.has(id) or not @before.junctions.has(id)
}

fn difference(before: Draft, after: Draft) -> Difference {
  resized = after.roads_where((from, to, stretch) => {
    before.road(from, to) is some(former) and former.length != stretch.length
  })

  Difference {
    junctions_added: after.junctions.count((id, _) => not before.junctions.has(id)),
    junctions_removed: before.junctions.count((id, _) => not after.junctions.has(id)),
    roads_added: after.roads_missing_from(before).size,
    roads_removed: before.roads_missing_from(after).size,
    lengths_changed: resized.size,
  }
}
