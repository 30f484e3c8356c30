// A B+ tree that gives the page of each junction. A route search only asks it for the two ends.
//
// The root stays on one page. A node's first child takes every id below its second, whatever the
// first entry's id says. Nodes aren't merged, but one that empties is freed.
import ./junctions { JunctionId, PageNumber }
import ./layout { Entry, Node }
import ./page_images { damage }
import ./pool { Pool, directory_root }

// A node on the way from the root to an id. In a leaf, `at` is where that id is or would go.
data Waypoint { page: PageNumber, at: Size }

pub fn find(edit pages: Pool, id: JunctionId) -> PageNumber? {
  entry = try nearest(edit pages, id)
  if entry.id == id { entry.page } else { none }
}

// Returns the junction's entry if it has one, and otherwise that of the next id up or down. It's
// none only if there are no junctions.
pub fn nearest(edit pages: Pool, id: JunctionId) -> Entry? {
  (_, leaf) = path_to(edit pages, id)
  pages.read_node(leaf.page, node => copy (node.entries.get(leaf.at) else node.entries.last()))
}

pub fn put(edit pages: Pool, id: JunctionId, page: PageNumber) {
  (branches, leaf) = path_to(edit pages, id)
  set_in_leaf(edit pages.edit_node(leaf.page).entries, leaf.at, Entry { id, page })
  var grown = leaf.page
  for parent in reverse branches {
    sibling = split_if_overfull(edit pages, grown) else return
    pages.edit_node(parent.page).entries.insert(parent.at + 1, sibling)
    grown = parent.page
  }

  if split_if_overfull(edit pages, directory_root) is some(sibling) {
    add_level(edit pages, sibling)
  }
}

spec fn are_in_order(entries: [Entry]) -> Bool {
  every later in 0..entries.size {
    every earlier in 0..later { entries[earlier].id < entries[later].id }
  }
}

spec fn is_place_for(entries: [Entry], at: Int, id: JunctionId) -> Bool {
  every k, entry in entries { (k < at) == (entry.id < id) }
}

fn set_in_leaf(edit entries: List<Entry>, at: Size, entry: Entry) {
  // No other id's entry is lost or added, and the leaf stays in order, so the id has just one.
  claim entries.has(entry)
  claim every other: Entry {
    other.id == entry.id or entries.has(other) == (old entries).has(other)
  }

  claim if are_in_order(old entries) and is_place_for(old entries, at, entry.id) {
    are_in_order(entries)
  }

  if entries.get(at)?.id == entry.id { entries[at] = entry } else { entries.insert(at, entry) }
}

// The id has to be in the directory.
pub fn remove(edit pages: Pool, id: JunctionId) {
  (branches, leaf) = path_to(edit pages, id)
  for waypoint in reverse branches + [leaf] {
    edit node = pages.edit_node(waypoint.page)
    _ = node.entries.remove(waypoint.at)
    if not node.entries.is_empty() { return }
    if waypoint.page == directory_root { node.level = 0 } else { pages.free(waypoint.page) }
  }
}

// Returns the waypoints through the branches, from the root down, and then the one in the leaf.
fn path_to(edit pages: Pool, id: JunctionId) -> (List<Waypoint>, Waypoint) {
  var branches = List<Waypoint>(), page = directory_root, level_above = 256
  loop {
    (level, at, child) = pages.read_node(page, node => {
      position = position_in(node, id)
      (node.level, position, node.entries.get(position)?.page)
    })

    if level >= level_above { fail damage(page, "is at the wrong level of the directory") }
    if level == 0 { return (branches, Waypoint { page, at }) }

    branches.push(Waypoint { page, at })
    page = child else fail damage(page, "is an empty branch of the directory")
    level_above = level
  }
}

fn position_in(node: Node, id: JunctionId) -> Size {
  claim if node.level == 0 and are_in_order(node.entries) { is_place_for(node.entries, result, id) }

  // In a branch, it's the last child whose ids start at or below this one.
  claim if node.level > 0 and node.entries.size > 0 and are_in_order(node.entries[1..]) {
    every k in 1..node.entries.size { (k <= result) == (node.entries[k].id <= id) }
  }

  if node.level == 0 or node.entries.is_empty() {
    node.entries.partition_point(entry => entry.id < id)
  } else {
    node.entries[1..].partition_point(entry => entry.id <= id)
  }
}

// Moves the upper half to a new page, and returns the entry that the parent needs for it.
fn split_if_overfull(edit pages: Pool, page: PageNumber) -> Entry? {
  capacity = pages.capacity()
  edit node = pages.edit_node(page)
  if node.entries.size * layout.entry_bytes <= capacity { return none }

  upper = Node { level: node.level, entries: node.entries.split_off(node.entries.size / 2) }
  Entry { id: upper.entries[0].id, page: pages.allocate(:directory(upper)) }
}

// Moves what's left in the root down a level, beside the sibling that was split from it.
fn add_level(edit pages: Pool, sibling: Entry) {
  lower = pages.read_node(directory_root, node => copy node)
  level = lower.level + 1
  first = Entry { id: 0, page: pages.allocate(:directory(lower)) }
  pages.put(directory_root, :directory(Node { level, entries: [first, sibling] }))
}
