// The directory that a new store would have after some junctions were put in it one by one, worked
// out before their pages are known. It splits just the nodes that the module directory would.
import sorted/numbers
import ./junctions { JunctionId, PageNumber }
import ./layout { Entry, Node }

// `items` are a leaf's junctions, in no order, or else a branch's children. Child i takes the ids
// from keys[i] up.
data PlannedNode { level: u8, keys: List<JunctionId> = [], items: List<u32> = [] }

// Node 0 is the root, and node n was allocated when the junction births[n - 1] was put in.
// `nearest` has what `directory.nearest` would have said of each origin but the first.
pub type FirstDirectory {
  nodes: List<PlannedNode> = [PlannedNode { level: 0 }],
  pub readonly births: List<u32> = [],
  pub readonly nearest: List<u32> = [],
}

pub fn FirstDirectory.empty() -> FirstDirectory { FirstDirectory {} }

// Junctions are known by their positions in `ids`. `origins` are in order.
pub fn FirstDirectory.of(ids: [JunctionId], origins: [u32], capacity: Size) -> FirstDirectory {
  var tree = FirstDirectory {}
  most_entries = capacity / layout.entry_bytes
  for junction, id in ids {
    leaf = tree.leaf_for(id)
    if origins.get(tree.nearest.size + 1) == u32(junction) {
      tree.nearest.push(nearest_in(tree.nodes[leaf].items, ids, id))
    }

    tree.nodes[leaf].items.push(u32(junction))
    if tree.nodes[leaf].items.size > most_entries {
      tree.split_up_from(ids, id, most_entries)
      tree.births.grow_to(tree.nodes.size - 1, u32(junction))
    }
  }

  tree
}

// A binary search with no branches on the keys, since the ids come in no order.
inline fn PlannedNode.position_of(self, id: JunctionId) -> Size {
  var at: Size = 0, count = @keys.size
  while count > 1 {
    half = count / 2
    at += half & -Int(@keys[at + half] <= id)
    count -= half
  }

  at
}

inline fn FirstDirectory.leaf_for(self, id: JunctionId) -> u32 {
  var node: u32 = 0
  for _ in 0..@nodes[0].level { node = @nodes[node].items[@nodes[node].position_of(id)] }
  node
}

fn nearest_in(leaf: [u32], ids: [JunctionId], id: JunctionId) -> u32 {
  // Ids above this one come first, from the lowest, and then those below it, from the highest.
  leaf.min_by(junction => if ids[junction] > id { ids[junction] - id } else { ~ids[junction] })
    else panic("only an empty directory has an empty leaf")
}

// Splits the overfull nodes on the way to an id.
fn FirstDirectory.split_up_from(edit self, ids: [JunctionId], id: JunctionId, most_entries: Size) {
  (key, sibling) = @split_below(0, ids, id, most_entries) else return
  level = @nodes[0].level + 1
  lower = replace(edit @nodes[0], PlannedNode {
    level,
    keys: [0, key],
    items: [u32(@nodes.size), sibling],
  })

  @nodes.push(lower)
}

// Returns the key and the number of the node's new sibling, if it had to be split.
fn FirstDirectory.split_below(
  edit self,
  node: u32,
  ids: [JunctionId],
  id: JunctionId,
  most_entries: Size,
) -> (JunctionId, u32)? {
  if @nodes[node].level > 0 {
    at = @nodes[node].position_of(id)
    (key, sibling) = try @split_below(@nodes[node].items[at], ids, id, most_entries)
    @nodes[node].keys.insert(at + 1, key)
    @nodes[node].items.insert(at + 1, sibling)
    if @nodes[node].items.size <= most_entries { return none }
  }

  (key, upper) = @nodes[node].split(ids)
  @nodes.push(upper)
  (key, u32(@nodes.size - 1))
}

// Takes out the upper half, and returns it with its lowest id.
fn PlannedNode.split(edit self, ids: [JunctionId]) -> (JunctionId, PlannedNode) {
  half = @items.size / 2
  if @level > 0 {
    upper = PlannedNode {
      level: @level,
      keys: @keys.split_off(half),
      items: @items.split_off(half),
    }

    return (upper.keys[0], upper)
  }

  keys = @items.map(junction => ids[junction])
  var sorted = copy keys, upper = List.filled(keys.size, u32(0)), lower_count = 0, upper_count = 0
  numbers.sort_u64s(edit sorted)
  middle = sorted[half]
  for at, key in keys {
    upper[upper_count] = @items[at]
    @items[lower_count] = @items[at]
    lower_count += Int(key < middle)
    upper_count += Int(key >= middle)
  }

  @items.truncate(lower_count)
  upper.truncate(upper_count)
  (middle, PlannedNode { level: 0, items: upper })
}

// `pages` has the page of each node.
pub fn FirstDirectory.node(
  self,
  number: u32,
  ids: [JunctionId],
  homes: [PageNumber],
  pages: [PageNumber],
) -> Node {
  PlannedNode { level, keys, items } = @nodes[number]
  if level > 0 {
    return Node {
      level,
      entries: List.filled_by(items.size, at => Entry { id: keys[at], page: pages[items[at]] }),
    }
  }

  Node {
    level,
    entries: sorted_by_id(items.map(junction => Entry {
      id: ids[junction],
      page: homes[junction],
    })),
  }
}

// Plain numbers sort much faster, so each entry's position goes in its id's low bits if there's
// room.
fn sorted_by_id(take entries: List<Entry>) -> List<Entry> {
  lowest = entries.min_by(entry => entry.id)?.id else return entries
  shift = u64(entries.size).bit_width()
  if entries.any(entry => (entry.id - lowest).bit_width() + shift > 64) {
    return entries.sorted_by(entry => entry.id)
  }

  var keys = List.filled_by(entries.size, at => ((entries[at].id - lowest) << shift) | u64(at))
  numbers.sort_u64s(edit keys)
  keys.map(key => entries[Int(key & ((1 << shift) - 1))])
}
