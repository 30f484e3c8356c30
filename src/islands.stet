// An island is a part of a map that no road joins to the rest, in either direction. A mainland is
// one too. Each is known by its first junction in the atlas, and a page may hold several.
import graph
import ./atlas { Atlas }

// The island of each junction.
pub fn of(map: Atlas) -> List<u32> {
  var sets = graph.UnionFind.new()
  for from in 0..map.ids.size {
    for arc in map.arcs_from(u32(from)) { _ = sets.union(from, arc.to) }
  }

  List.filled_by(map.ids.size, junction => u32(sets.find(junction)))
}
