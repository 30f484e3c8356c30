// Looks for a way to put junctions on two sides that cuts little weight of roads, by the method of
// Fiduccia and Mattheyses. It only proposes. The module pairs decides what may be stored.
//
// This is the plain form of the search, which takes any group. The module lanes has a fast one.
import ./junctions { Junction, JunctionId }
import ./lanes { Board }

// How many different junctions a side is grown from. Trades are tried far more often than splits.
pub const split_seeds = 4
pub const trade_seeds = 2

// A road between two different junctions of a group, which are known by their positions. Two pages
// of the largest size hold fewer than 11,000.
pub data Tie { from: u16, to: u16, trips: u32 = 0 }

pub fn Tie.weight(self) -> Int { 1 + Int(@trips) }

// The junctions to divide. A road that leaves the group is left out, since it's a crossing
// whichever side it starts on.
pub data Group { bytes: List<u16> = [], ties: List<Tie> = [] }

data Link { to: Size, weight: Int }

// A group with each road listed at both of its ends.
type Graph { bytes: List<Int>, links: List<List<Link>> }

// `gains` says for each junction how much `cut` would fall if it changed sides.
type Division {
  is_right: List<Bool>,
  gains: List<Int>,
  cut: Int = 0,
  left_bytes: Int,
  right_bytes: Int = 0,
}

// Returns the junctions for the right side of a division in which neither side has more than
// `limit` bytes, or none if it found no such division.
pub fn bisect(junctions: [Junction], limit: Int) -> Set<JunctionId>? {
  var board = Board()
  ids_on_right(junctions, try Group.of(junctions).bisect(edit board, limit))
}

// Returns the junctions for the right side of a division that cuts less than this one, if it finds
// one within the limit. Either side may end up empty.
pub fn improve(left: [Junction], right: [Junction], limit: Int) -> Set<JunctionId>? {
  var board = Board()
  all = left + right
  ids_on_right(all, try Group.of(all).improve(edit board, left.size, limit))
}

fn ids_on_right(junctions: [Junction], is_right: [Bool]) -> Set<JunctionId> {
  var ids = Set<JunctionId>()
  for at, junction in junctions {
    if is_right[at] { ids.add(junction.id) }
  }

  ids
}

// Says for each junction whether it goes on the right.
pub fn Group.bisect(self, edit board: Board, limit: Int) -> List<Bool>? {
  if board.load(self) { board.bisect(self, limit) } else { plain_bisect(self, limit) }
}

// The first `left_count` junctions are on the left now.
pub fn Group.improve(self, edit board: Board, left_count: Size, limit: Int) -> List<Bool>? {
  if board.load(self) {
    board.improve(self, left_count, limit)
  } else {
    plain_improve(self, left_count, limit)
  }
}

fn plain_bisect(group: Group, limit: Int) -> List<Bool>? {
  (try Division.best_grown(Graph.of(group), limit, split_seeds)).is_right
}

fn plain_improve(group: Group, left_count: Size, limit: Int) -> List<Bool>? {
  graph = Graph.of(group)
  var division = Division.all_left(graph)
  for at in left_count..graph.bytes.size { division.flip(graph, at) }

  if division.cut == 0 { return none }

  // Single moves can lose patience before they reach a merge, which cuts nothing.
  if division.left_bytes + division.right_bytes <= limit {
    return List.filled(graph.bytes.size, false)
  }

  cut_before = division.cut
  division.refine(graph, limit)
  if division.cut < cut_before { return division.is_right }

  // Shifting the boundary can't turn it to run along the traffic, but starting afresh can.
  fresh = try Division.best_grown(graph, limit, trade_seeds)
  if fresh.cut < cut_before { fresh.is_right } else { none }
}

fn Group.of(junctions: [Junction]) -> Group {
  var positions = Map<JunctionId, u16>(), ties = List<Tie>()
  for at, junction in junctions { positions[junction.id] = u16(at) }
  for from, junction in junctions {
    for road in junction.roads {
      if positions.get(road.to) is some(to) and to != from {
        ties.push(Tie { from: u16(from), to, trips: road.trips })
      }
    }
  }

  Group { bytes: junctions.map(junction => u16(junction.bytes())), ties }
}

fn Graph.of(group: Group) -> Graph {
  var links = List.filled(group.bytes.size, List<Link>())
  for tie in group.ties {
    links[tie.from].push(Link { to: tie.to, weight: tie.weight() })
    links[tie.to].push(Link { to: tie.from, weight: tie.weight() })
  }

  Graph { bytes: group.bytes.map(bytes => Int(bytes)), links }
}

fn Division.all_left(graph: Graph) -> Division {
  Division {
    is_right: List.filled(graph.bytes.size, false),
    gains: graph.links.map(links => -links.sum(link => link.weight)),
    left_bytes: graph.bytes.sum(),
  }
}

fn Division.best_grown(graph: Graph, limit: Int, seed_count: Int) -> Division? {
  var best: Division? = none
  for seed in 0..graph.bytes.size by max(graph.bytes.size.ceil_div(seed_count), 1) {
    var division = Division.grown_from(graph, seed)
    division.refine(graph, limit)
    if division.fits(limit) and (best is not some(other) or division.cut < other.cut) {
      best = division
    }
  }

  best
}

// Starts the right side with `seed`, and adds its closest neighbors until it's the larger side.
fn Division.grown_from(graph: Graph, seed: Size) -> Division {
  var division = Division.all_left(graph)
  division.flip(graph, seed)
  while division.right_bytes < division.left_bytes {
    next = division.best_move(at => not division.is_right[at]) else panic("the left side is empty")
    division.flip(graph, next)
  }

  division
}

fn Division.fits(self, limit: Int) -> Bool { @left_bytes <= limit and @right_bytes <= limit }

// Moves a junction to the other side.
fn Division.flip(edit self, graph: Graph, at: Size) {
  is_right = not @is_right[at]
  @is_right[at] = is_right
  moved_right = if is_right { graph.bytes[at] } else { -graph.bytes[at] }
  @left_bytes -= moved_right
  @right_bytes += moved_right
  @cut -= @gains[at]
  @gains[at] = -@gains[at]
  for link in graph.links[at] {
    @gains[link.to] += if @is_right[link.to] == is_right {
      -2 * link.weight
    } else {
      2 * link.weight
    }
  }
}

fn Division.best_move(self, may_move: fn(Size) -> Bool) -> Size? {
  var best: Size? = none, best_gain = Int.min_value()
  for at, gain in @gains {
    if gain > best_gain and may_move(at) { (best, best_gain) = (at, gain) }
  }

  best
}

fn Division.refine(edit self, graph: Graph, limit: Int) {
  while @try_pass(graph, limit) {}
}

// Moves each junction at most once, best first and even at a loss, and then goes back to the best
// division on the way that fits. Returns whether that beats the one it started with.
fn Division.try_pass(edit self, graph: Graph, limit: Int) -> Bool {
  var has_moved = List.filled(graph.bytes.size, false), moves = List<Size>()
  var best_cut = if @fits(limit) { @cut } else { Int.max_value() }, moves_to_keep = 0

  // The pass ends after this many moves in a row that don't beat the best.
  patience = max(16, graph.bytes.size / 4)
  while moves.size < moves_to_keep + patience {
    // A side may overflow by one junction on the way, or two full pages could never swap any.
    next = @best_move(at => {
      not has_moved[at] and (if @is_right[at] { @left_bytes } else { @right_bytes }) <= limit
    }) else break

    @flip(graph, next)
    has_moved[next] = true
    moves.push(next)
    if @fits(limit) and @cut < best_cut { (best_cut, moves_to_keep) = (@cut, moves.size) }
  }

  for at in moves[moves_to_keep..] { @flip(graph, at) }
  moves_to_keep > 0
}
