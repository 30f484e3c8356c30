// The search of the module cuts, move for move, with a junction in each lane of some vectors.
//
// A junction's score is its gain, shifted up, over its position, counted down, plus `movable` until
// it has moved. That's negated on the right side. So the best move from the left is the greatest
// score, the best from the right is the least, and a move adds one row of a table to the scores.
import ./cuts { Group, split_seeds, trade_seeds }

const width = 16
const movable = 1 << 30

// The table grows with the square of this.
const most_junctions = 1024

type Block = [i32; width]

// A row of `moves` is what a junction's move to the right adds to the scores. `start` has the
// scores when all are on the left. The rest is scratch space, which is kept from one group to the
// next.
pub type Board {
  blocks: Size = 0,
  shift: Int where 0 <= it <= 10 = 0,
  moves: List<Block> = [],
  start: List<Block> = [],
  scores: List<Block> = [],
  trial: List<Block> = [],
  taken: List<Move> = [],
}

// `side` is 0 for a move from the left, and -1 for one from the right.
data Move { at: u16, side: i32 }

data Balance { cut: Int, left_bytes: Int, right_bytes: Int }

fn Balance.fits(self, limit: Int) -> Bool { (@left_bytes <= limit) & (@right_bytes <= limit) }

pub fn Board.new() -> Board { Board {} }

// Returns false if the group is too large, or its scores mightn't fit in their lanes.
pub simd fn Board.load(edit self, group: Group) -> Bool {
  count = group.bytes.size
  if count > most_junctions { return false }

  shift = u64(max(count - 1, 0)).bit_width()
  if group.ties.sum(tie => tie.weight()) + 1 >= (movable / 2) >> shift { return false }

  blocks = count.ceil_div(width)
  (@blocks, @shift) = (blocks, shift)
  @moves.clear()
  @moves.grow_to(count * blocks, [0; width])
  @start.clear()
  @start.grow_to(blocks, [0; width])
  edit moves = @moves[..]
  edit start = @start[..]
  for at in 0..count {
    tag = i32(movable + (1 << shift) - 1 - at)
    start[at / width][at % width] = tag
    moves[at * blocks + at / width][at % width] = -tag
  }

  for tie in group.ties {
    step = i32.wrap(tie.weight() <<% shift)
    moves[tie.from * blocks + tie.to / width][tie.to % width] +%= step *% 2
    moves[tie.to * blocks + tie.from / width][tie.from % width] +%= step *% 2
    start[tie.from / width][tie.from % width] -%= step
    start[tie.to / width][tie.to % width] -%= step
  }

  @trial.grow_to(blocks, [0; width])
  @taken.grow_to(count, Move { at: 0, side: 0 })
  true
}

// The part of a score that goes when its junction moves.
inline fn Board.tag(self, at: Int) -> i32 { i32(movable + (1 << @shift) - 1 - at) }

inline fn total_of(bytes: [u16]) -> Int { bytes.sum(each => Int(each)) }

inline fn position_in(score: Int, shift: Int) -> Int { ~score & ((1 << shift) - 1) }
inline fn gain_in(score: Int, shift: Int) -> Int { (score - movable) >> shift }

// Adds a row to the scores, or subtracts it if `side` is -1. Returns the greatest and the least.
inline fn add_row(edit scores: [Block], row: [Block], side: i32) -> (i32, i32) {
  require row.size == scores.size

  var highs = [i32(0); width], lows = [i32(0); width]
  for block in 0..scores.size {
    var sums = [i32(0); width]
    for k in 0..width {
      sums[k] = (scores[block][k] -% side) +% (row[block][k] ^ side)
    }

    for k in 0..width { highs[k] = max(highs[k], sums[k]) }
    for k in 0..width { lows[k] = min(lows[k], sums[k]) }
    scores[block] = sums
  }

  extremes(highs, lows)
}

inline fn extremes(highs: Block, lows: Block) -> (i32, i32) {
  var high = highs[0], low = lows[0]
  for k in 0..width { high = max(high, highs[k]) }
  for k in 0..width { low = min(low, lows[k]) }
  (high, low)
}

inline fn extremes_of(scores: [Block]) -> (i32, i32) {
  var highs = [i32(0); width], lows = [i32(0); width]
  for block in scores {
    for k in 0..width { highs[k] = max(highs[k], block[k]) }
    for k in 0..width { lows[k] = min(lows[k], block[k]) }
  }

  extremes(highs, lows)
}

// Lets the junctions that have moved, which are all on the right, move again.
inline fn Board.release_right(edit self, count: Size) {
  for block in 0..@blocks {
    first = i32(block * width)
    tag = @tag(block * width)
    var scores = copy @scores[block]
    for k in 0..width {
      has_moved = (scores[k] < movable / 2) & (first +% i32(k) < i32(count))
      scores[k] -%= if has_moved { tag -% i32(k) } else { 0 }
    }

    @scores[block] = scores
  }
}

fn Board.sides(self, count: Size) -> List<Bool> {
  List.filled_by(count, at => @scores[at / width][at % width] < 0)
}

// Like `cuts.plain_bisect`, for the group that was loaded.
pub simd fn Board.bisect(edit self, group: Group, limit: Int) -> List<Bool>? {
  @best_grown(group, limit, split_seeds, Int.max_value())
}

// Like `cuts.plain_improve`, for the group that was loaded.
pub simd fn Board.improve(edit self, group: Group, left_count: Size, limit: Int) -> List<Bool>? {
  count = group.bytes.size
  var cut = 0
  for tie in group.ties {
    cut += tie.weight() * Int((tie.from < left_count) != (tie.to < left_count))
  }

  if cut == 0 { return none }

  var balance = Balance {
    cut,
    left_bytes: total_of(group.bytes[..left_count]),
    right_bytes: total_of(group.bytes[left_count..]),
  }

  if balance.left_bytes + balance.right_bytes <= limit { return List.filled(count, false) }

  @scores.clear()
  @scores.extend(@start)
  blocks = @blocks
  rows = @moves[left_count * blocks..count * blocks]
  for block in 0..blocks {
    var sums = copy @scores[block]
    for at in block..rows.size by blocks {
      for k in 0..width { sums[k] +%= rows[at][k] }
    }

    @scores[block] = sums
  }

  @release_right(count)
  @refine(group.bytes, edit balance, limit)
  if balance.cut < cut { return @sides(count) }

  @best_grown(group, limit, trade_seeds, cut)
}

// Returns the best division that fits, if it cuts less than `to_beat`.
inline fn Board.best_grown(
  edit self,
  group: Group,
  limit: Int,
  seed_count: Int,
  to_beat: Int,
) -> List<Bool>? {
  (count, total) = (group.bytes.size, total_of(group.bytes))
  var best: List<Bool>? = none, best_cut = to_beat
  for seed in 0..count by max(count.ceil_div(seed_count), 1) {
    var balance = @grow_from(group.bytes, total, seed)
    @refine(group.bytes, edit balance, limit)
    if balance.fits(limit) and balance.cut < best_cut {
      (best, best_cut) = (@sides(count), balance.cut)
    }
  }

  best
}

simd fn Board.grow_from(edit self, bytes: [u16], total: Int, seed: Int) -> Balance {
  @scores.clear()
  @scores.extend(@start)
  (blocks, shift) = (@blocks, @shift)
  edit scores = @scores[..blocks]
  var score = Int(scores[seed / width][seed % width]), cut = 0, right_bytes = 0
  loop {
    at = position_in(score, shift)
    cut -= gain_in(score, shift)
    right_bytes += bytes[at]
    score = add_row(edit scores, @moves[at * blocks..][..blocks], 0).0
    if right_bytes >= total - right_bytes { break }
  }

  @release_right(bytes.size)
  Balance { cut, left_bytes: total - right_bytes, right_bytes }
}

simd fn Board.refine(edit self, bytes: [u16], edit balance: Balance, limit: Int) {
  (blocks, shift) = (@blocks, @shift)
  patience = max(16, bytes.size / 4)
  loop {
    edit trial = @trial[..blocks]
    trial.copy_from(@scores)
    var (high, low) = extremes_of(trial)
    var now = copy balance, count = 0, to_keep = 0
    var best_cut = if now.fits(limit) { now.cut } else { Int.max_value() }
    while count < to_keep + patience {
      from_left = Int(high) & -Int(now.right_bytes <= limit)
      from_right = -Int(low) & -Int(now.left_bytes <= limit)
      score = max(from_left, from_right)
      if score < movable / 2 { break }

      at = position_in(score, shift)
      side = (from_left - from_right) >> 63
      (high, low) = add_row(edit trial, @moves[at * blocks..][..blocks], i32.wrap(side))
      moved_right = (Int(bytes[at]) ^ side) - side
      now.left_bytes -= moved_right
      now.right_bytes += moved_right
      now.cut -= gain_in(score, shift)
      @taken[count] = Move { at: u16(at), side: i32.wrap(side) }
      count += 1
      is_best = now.fits(limit) & (now.cut < best_cut)
      best_cut = if is_best { now.cut } else { best_cut }
      to_keep = if is_best { count } else { to_keep }
    }

    if to_keep == 0 { return }

    balance.cut = best_cut
    for Move { at, side } in @taken[..to_keep] {
      _ = add_row(edit @scores, @moves[Int(at) * blocks..][..blocks], side)
      @scores[at / width][at % width] -= (@tag(at) ^ side) - side
      moved_right = (Int(bytes[at]) ^ Int(side)) - side
      balance.left_bytes -= moved_right
      balance.right_bytes += moved_right
    }
  }
}
