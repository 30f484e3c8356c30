// Lets neighboring pages trade junctions, until no two of them find a trade that saves crossings.
//
// A round tries its pairs of pages in order of their numbers. A trade only depends on the earlier
// ones that share a page with it, so the rest run side by side with the same result.
import cores
import parallel
import sorted/numbers
import ./atlas { Atlas }
import ./junctions { PageNumber }
import ./moves { Moves }
import ./placements { Placement }
import ./pool { Pool }
import ./survey { Crossings }
import ./trades { Holding, Trade, Trader }

pub data Outcome { trades: Int = 0, saved: Int = 0, before: Crossings, after: Crossings }

// The version of a page that has no junctions left, and so takes no part in any more trades.
const emptied_version = 1 << 60

// How many junctions a core recounts at a time.
const part_size = 1 << 16

// `position` is in the round. `failed_at` is the sum of the pages' versions when they last found no
// trade, or else -1.
data Pairing { left: PageNumber, right: PageNumber, position: u32 = 0, failed_at: Int = -1 }

// A core's scratch space, and what it found for its share of some pairs. It also frees the holdings
// that those replace, so that the others don't wait for that.
type Worker {
  trader: Trader = Trader(),
  found: List<(Pairing, Trade?)> = [],
  replaced: List<Holding> = [],
}

// `homes` and `neighbors` are as they were at the start of the round. Of two pages that a road
// joins, at least one lists the other as a neighbor. A page's version counts its trades.
type Packing {
  holdings: List<Holding>,
  homes: List<PageNumber>,
  neighbors: List<List<PageNumber>>,
  versions: List<Int>,
  is_unsettled: List<Bool>,
  emptied: List<(u32, PageNumber)> = [],  // With the position of its pairing in that round.
  trades: Int = 0,
  saved: Int = 0,
}

// Each trade lowers the weighted count of crossings, so this ends. The moves have to be saved along
// with the pool.
pub fn run(edit pages: Pool) -> (Outcome, Moves) {
  // The count that it reports is that of the moves, and no page changes unless that's lower.
  claim if succeeds and result is (outcome, moves) {
    outcome.after.weighted
        == crossings_among(moves.map, moves.placement.homes, 0, moves.placement.homes.size)
      and outcome.saved == outcome.before.weighted - outcome.after.weighted
      and (outcome.saved > 0 or moves.is_empty())
  }

  var map = Atlas.read(pages, :trips), packing = Packing.of(edit map), pairings = List<Pairing>()
  before = packing.recount(map)
  var workers = List.filled_by(min(cores.count(), map.page_count().ceil_div(64)), _ => Worker {})

  loop {
    pairings = packing.pairings_after(pairings)
    if pairings.is_empty() { break }

    packing.run_round(edit pairings, edit workers, pages.capacity())
    packing.follow_moves()
  }

  // Each trade only looked at its own two pages. Nothing is saved unless a full recount agrees.
  after = packing.recount(map)
  if before.weighted - after.weighted != packing.saved {
    panic("the trades didn't save what they promised")
  }

  _ = take workers
  Packing { holdings, homes, emptied, trades, saved, .. } = take packing
  var members = List<List<u32>>()
  for holding in take holdings { members.push(holding.into_members()) }
  placement = Placement.of(members, homes) else panic("the trades lost track of a junction")
  moves = Moves.of(edit pages, map, placement, emptied.map(each => each.1))
  if saved <= 0 and not moves.is_empty() { panic("junctions were moved for nothing") }

  (Outcome { trades, saved, before, after }, moves)
}

fn Packing.of(edit map: Atlas) -> Packing {
  count = map.page_count()
  var homes = List<PageNumber>()
  homes.reserve_exact(map.ids.size)
  for page in 0..count { homes.grow_to(map.page_starts[page + 1], u32(page)) }
  Packing {
    holdings: parallel.filled_by(count, page => Holding.of(map, u32(page))),
    homes,
    neighbors: replace(edit map.neighbors, []),
    versions: List.filled(count, 0),
    is_unsettled: List.filled(count, true),
  }
}

// The weighted crossings of the junctions from `first` up to `end`, if they're on these pages.
pub spec fn crossings_among(map: Atlas, homes: [PageNumber], first: Int, end: Int) -> Int {
  range_list(first, end).sum(junction => placements.crossings_at(map, homes, junction))
}

fn Packing.recount(self, map: Atlas) -> Crossings {
  claim result.weighted == crossings_among(map, @homes, 0, @homes.size)

  parts = parallel.filled_by(@homes.size.ceil_div(part_size), at => {
    recount_part(map, @homes, at * part_size, min((at + 1) * part_size, @homes.size))
  })

  var total = Crossings { pages: @holdings.count(holding => not holding.members.is_empty()) }
  for at, part in parts {
    invariant total.weighted == crossings_among(map, @homes, 0, min(at * part_size, @homes.size))

    total.roads += part.roads
    total.weighted += part.weighted
  }

  total
}

fn recount_part(map: Atlas, homes: [PageNumber], first: Size, end: Size) -> Crossings {
  claim result.weighted == crossings_among(map, homes, first, end)

  var roads = 0, weighted = 0
  for junction in first..end {
    for arc in map.arcs_from(u32(junction)) {
      crosses = homes[arc.to] != homes[junction]
      roads += Int(crosses)
      weighted += Int(crosses) * (1 + Int(arc.amount))
    }
  }

  Crossings { roads, weighted }
}

// Each pair of pages that a road joins, in either direction. Two pages that found no trade won't
// find one until either has traded with a third, so one of them has to be unsettled.
fn Packing.pairings_after(self, earlier: [Pairing]) -> List<Pairing> {
  var keys = List<u64>()
  for page, others in @neighbors {
    for other in others {
      if @is_unsettled[page] or @is_unsettled[other] {
        keys.push(key_of(min(u32(page), other), max(u32(page), other)))
      }
    }
  }

  numbers.sort_u64s(edit keys)
  keys.dedup()
  var at = 0
  keys.map(key => {
    while at < earlier.size and key_of(earlier[at].left, earlier[at].right) < key { at += 1 }
    if earlier.get(at) is some(same) and key_of(same.left, same.right) == key { return same }
    Pairing { left: u32(key >> 32), right: u32.wrap(key) }
  })
}

fn key_of(left: PageNumber, right: PageNumber) -> u64 { (u64(left) << 32) | right }

// Groups the pairings so that no two in a wave share a page, and any two that do share one keep
// their order.
fn waves_of(pairings: [Pairing], page_count: Size) -> List<List<Pairing>> {
  var waves = List<List<Pairing>>(), next_wave = List.filled(page_count, u32(0))
  for at, pairing in pairings {
    wave = max(next_wave[pairing.left], next_wave[pairing.right])
    if wave == waves.size { waves.push([]) }
    waves[wave].push(Pairing { ..pairing, position: u32(at) })
    next_wave[pairing.left] = wave + 1
    next_wave[pairing.right] = wave + 1
  }

  waves
}

fn Packing.version_of(self, pairing: Pairing) -> Int {
  @versions[pairing.left] + @versions[pairing.right]
}

fn Packing.run_round(edit self, edit pairings: [Pairing], edit workers: [Worker], capacity: Int) {
  @is_unsettled.fill(false)
  first_emptied = @emptied.size
  for wave in waves_of(pairings, @holdings.size) {
    due = wave.filter(pairing => pairing.failed_at < @version_of(pairing) < emptied_version)
    count = min(workers.size, due.size)
    workers[..count].parallel_each((first, edit worker) => {
      worker.try_all(
        @holdings,
        due[first * due.size / count..(first + 1) * due.size / count],
        capacity,
      )
    })

    for edit worker in workers {
      while worker.found.pop() is some((pairing, found)) {
        if take found is some(trade) {
          @apply(pairing, trade, edit worker.replaced)
        } else {
          pairings[pairing.position].failed_at = @version_of(pairing)
        }
      }
    }
  }

  @emptied[first_emptied..].sort()
}

fn Worker.try_all(edit self, holdings: [Holding], pairings: [Pairing], capacity: Int) {
  @replaced.clear()
  for pairing in pairings {
    holdings.prefetch(pairing.left)
    holdings.prefetch(pairing.right)
  }

  for at, pairing in pairings {
    if pairings.get(at + 1) is some(next) {
      holdings[next.left].prefetch()
      holdings[next.right].prefetch()
    }

    @found.push((pairing, @trader.trade(holdings[pairing.left], holdings[pairing.right], capacity)))
  }
}

fn Packing.apply(edit self, pairing: Pairing, take trade: Trade, edit replaced: List<Holding>) {
  Trade { left, right, saved } = take trade
  @trades += 1
  @saved += saved
  replaced.push(replace(edit @holdings[pairing.left], left))
  replaced.push(replace(edit @holdings[pairing.right], right))
  for page in [pairing.left, pairing.right] {
    @versions[page] += 1
    @is_unsettled[page] = true
    if @holdings[page].members.is_empty() {
      @versions[page] = emptied_version
      @emptied.push((pairing.position, page))
    }
  }
}

// Brings `homes` and `neighbors` up to date.
fn Packing.follow_moves(edit self) {
  for page, holding in @holdings {
    if @is_unsettled[page] {
      for junction in holding.members { @homes[junction] = u32(page) }
    }
  }

  @neighbors.parallel_chunks(
    1024,
    (first, edit lists) => for at, edit others in lists {
      if @is_unsettled[first + at] or others.any(other => @is_unsettled[other]) {
        others.clear()
        for exit in @holdings[first + at].exits { others.push_unique(@homes[exit.to]) }
      }
    },
  )
}
