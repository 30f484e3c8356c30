// Lets neighboring pages trade junctions, until no two of them find a trade that saves crossings.
//
// A round tries its pairs of pages in order of their numbers. A trade only depends on the earlier
// ones that share a page with it, so the rest run side by side with the same result.
import cores
import parallel
import sorted/numbers
import ./atlas { Atlas }
import ./junctions { PageNumber }
import ./moves { Moves }
import ./pool { Pool }
import ./survey { Crossings }
import ./trades { Trade, Trader }

pub data Outcome { trades: Int = 0, saved: Int = 0, before: Crossings, after: Crossings }

// `failed_at` is the sum of the pages' versions when they last found no trade, or else -1.
data Pairing { left: PageNumber, right: PageNumber, failed_at: Int = -1 }

// A core's scratch space, and what it found for its share of some pairs.
type Worker { trader: Trader, found: List<(u32, Trade?)> = [] }

// `homes` and `neighbors` are as they were at the start of the round. A page's version counts its
// trades.
type Packing {
  members: List<List<u32>>,
  homes: List<PageNumber>,
  neighbors: List<List<PageNumber>>,
  versions: List<u32>,
  is_unsettled: List<Bool>,
  is_changed: List<Bool>,
  emptied: List<PageNumber> = [],
  trades: Int = 0,
  saved: Int = 0,
}

// Each trade lowers the weighted count of crossings, so this ends. The moves have to be saved along
// with the pool.
pub fn run(edit pages: Pool) -> (Outcome, Moves) {
  var map = Atlas.read(pages, :trips), packing = Packing.of(edit map), pairings = List<Pairing>()
  before = packing.recount(map)
  var workers = List.filled_by(min(cores.count(), map.page_count().ceil_div(64)), _ => Worker {
    trader: Trader(map),
  })

  loop {
    pairings = packing.pairings_after(pairings)
    if pairings.is_empty() { break }

    packing.run_round(map, edit pairings, edit workers, pages.capacity())
    packing.follow_moves(map)
  }

  // Each trade only looked at its own two pages. Nothing is saved unless a full recount agrees.
  after = packing.recount(map)
  if before.weighted - after.weighted != packing.saved {
    panic("the trades didn't save what they promised")
  }

  _ = take workers
  Packing { members, homes, is_changed, emptied, trades, saved, .. } = take packing
  (
    Outcome { trades, saved, before, after },
    Moves.of(edit pages, map, members, homes, is_changed, emptied),
  )
}

fn Packing.of(edit map: Atlas) -> Packing {
  count = map.page_count()
  var homes = List<PageNumber>()
  homes.reserve_exact(map.ids.size)
  members = List.filled_by(count, page => {
    (first, end) = (map.page_starts[page], map.page_starts[page + 1])
    homes.grow_to(end, u32(page))
    List.filled_by(end - first, at => first + u32(at))
  })

  Packing {
    members,
    homes,
    neighbors: replace(edit map.neighbors, []),
    versions: List.filled(count, 0),
    is_unsettled: List.filled(count, true),
    is_changed: List.filled(count, false),
  }
}

fn Packing.recount(self, map: Atlas) -> Crossings {
  (roads, trips) = parallel.fold(
    @homes.size,
    @homes.size.ceil_div(1 << 16) + 1,
    (0, 0),
    (edit sums, junction) => for arc in map.arcs_from(u32(junction)) {
      crosses = Int(@homes[arc.to] != @homes[junction])
      sums = (sums.0 + crosses, sums.1 + crosses * arc.amount)
    },
    (edit sums, take part) => { sums = (sums.0 + part.0, sums.1 + part.1) },
  )

  Crossings { pages: @members.count(list => not list.is_empty()), roads, weighted: roads + trips }
}

// Each pair of pages that a road joins, in either direction. Two pages that found no trade won't
// find one until either has traded with a third, so one of them has to be unsettled.
fn Packing.pairings_after(self, earlier: [Pairing]) -> List<Pairing> {
  var keys = List<u64>()
  for page, others in @neighbors {
    for other in others {
      if @is_unsettled[page] or @is_unsettled[other] {
        keys.push(key_of(min(u32(page), other), max(u32(page), other)))
      }
    }
  }

  numbers.sort_u64s(edit keys)
  keys.dedup()
  var at = 0
  keys.map(key => {
    while at < earlier.size and key_of(earlier[at].left, earlier[at].right) < key { at += 1 }
    if earlier.get(at) is some(same) and key_of(same.left, same.right) == key { return same }
    Pairing { left: u32(key >> 32), right: u32.wrap(key) }
  })
}

fn key_of(left: PageNumber, right: PageNumber) -> u64 { (u64(left) << 32) | right }

// Groups the positions of the pairings so that no two in a wave share a page, and any two that do
// share one keep their order.
fn waves_of(pairings: [Pairing], page_count: Size) -> List<List<u32>> {
  var waves = List<List<u32>>(), next_wave = List.filled(page_count, u32(0))
  for at, pairing in pairings {
    wave = max(next_wave[pairing.left], next_wave[pairing.right])
    if wave == waves.size { waves.push([]) }
    waves[wave].push(u32(at))
    next_wave[pairing.left] = wave + 1
    next_wave[pairing.right] = wave + 1
  }

  waves
}

fn Packing.version_of(self, pairing: Pairing) -> Int {
  Int(@versions[pairing.left]) + Int(@versions[pairing.right])
}

fn Packing.run_round(
  edit self,
  map: Atlas,
  edit pairings: [Pairing],
  edit workers: [Worker],
  capacity: Int,
) {
  @is_unsettled.fill(false)
  var emptied = List<(u32, PageNumber)>()
  for wave in waves_of(pairings, @members.size) {
    due = wave.filter(at => {
      pairing = pairings[at]
      not @members[pairing.left].is_empty()
        and not @members[pairing.right].is_empty()
        and pairing.failed_at != @version_of(pairing)
    })

    count = min(workers.size, due.size)
    workers[..count].parallel_each(
      (first, edit worker) => for index in first..due.size by count {
        Pairing { left, right, .. } = pairings[due[index]]
        worker.found.push(
          (due[index], worker.trader.trade(map, @members[left], @members[right], capacity))
        )
      }
    )

    for edit worker in workers {
      while worker.found.pop() is some((at, found)) {
        edit pairing = pairings[at]
        if take found is some(trade) {
          if @apply(pairing, trade) is some(page) { emptied.push((at, page)) }
        } else {
          pairing.failed_at = @version_of(pairing)
        }
      }
    }
  }

  for (_, page) in emptied.sorted() { @emptied.push(page) }
}

// Returns the page that the trade empties, if there is one.
fn Packing.apply(edit self, pairing: Pairing, take trade: Trade) -> PageNumber? {
  Trade { left, right, saved } = take trade
  @trades += 1
  @saved += saved
  @members[pairing.left] = left
  @members[pairing.right] = right
  var emptied: PageNumber? = none
  for page in [pairing.left, pairing.right] {
    @versions[page] += 1
    @is_unsettled[page] = true
    if @members[page].is_empty() { emptied = page }
  }

  emptied
}

// Brings `homes` and `neighbors` up to date. A page changes if it traded, or has a road to one that
// did.
fn Packing.follow_moves(edit self, map: Atlas) {
  var stale = List<PageNumber>()
  for page, others in @neighbors {
    if @is_unsettled[page] {
      for junction in @members[page] { @homes[junction] = u32(page) }
    }

    if @is_unsettled[page] or others.any(other => @is_unsettled[other]) { stale.push(u32(page)) }
  }

  var lists = parallel.map(stale, page => {
    var others = List<PageNumber>()
    for junction in @members[page] {
      for arc in map.arcs_from(junction) {
        if @homes[arc.to] != page { others.push_unique(@homes[arc.to]) }
      }
    }

    others
  })

  for at, page in stale {
    @neighbors[page] = lists[at].take()
    @is_changed[page] = true
  }
}
