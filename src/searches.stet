// Finds distances from one junction a page at a time, which keeps the work in the processor's
// cache.
//
// A page's turn comes by the nearest arrival that's waiting there, and it then spreads distances
// over all of its junctions. Some aren't final yet, so a page may get several turns. Once every
// waiting arrival is beyond some distance, those up to it are final.
import ./junctions { JunctionId, PageNumber, Stop }
import ./page_images { damage }
import ./sheets { Sheet }

pub const unreached = 1 << 62

// A way to the junction `id` from another page. `at` is its position, once its page has had a turn.
pub data Arrival {
  distance: Int,
  id: JunctionId,
  from: JunctionId,
  page: PageNumber,
  from_page: PageNumber,
  length: u32,
  at: u16 = 0,
}

// The last road of a shortest way to some junction.
pub data Way<Place> { from: Place, from_id: JunctionId, length: u32 }

// What a search knows about a page.
//
// The first `applied` arrivals are the best so far, and the rest are waiting. `distances` has one
// for each junction, and then for each exit the distance below which it's worth sending an arrival.
// Those and the sheet are dropped when the search has moved on, since the arrivals can restore
// them.
pub type Patch {
  pub readonly page: PageNumber,
  pub readonly nearest: Int = unreached,
  pub readonly farthest: Int = 0,  // Of the junctions that have been reached.
  pub readonly arrivals: List<Arrival> = [],
  applied: u32 = 0,
  is_all_reached: Bool = false,
  turn: Int = unreached,
  sheet: Frozen<Sheet>? = none,
  distances: List<Int> = [],
}

data Turn { key: Int, patch: u32 }

fn is_sooner(a: Turn, b: Turn) -> Bool { a.key < b.key }

// Scratch space: a ring of the junctions whose roads have to be followed.
type Worklist { ring: List<u16> = [], is_listed: List<Bool> = [] }

pub type Search {
  pub readonly patches: List<Patch> = [],
  pub readonly waiting: Size = 0,  // The pages that have a turn coming.
  patch_of_page: List<u32>,        // Each plus 1, or 0 if there's none.
  turns: Heap<Turn> = Heap(),
  open: List<u32> = [],  // The patches that have their sheets.
  most_open: Size = 64,
  worklist: Worklist = Worklist {},
}

pub fn Search.new(page_count: PageNumber) -> Search {
  Search { patch_of_page: List.filled(page_count, 0) }
}

fn starting_at(start: Stop) -> Arrival {
  Arrival {
    distance: 0,
    id: start.id,
    from: start.id,
    page: start.page,
    from_page: start.page,
    length: 0,
  }
}

// Which of `count` shares of a search has this page.
pub fn share_of(page: PageNumber, count: Int) -> Int { (Int(page *% 0x9e37_79b1) * count) >> 32 }

pub fn Search.into_shares(take self, count: Int) -> List<Search> {
  var shares = List.filled_by(count, _ => Search.new(u32(@patch_of_page.size)))
  for patch in take @patches {
    edit share = shares[share_of(patch.page, count)]
    index = u32(share.patches.size)
    share.patch_of_page[patch.page] = index + 1
    if patch.sheet is not none { share.open.push(index) }
    if patch.turn != unreached {
      share.waiting += 1
      share.turns.push(Turn { key: patch.turn, patch: index }, is_sooner)
    }

    share.patches.push(patch)
  }

  shares
}

pub fn Search.patch(self, page: PageNumber) -> read Patch? {
  @patches.get(Int(try @patch_of_page.get(page)) - 1)
}

pub inline fn Search.deliver(edit self, arrival: Arrival) {
  edit number = @patch_of_page.get(arrival.page) else fail damage(arrival.page, "is cut short")
  if number == 0 {
    @patches.push(Patch { page: arrival.page })
    number = u32(@patches.size)
  }

  edit patch = @patches[number - 1]
  if patch.is_all_reached and arrival.distance > patch.farthest { return }

  if patch.arrivals.is_empty() { patch.arrivals.reserve_exact(8) }
  patch.arrivals.push(arrival)
  patch.nearest = min(patch.nearest, arrival.distance)
  key = arrival.distance
  if key < patch.turn {
    @waiting += Int(patch.turn == unreached)
    patch.turn = key
    @turns.push(Turn { key, patch: number - 1 }, is_sooner)
  }
}

// Searches until the distance to `end` is final, or it has come to `most_pages` pages. Returns the
// least distance that it found.
pub inline fn Search.run<E>(
  edit self,
  start: Stop,
  end: Stop,
  most_pages: Size,
  load: fn(PageNumber) -> Frozen<Sheet> fails E,
) -> Int {
  var best = unreached, sent = List<Arrival>()
  @deliver(starting_at(start))
  while @patches.size < most_pages and @has_turn_within(best) {
    if @take_turn(edit sent, load) == end.page { best = @distance_to(end, load) }
    for arrival in sent { @deliver(arrival) }
    sent.clear()
  }

  best
}

// Whether a page is waiting that could matter to a route of this length.
pub fn Search.has_turn_within(edit self, length: Int) -> Bool {
  while @turns.peek() is some(turn) {
    if @patches[turn.patch].turn == turn.key { return turn.key <= length }
    @turns.pop(is_sooner)
  }

  false
}

// Gives the next page its turn, and returns its number. `has_turn_within` has to have found one.
// The arrivals at other pages are added to `sent`.
pub inline fn Search.take_turn<E>(
  edit self,
  edit sent: List<Arrival>,
  load: fn(PageNumber) -> Frozen<Sheet> fails E,
) -> PageNumber {
  turn = @turns.pop(is_sooner) else panic("no page is waiting")
  @waiting -= 1
  if @open.size >= @most_open { @close_behind(turn.key) }

  @reopen(turn.patch, load)
  edit patch = @patches[turn.patch]
  patch.turn = unreached
  patch.spread(edit @worklist, edit sent)
  patch.page
}

fn Search.close_behind(edit self, distance: Int) {
  @open.retain(index => {
    edit patch = @patches[index]
    if patch.farthest >= distance or patch.turn != unreached { return true }

    patch.sheet = none
    patch.distances = []
    patch.arrivals.shrink_to_fit()
    false
  })

  @most_open = @open.size + max(@open.size / 4, 64)
}

inline fn Search.reopen<E>(edit self, index: u32, load: fn(PageNumber) -> Frozen<Sheet> fails E) {
  edit patch = @patches[index]
  if patch.sheet is not none { return }

  sheet = load(patch.page)
  patch.distances = List.filled(sheet.ids.size + sheet.exits.size, unreached)
  patch.sheet = sheet
  @open.push(index)
  if patch.applied > 0 {
    waiting = patch.arrivals.split_off(patch.applied)
    var sent_before = List<Arrival>()
    patch.applied = 0
    patch.spread(edit @worklist, edit sent_before)
    patch.arrivals.append(waiting)
  }
}

// Applies the waiting arrivals, and follows the roads from each junction that they bring nearer.
simd fn Patch.spread(edit self, edit worklist: Worklist, edit sent: List<Arrival>) {
  sheet = @sheet else panic("the patch is closed")
  count = sheet.ids.size
  ring_size = 1 << u64(count).bit_width()
  worklist.ring.grow_to(ring_size, 0)
  worklist.is_listed.grow_to(count, false)
  edit ring = worklist.ring[..ring_size]
  edit is_listed = worklist.is_listed[..count]
  @distances.edit_split(count, (edit distances, edit limits) => {
    var head = 0, tail = 0
    for edit arrival in @arrivals[@applied..] {
      at = sheet.ids.find(arrival.id) else fail damage(@page, "lacks junction {arrival.id}")
      arrival.at = u16(at)
      is_nearer = arrival.distance < distances[at]
      distances[at] = min(distances[at], arrival.distance)
      ring[tail] = u16(at)
      tail += Int(is_nearer & (not is_listed[at]))
      is_listed[at] |= is_nearer

      // The road back is of no use unless it's as good as the way that's known there.
      known = arrival.distance - arrival.length
      for k, exit in sheet.exits {
        limits[k] = min(limits[k], if exit.to == arrival.from { known + 1 } else { unreached })
      }
    }

    if tail == 0 { return }

    while head != tail {
      from = Int(ring[head])
      head = (head + 1) & (ring_size - 1)
      is_listed[from] = false
      so_far = distances[from]
      for link in sheet.links[sheet.starts[from]..sheet.starts[from + 1]] {
        distance = so_far + link.length
        is_nearer = distance < distances[link.to]
        distances[link.to] = min(distances[link.to], distance)
        ring[tail] = link.to
        tail = (tail + Int(is_nearer & (not is_listed[link.to]))) & (ring_size - 1)
        is_listed[link.to] |= is_nearer
      }
    }

    for k, exit in sheet.exits {
      distance = distances[exit.from] + exit.length
      if distance < limits[k] {
        limits[k] = distance
        sent.push(Arrival {
          distance,
          id: exit.to,
          from: sheet.ids[exit.from],
          page: exit.page,
          from_page: @page,
          length: exit.length,
        })
      }
    }

    var farthest = 0, most = 0
    for distance in distances {
      most = max(most, distance)
      farthest = max(farthest, distance & (unreached - 1))
    }

    (@farthest, @is_all_reached) = (farthest, most < unreached)
  })

  @arrivals.retain(arrival => arrival.distance == @distances[arrival.at])
  @applied = u32(@arrivals.size)
}

// Passes on a junction's patch and sheet, and its position. Returns none if it hasn't been reached.
inline fn Search.look_up<T: Owned, E>(
  edit self,
  stop: Stop,
  load: fn(PageNumber) -> Frozen<Sheet> fails E,
  look: fn(Patch, Sheet, Size) -> T,
) -> T? {
  if (try @patch(stop.page)).applied == 0 { return none }

  index = @patch_of_page[stop.page] - 1
  @reopen(index, load)
  patch = @patches[index]
  sheet = patch.sheet else panic("the patch is closed")
  at = sheet.ids.find(stop.id) else fail damage(stop.page, "lacks junction {stop.id}")
  if patch.distances[at] == unreached { none } else { look(patch, sheet, at) }
}

pub fn Search.distance_to<E>(
  edit self,
  stop: Stop,
  load: fn(PageNumber) -> Frozen<Sheet> fails E,
) -> Int {
  @look_up(stop, load, (patch, _, at) => patch.distances[at]) else unreached
}

// Every road by which a junction, whose distance is final, can be reached at that distance.
pub fn Search.ways_into<E>(
  edit self,
  stop: Stop,
  load: fn(PageNumber) -> Frozen<Sheet> fails E,
) -> List<Way<Stop>> {
  @look_up(stop, load, (patch, sheet, at) => {
    var ways = List<Way<Stop>>()
    for link in sheet.links {
      if link.to == at
          and link.from != at
          and patch.distances[link.from] + link.length == patch.distances[at] {
        ways.push(Way {
          from: Stop { id: sheet.ids[link.from], page: stop.page },
          from_id: sheet.ids[link.from],
          length: link.length,
        })
      }
    }

    for arrival in patch.arrivals[..patch.applied] {
      if arrival.at == at {
        ways.push(Way {
          from: Stop { id: arrival.from, page: arrival.from_page },
          from_id: arrival.from,
          length: arrival.length,
        })
      }
    }

    ways
  }) else []
}
