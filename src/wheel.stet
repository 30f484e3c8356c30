// A priority queue for a search, whose keys never fall below the last one that was taken.
//
// Keys are read as digits of ten bits. An item waits at the level of the highest digit in which its
// key differs from the current one, and moves down when the current key gets that far.

const digit_bits = 10
const digit_count = 1 << digit_bits
const bucket_count = 7 * digit_count

// Each bucket is a linked list of cells, and so are the free ones. Cell 0 ends a list.
data Cell { key: Int = 0, item: u32 = 0, next: u32 = 0 }

pub type Wheel {
  pub readonly key: Int = 0,  // Of the last item that was taken.
  cells: List<Cell> = [Cell {}],
  first_free: u32 = 0,
  buckets: List<u32> = List.filled(bucket_count, 0),
  occupied: [u64; bucket_count / 64] = [0; bucket_count / 64],  // A bit for each bucket.
}

pub fn Wheel.new() -> Wheel { Wheel {} }

pub inline fn Wheel.push(edit self, key: Int, item: u32) {
  require key >= @key

  var at = @first_free
  if at == 0 {
    at = u32(@cells.size)
    @cells.push(Cell {})
  }

  @first_free = @cells[at].next
  @cells[at] = Cell { key, item, next: @link(at, key) }
}

// Puts a cell at the front of its key's bucket, and returns the one that has to follow it.
inline fn Wheel.link(edit self, at: u32, key: Int) -> u32 {
  var index = key & (digit_count - 1)
  if key ^ @key >= digit_count {
    level = (u64(key ^ @key).bit_width() - 1) / digit_bits
    index = level * digit_count + ((key >> (level * digit_bits)) & (digit_count - 1))
  }

  @occupied[index >> 6] |= u64(1) << (index & 63)
  replace(edit @buckets[index], at)
}

// Takes one of the items with the least key.
pub inline fn Wheel.pop(edit self) -> u32? {
  digit = @key & (digit_count - 1)
  if @occupied[digit >> 6] == 0 and not @advance() { return none }

  word = (@key & (digit_count - 1)) >> 6
  index = word * 64 + @occupied[word].trailing_zeros()
  at = @buckets[index]
  cell = copy @cells[at]
  @buckets[index] = cell.next
  @occupied[word] ^= u64(cell.next == 0) << (index & 63)
  @cells[at].next = replace(edit @first_free, at)
  @key = cell.key
  cell.item
}

// Moves the current key up to the least one that's waiting. Returns false if there's none.
fn Wheel.advance(edit self) -> Bool {
  loop {
    word = @occupied.find_where(bits => bits != 0) else return false
    index = word * 64 + @occupied[word].trailing_zeros()
    shift = index / digit_count * digit_bits
    @key = (((@key >> shift) & ~(digit_count - 1)) | (index & (digit_count - 1))) << shift
    if index < digit_count { return true }

    @occupied[word] ^= u64(1) << (index & 63)
    var at = replace(edit @buckets[index], 0)
    while at != 0 {
      next = @link(at, @cells[at].key)
      at = replace(edit @cells[at].next, next)
    }
  }
}

test "items come out by key" (rounds: List<List<(u32, u8)>>) {
  var wheel = Wheel(), keys = List<Int>(), waiting = Set<u32>()
  for steps in rounds + List.filled(200, []) {
    for (step, scale) in steps {
      key = wheel.key + ((Int(step) << 20) >> Int(scale % 53))
      wheel.push(key, u32(keys.size))
      waiting.add(u32(keys.size))
      keys.push(key)
    }

    least = waiting.keys().map(item => keys[item]).min()
    taken = wheel.pop()
    expect taken.map(item => keys[item]) == least
    if taken is some(item) { expect waiting.swap_remove(item) and wheel.key == least }
  }
}
