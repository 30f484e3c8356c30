// The roads of an import, read on all cores, with their junctions numbered.
import cores
import io
import streams
import system
import ./junctions { JunctionId }
import ./listings { InputError, ListedRoad }

const piece_bytes = 256 * 1024

pub data NumberedRoad { from: u32, to: u32, length: u32 }

// Junctions are numbered in the order that they first appear in `roads`.
pub data RoadList { ids: List<JunctionId> = [], roads: List<NumberedRoad> = [] }

// `slots` is a hash table of junctions' numbers, each plus 1. It's never more than 5/8 full.
type Numbering { list: RoadList = RoadList {}, slots: List<u32> = [0, 0], line_count: Int = 0 }

// Some lines of the input. If one is bad, it's the last that's counted.
data Piece { roads: List<ListedRoad> = [], line_count: Int = 0, is_bad: Bool = false }

// The input, with an LF at the end of every line that has an ending.
type Source { reader: io.Reader, follows_cr: Bool = false }

type Input { source: Source, lines: streams.LineReader }

// Reads standard input if there's no file.
pub fn read(file: Path?, batch_bytes: Size = piece_bytes) -> RoadList {
  numbering = {
    lines = streams.LineReader.new_batching(system.no_limit, batch_bytes)
    cores.fold_stream(
      Input { source: Source { reader: io.reader_or_stdin(file) }, lines },
      Input.next,
      :in_order,
      Numbering {},
      text => parse(text),
      (edit so_far, take piece) => so_far.add(piece),
    ).0
  } catch io.Error(e) {
    fail InputError.unreadable("{e}")
  }

  take numbering.list
}

pub fn RoadList.of(roads: [ListedRoad]) -> RoadList {
  var numbering = Numbering {}
  numbering.add_roads(roads)
  take numbering.list
}

// A CR that ends a chunk is taken to be alone, and so an LF that starts the next one is dropped.
fn Source.next(edit self) -> List<u8>? {
  var chunk = try @reader.next()
  if @follows_cr and chunk.starts_with("\n") { chunk.remove_range(0, 1) }
  @follows_cr = chunk.ends_with("\r")
  if chunk.has('\r') { replace_lone_crs(edit chunk) }
  chunk
}

fn replace_lone_crs(edit text: [u8]) {
  for at in 0..text.size - 1 {
    is_alone = (text[at] == '\r') & (text[at + 1] != '\n')
    text[at] = if is_alone { '\n' } else { text[at] }
  }

  if text.ends_with("\r") { text[text.size - 1] = '\n' }
}

fn Input.next(edit self) -> List<u8>? {
  is_first = @lines.at == 0
  has_more = @lines.next(() => @source.next()) catch streams.LineTooLong(_) {
    panic("lines have no limit")
  }

  if not has_more { return none }

  var text = @lines.take_line_with_ending()
  if is_first and text.starts_with([0xef, 0xbb, 0xbf]) { text.remove_range(0, 3) }
  text
}

fn parse(text: [u8]) -> Piece {
  var piece = Piece {}, at = 0
  piece.roads.reserve(text.size / 24)
  while at < text.size {
    piece.line_count += 1
    if usual_line(text[at..]) is some((road, size)) {
      piece.roads.push(road)
      at += size
      continue
    }

    line = text[at..].cut('\n').0
    at += line.size + 1
    numbers = listings.numbers_in(line) else return Piece { ..piece, is_bad: true }
    if numbers.is_empty() { continue }
    piece.roads.push(listings.parse_road(numbers) else return Piece { ..piece, is_bad: true })
  }

  piece
}

// Reads a line of three numbers of up to 16 digits, with one byte of space between them, and
// returns its size too. It's none for any other line, and may be for one near the end of the text.
inline fn usual_line(text: [u8]) -> (ListedRoad, Size)? {
  line = try text.slice(0, 52)
  (from, from_end) = try number_at(line, 0)
  (to, to_end) = try number_at(line, from_end + 1)
  (length, end) = try number_at(line, to_end + 1)
  newline = end + Int(line[end] == '\r')
  if line[from_end] is not ' ' | '\t' or line[to_end] is not ' ' | '\t' or line[newline] != '\n' {
    return none
  }

  (ListedRoad { from, to, length: try u32.of(length) }, newline + 1)
}

const powers_of_ten: [u64; 9] = [
  1, 10, 100, 1000, 10_000, 100_000, 1_000_000, 10_000_000, 100_000_000,
]

// Returns the value of the next digits, up to 16 of them, and where they end.
inline fn number_at(line: [u8], at: Size) -> (u64, Size)? {
  (first, first_count) = leading_digits(line.load_le64(at))
  if first_count == 0 { return none }
  if first_count < 8 { return (first, at + first_count) }

  (rest, rest_count) = leading_digits(line.load_le64(at + 8))
  (first * powers_of_ten[rest_count] + rest, at + 8 + rest_count)
}

// Returns the value and the count of the digits that these eight bytes begin with.
inline fn leading_digits(word: u64) -> (u64, Size) {
  values = word ^ 0x3030_3030_3030_3030
  others = ((values +% 0x7676_7676_7676_7676) | values) & 0x8080_8080_8080_8080
  count = others.trailing_zeros() / 8
  if count == 0 { return (0, 0) }

  ones = values <<% (64 - 8 * count)
  hundreds = ((ones *% 10) +% (ones >> 8)) & 0x00ff_00ff_00ff_00ff
  myriads = ((hundreds *% 100) +% (hundreds >> 16)) & 0x0000_ffff_0000_ffff
  (((myriads *% 10_000) +% (myriads >> 32)) & 0xffff_ffff, count)
}

fn Numbering.add(edit self, piece: Piece) {
  @line_count += piece.line_count
  if piece.is_bad { fail InputError.bad_line(@line_count, listings.road_form) }
  @add_roads(piece.roads)
}

inline fn first_slot(id: JunctionId, slots: [u32]) -> Int {
  mixed = id *% 0x9e37_79b9_7f4a_7c15
  Int(((mixed ^ (mixed >> 32)) *% 0xd6e8_feb8_6659_fd93).mul_high(u64(slots.size)))
}

// The table is far larger than the processor's cache, so its slots and ids are fetched in advance.
fn Numbering.add_roads(edit self, roads: [ListedRoad]) {
  if @list.ids.size + 2 * roads.size > @slots.size * 5 / 8 {
    @grow(@list.ids.size + 2 * roads.size)
  }

  edit slots = @slots[..]
  edit list = @list
  for at, road in roads {
    if roads.get(at + 24) is some(later) {
      slots.prefetch(first_slot(later.from, slots))
      slots.prefetch(first_slot(later.to, slots))
    }

    if roads.get(at + 12) is some(later) {
      list.ids.prefetch(Int(slots[first_slot(later.from, slots)]) - 1)
      list.ids.prefetch(Int(slots[first_slot(later.to, slots)]) - 1)
    }

    from = number_of(road.from, edit slots, edit list.ids)
    to = number_of(road.to, edit slots, edit list.ids)
    list.roads.push(NumberedRoad { from, to, length: road.length })
  }
}

inline fn number_of(id: JunctionId, edit slots: [u32], edit ids: List<JunctionId>) -> u32 {
  var slot = first_slot(id, slots)
  while slots[slot] != 0 {
    if ids[slots[slot] - 1] == id { return slots[slot] - 1 }
    slot = (slot + 1) & (slots.size - 1)
  }

  ids.push(id)
  slots[slot] = u32(ids.size)
  u32(ids.size - 1)
}

fn Numbering.grow(edit self, id_count: Size) {
  @slots = []
  @slots = List.filled(2 << u64(id_count).bit_width(), 0)
  edit slots = @slots[..]
  for number, id in @list.ids {
    if @list.ids.get(number + 16) is some(later) { slots.prefetch(first_slot(later, slots)) }
    var slot = first_slot(id, slots)
    while slots[slot] != 0 { slot = (slot + 1) & (slots.size - 1) }
    slots[slot] = u32(number + 1)
  }
}
