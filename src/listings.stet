// The text files that commands read: one item on each line, as numbers with spaces between them.
// A line ends at LF, CR LF or CR alone. Blank lines are skipped, and # starts a comment.
import io
import ./junctions { JunctionId }

pub data ListedRoad { from: JunctionId, to: JunctionId, length: u32 }
pub data Journey { from: JunctionId, to: JunctionId, trips: u32 }

pub type InputError = bad_line(number: Int, expected: Text) | unreadable(reason: Text)

pub const road_form = "FROM TO LENGTH"

pub fn read_journeys(file: Path?) -> List<Journey> {
  read_items(file, "FROM TO, or FROM TO TRIPS", parse_journey)
}

fn parse_journey(numbers: [u64]) -> Journey? {
  match numbers {
    [from, to] => Journey { from, to, trips: 1 }
    [from, to, trips] => Journey { from, to, trips: try u32.of(trips) }
    else => none
  }
}

pub fn parse_road(numbers: [u64]) -> ListedRoad? {
  [from, to, length] = numbers else return none
  ListedRoad { from, to, length: try u32.of(length) }
}

pub fn read_items<T: Owned>(file: Path?, expected: Str, parse: fn([u64]) -> T?) -> List<T> {
  var items = List<T>()
  each_line(file, (line_number, line) => {
    numbers = numbers_in(line) else fail InputError.bad_line(line_number, expected)
    if numbers.is_empty() { return }
    items.push(parse(numbers) else fail InputError.bad_line(line_number, expected))
  })

  items
}

// Passes on each line with its number. Reads standard input if there's no file.
pub fn each_line(file: Path?, visit: fn(Int, [u8]) fails InputError) {
  var line_number = 0
  io.reader_or_stdin(file).each_line(
    up_to_lf => for line in up_to_lf.split('\r') {
      line_number += 1
      visit(line_number, line)
    }
  ) catch io.Error(e) {
    fail InputError.unreadable("{e}")
  }
}

pub fn numbers_in(line: [u8]) -> List<u64>? {
  var numbers = List<u64>()
  for word in line.cut('#').0.words() { numbers.push(try word.to_u64()) }
  numbers
}

test "a line is whole numbers, up to a comment" {
  expect numbers_in(" 1\t22  3 # 4") == [1, 22, 3]
  expect numbers_in(each("1 -2", "1 2.5", "1 x", "18446744073709551616")) is none
  expect parse_road([1, 2]) is none and parse_road([1, 2, 1 << 32]) is none
}
