import io
import system { FakeDisk }

with Fs, Disk, FileInfo, FileControl = FakeDisk.new()

fn lines_of(text: Str) -> List<Line> {
  io.save("release", text)
  read("release")
}

test "a release's lines keep their numbers, whichever endings they have" {
  text = "\u{feff}add-road 1 2 3#x\n\n # remove-road 1 2\n\tremove-road\t04  5 \nremove-junction 6"
  expect lines_of(text.replace("\n", each("\n", "\r\n", "\r"))) == [
    Line { number: 1, change: :add_road(1, 2, 3) },
    Line { number: 4, change: :remove_road(4, 5) },
    Line { number: 5, change: :remove_junction(6) },
  ]
}

test "a release's numbers are taken up to their limits" {
  expect lines_of("add-road 0 18446744073709551615 4294967295")
    == [Line { number: 1, change: :add_road(0, u64.max_value(), u32.max_value()) }]
}

test "whatever parts an import's numbers parts a release's words" {
  space = Char(u8(each(0..128)))
  if space is '\n' | '\r' or listings.numbers_in("1{space}2") != [1, 2] { return }
  expect lines_of("{space}remove-junction{space}1{space}") == lines_of("remove-junction 1")
}

test "the first malformed line is named" {
  line = each(
    "1 2 3",
    "close 1 2",
    "Add-Road 1 2 3",
    "add-road1 2 3",
    "add-road 1 2 # 3",
    "add-road 1 2 3 4",
    "add-road 1 2 +3",
    "add-road 1 2 4294967296",
    "add-road 1 2 3 --both-ways",
    "remove-road 1 -2",
    "remove-junction",
    "remove-junction 18446744073709551616",
    "divide 1 2 3",
    "divide 1 2 3 4294967296",
    "join 1 2",
  )
  expect lines_of("remove-road 1 2\n\n{line}\nbad") fails InputError.bad_line(3, _)
}
