import random
import system { FakeDisk }

with Fs, Disk, FileInfo, FileControl = FakeDisk.new()

fn expect_plain_reading(text: [u8], batch_bytes: Size) {
  io.save("roads", text)
  expected = listings.read_items(
    "roads",
    listings.road_form,
    listings.parse_road,
  ) catch InputError(plain) {
    _ = read("roads", batch_bytes) catch InputError(fast) {
      expect fast == plain
      return
    }

    panic("a bad line was taken")
  }

  list = read("roads", batch_bytes)
  expect list.roads.map(road => ListedRoad {
    from: list.ids[road.from],
    to: list.ids[road.to],
    length: road.length,
  }) == expected

  expect list.ids == Set.of(expected.flat_map(road => [road.from, road.to].list())).keys()
}

fn any_line(edit rng: random.Rng) -> Text {
  var line = ""
  for most_digits in [19, 19, 9] {
    if not line.is_empty() { line.add([" ", " ", " ", "\t", "  "][rng.below(5)]) }
    for _ in 0..=rng.below(most_digits) { line.add_int(rng.below(10)) }
  }

  line + ["\n", "\n", "\n", "\r\n", " # 1\n", "\n\n", "\r \n"][rng.below(7)]
}

test "lines are read as the plain reader reads them, with any byte changed" (
  seed: u32,
  flaws: List<(u16, u8)>,
) {
  var rng = random.new(seed), text = List<u8>()
  for _ in 0..rng.below(40) { text.extend(any_line(edit rng)) }
  expect_plain_reading(text, 1 + rng.below(400))
  for (at, byte) in flaws.first_items(if text.is_empty() { 0 } else { 8 }) {
    var changed = copy text
    changed[Int(at) % text.size] = byte
    expect_plain_reading(changed, 300)
  }
}

test "and so are the edges of the format" {
  line = each(
    "",
    "\u{feff}1 2 3",
    "1 2 4294967295",
    "1 2 4294967296",
    "9999999999999999 9999999999999999 0000000000000001\r",
    "18446744073709551615 0 0",
    "18446744073709551616 0 0",
    "1 2 3 4",
    "1 2\n3",
    "1 2 3\r4",
    "1 2 3/",
    "1 2 3:",
  )

  padding = "7 8 9\n".repeat(12)
  for text in [line.text(), "{line}\n{padding}", "{padding}{line}\n{padding}"] {
    expect_plain_reading(text, each(1, 200))
  }
}

// What `import` and `sample` make of a text: its lines' numbers, or else the first bad line's.
type Reading = lines(List<(u64, u64, u32)>) | refused(line_number: Int)

fn expect_reading(text: [u8], expected: Reading, batch_bytes: Size = piece_bytes) {
  io.save("roads", text)
  as_roads = {
    list = read("roads", batch_bytes)
    Reading.lines(list.roads.map(road => (list.ids[road.from], list.ids[road.to], road.length)))
  } catch InputError(:bad_line(number, _)) {
    :refused(number)
  }

  as_journeys = {
    Reading.lines(listings.read_journeys("roads").map(each => (each.from, each.to, each.trips)))
  } catch InputError(:bad_line(number, _)) {
    :refused(number)
  }

  expect as_roads == expected and as_journeys == expected
}

table Ending | text: Str {
  lf         | "\n"
  cr_lf      | "\r\n"
  cr         | "\r"
}

type Line = blank | comment | numbers(u64, u8, u8, has_comment: Bool)

test "lines give their own numbers, whichever endings they have" (
  lines: List<(Line, Ending)>,
  last_is_bad: Bool,
  last_ending: Ending?,
  batch_bytes: u8,
) {
  var text = "", numbers = List<(u64, u64, u32)>()
  for (line, ending) in lines {
    match line {
      // An LF straight after a CR would be part of that ending.
      :blank => if text.ends_with("\r") and ending is :lf { text.add(" ") }
      :comment => text.add("# 1 2 3")
      :numbers(from, to, amount, has_comment) => {
        text.add("{from} {to} {amount}{if has_comment { " # 4" } else { "" }}")
        numbers.push((from, to, amount))
      }
    }

    text.add(ending.text)
  }

  text.add(if last_is_bad { "7" } else { "7 8 9" })
  text.add(last_ending?.text else "")
  numbers.push((7, 8, 9))
  expected: Reading = if last_is_bad { :refused(lines.size + 1) } else { :lines(numbers) }
  expect_reading(text, expected, 1 + Int(batch_bytes))
}

test "an ending counts once, wherever it falls in a large file" {
  // Between them, these put each byte of the pattern at the end of every piece that's read.
  (pattern, count) = each(("\r\n", 1), ("\r", 1), ("\r\r\n\n", 3))
  text = " ".repeat(each(0..pattern.size)) + pattern.repeat(300_000) + "7"
  expect_reading(text, :refused(300_000 * count + 1))
}
