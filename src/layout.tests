test "a page reads back as it was written, whatever follows it" (content: Content, rest: List<u8>) {
  expect decode(encode(content) + rest) == content
}

test "a page that is cut short is refused" (content: Content, missing: u8) {
  bytes = encode(content)
  expect decode(bytes[..Int(missing) % bytes.size]) is none
}

test "any bytes that are read as a page have that page's size" (bytes: List<u8>) {
  if decode(bytes) is some(content) { expect encode(content).size <= bytes.size }
}

// Stores on disk depend on these bytes.
test "the layout of a junction doesn't change" {
  road = Road { to: 2, page: 3, length: 4, trips: 5 }
  expect encode(:junctions([Junction { id: 1, roads: [road], sources: [6] }])) == [
    2, 0, 1, 0,
    1, 0, 0, 0, 0, 0, 0, 0, 1, 0, 1, 0,
    2, 0, 0, 0, 0, 0, 0, 0, 3, 0, 0, 0, 4, 0, 0, 0, 5, 0, 0, 0,
    6, 0, 0, 0, 0, 0, 0, 0,
  ]
}
