import system { FakeDisk }
import ./model { new_pool }

with Fs, Disk, FileInfo, FileControl = FakeDisk.new()

test "changes last only if they're committed" {
  var pool = new_pool()
  number = pool.allocate(:junctions([Junction { id: 1 }]))
  expect pool.commit() is :finished

  var dropped = open("store", :writing)
  dropped.edit_junctions(number).push(Junction { id: 2 })
  _ = take dropped

  var reader = open("store", :reading)
  expect reader.read_junctions(number, list => list.map(junction => junction.id)) == [1]
  expect reader.read_node(number, node => node.level) fails Damage {
    detail: "page 3 should be part of the directory",
  }
}

test "freed pages are used again before the file grows" {
  var pool = new_pool()
  for number in u32(3)..6 { expect pool.allocate(:junctions([])) == number }
  pool.free(3)
  pool.free(5)
  expect pool.commit() is :finished

  var next = open("store", :writing)
  for number in [u32(5), 3, 6] { expect next.allocate(:junctions([])) == number }
}

test "a changed page reads as the bytes that will be saved, padding and all" {
  var pool = new_pool(), before = List.filled(512, u8(7)), after = List.filled(512, u8(7))
  number = pool.allocate(:junctions([Junction { id: 1 }]))
  pool.read_image(number, edit before)
  expect pool.commit() is :finished

  open("store", :reading).read_image(number, edit after)
  expect page_images.payload_in(before) == page_images.payload_in(after)
}

// Writes a junction 1 on each of its pages.
data Ones { pages: List<PageNumber> }

Ones is Rewrite {
  fn numbers(self) -> List<PageNumber> { @pages }

  fn payloads(self, _pages: Pool, numbers: [PageNumber]) -> List<List<u8>> {
    numbers.map(_ => layout.encode(:junctions([Junction { id: 1 }])))
  }
}

test "a rewrite is saved on top of the pool's changes, wherever the batches divide them" {
  create("store", 65_536)
  var pool = open("store", :writing)
  numbers = List.filled_by(10, _ => pool.allocate(:junctions([Junction { id: 0 }])))
  rewritten = copy numbers[..each(0..=10)]
  expect pool.commit(Ones { pages: rewritten }) is :finished

  reader = open("store", :reading)
  for number in numbers {
    expect reader.peek(number) == :junctions([Junction { id: u64(rewritten.has(number)) }])
  }
}
