import system { FakeDisk }
import ./audit
import ./commands
import ./model { apply_rewrite }
import ./towns { store_of, town }

with Fs, Disk, FileInfo, FileControl = FakeDisk.new()

// Trades only move junctions between neighbors, and nearly always have a road back.
test "any junctions can change places, and their roads and the directory follow" (
  swaps: List<(u8, u8)>,
) {
  var pages = store_of("store", town(8, :varied, 1))
  map = Atlas.read(pages, :trips)
  var homes = List.filled_by(map.ids.size, junction => map.stop(u32(junction)).page)
  for (first, second) in swaps {
    (a, b) = (Int(first) % homes.size, Int(second) % homes.size)
    if map.bytes[a] == map.bytes[b] { homes.swap(a, b) }
  }

  var members = List.filled(map.page_count(), List<u32>())
  for junction, home in homes { members[home].push(u32(junction)) }

  before = commands.export_roads(pages)
  moves = Moves.of(edit pages, map, try Placement.of(members, homes), [])
  if swaps.is_empty() { expect moves.is_empty() }

  apply_rewrite(edit pages, moves)
  audit.check(edit pages)
  expect commands.export_roads(pages) == before
}
