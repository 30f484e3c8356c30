// Scenes of `reorganize`.
import server/scenarios { check_all_or_nothing }
import /src/main { with_machine }
import ./actions { output_of, pages_after, saved }
import ./stores { import_street, state_reads, with_busy_store, with_store }

test "a reorganization moves a page boundary off a busy road" with scenarios {
  with_store(() => {
    import_street()
    expect output_of("sample", "5 11 30\n").contains("page crossings: 30\n")
    report = """
      trades: 1
      pages of junctions: 2 -> 2
      roads between pages: 1 -> 1
      sample crossings: 30 -> 0
      weighted crossings: 31 -> 1
      saved: 30

      """

    before = saved("pages")
    expect output_of("reorganize --dry-run") == report + "dry run: nothing changed\n"
    expect saved("pages") == before

    expect output_of("reorganize") == report and output_of("check") == "ok\n"
    expect output_of("route 5 11").contains("page crossings: 0\n")

    settled = saved("pages")
    expect output_of("reorganize").ends_with("saved: 0\n")
    expect saved("pages") == settled
  })
}

test "whatever fails, a reorganization is whole or absent" with scenarios {
  set_time_limit(120s)
  with_busy_store(() => check_all_or_nothing("map reorganize", reads: state_reads))
}

test "whatever fails, a reorganization of several batches is whole or absent" with scenarios {
  set_time_limit(300s)
  with_machine(() => {
    // A batch is four of these pages. Junctions with many roads fill them at the least cost.
    _ = output_of("create --page-size 65536")
    lines = List.filled_by(7000, at => "{at / 50} {(at / 50 + 1 + at % 50) % 140} 1\n")
    _ = output_of("import", lines.join(""))
    (before, after) = (saved("pages"), pages_after("reorganize"))
    expect before.chunks(65_536).filter(page => not after.chunks(65_536).has(page)).size > 4
    check_all_or_nothing("map reorganize", reads: ["map stats", "map show 0", "map show 70"])
  })
}

test "whatever fails, the pages that a reorganization empties are freed with it" with scenarios {
  set_time_limit(120s)
  with_store(() => {
    import_street()
    for id in [0, 1, 2, 3, 16, 17, 18, 19] { _ = output_of("remove-junction {id}") }
    check_all_or_nothing("map reorganize", reads: state_reads)

    _ = output_of("reorganize")
    expect output_of("stats").contains("pages of junctions: 1,") and output_of("check") == "ok\n"
  })
}
