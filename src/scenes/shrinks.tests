// Scenes of `shrink`.
import server/scenarios {
  CommandResult, check_all_or_nothing, check_concurrent, run_command, write_file,
}
import ./actions {
  damage_page, expect_error, expect_release, has_journal, output_of, pages_after, saved,
  stop_at_journal, undoing, wrong_checksum,
}
import ./stores { import_street, state_reads, street, with_store }

// The file has to go between these sizes, with the map as it was, and no more to give back.
fn expect_shrink(before: Int, after: Int) {
  reads = ["stats", "export", "check"]
  answers = reads.map(command => output_of(command))
  expect saved("pages").size == before and output_of("shrink") == "bytes: {before} -> {after}\n"
  shrunk = saved("pages")
  expect shrunk.size == after and reads.map(command => output_of(command)) == answers
  expect output_of("shrink") == "bytes: {after} -> {after}\n"
  expect saved("pages") == shrunk and not has_journal()
}

// A street over several pages, with emptied ones among them, so that a shrink moves junction 16.
fn with_gaps(scene: fn()) {
  with_store(() => {
    _ = output_of("import", street(100, 119))
    _ = output_of("import", street(0, 23, both_ways: true))
    _ = output_of("apply", List.filled_by(20, at => "remove-junction {at + 100}\n").join(""))
    write_file("branch", street(23, 43))
    write_file("journeys", "0 23\n")

    shown = output_of("show 16")
    undoing(() => {
      _ = output_of("shrink")
      expect output_of("show 16") != shown
    })

    scene()
  })
}

test "a shrink gives back an emptied page, and otherwise changes nothing" with scenarios {
  with_store(() => {
    new = saved("pages")
    expect_shrink(1536, 1536)
    expect saved("pages") == new

    roads = List.filled_by(13, at => "{at + 1} {at + 2} {10 * (at + 1)}\n")
    expect output_of("import", roads.join("")) == "imported 13 roads\n"
    expect output_of("sample", "12 14 4\n")
      == "trips: 4\npage crossings: 0\ntrips with no route: 0\n"
    expect_release(List.filled_by(11, at => "remove-junction {at + 1}\n").join(""), [
      0, 11, 0, 11, 0,
    ])
    expect_shrink(2560, 2048)
    expect output_of("show 13")
      == "junction 13 on page 3\nto 14 on page 3, length 130, trips 4\nfrom 12\n"
  })
}

test "a page that a shrink moves has the trips that forget kept" with scenarios {
  with_store(() => {
    roads = List.filled_by(13, at => "{at + 1} {at + 2} {10 * (at + 1)}\n")
    expect output_of("import", roads.join("")) == "imported 13 roads\n"
    expect output_of("sample", "1 3 7\n") == "trips: 7\npage crossings: 0\ntrips with no route: 0\n"
    expect output_of("forget --keep 50") == ""
    removals = List.filled_by(11, at => "remove-junction {at + 4}\n")
    expect_release(removals.join(""), [0, 11, 0, 11, 0])
    expect_shrink(2560, 2048)
    expect output_of("show 2")
      == "junction 2 on page 3\nto 3 on page 3, length 20, trips 3\nfrom 1\n"
    expect output_of("stats") == """
      junctions: 3
      roads: 2
      pages of junctions: 1, of 512 bytes, 18% full
      roads between pages: 0
      sample crossings: 0
      weighted crossings: 0

      """
  })
}

test "a store with no junctions shrinks to the size of a new one, and grows again" with scenarios {
  with_store(() => {
    _ = output_of("import", street(0, 99))
    size = saved("pages").size
    _ = output_of("apply", List.filled_by(100, id => "remove-junction {id}\n").join(""))
    expect_shrink(size, 1536)

    import_street()
    expect saved("pages").size == 2560 and output_of("check") == "ok\n"
  })
}

test "shrink is in the help, and takes no arguments" with scenarios {
  with_store(() => {
    expect run_command("--help").stdout.contains("give back the space of emptied pages")
    for extra in ["--dry-run", "1"] { expect run_command("map shrink {extra}").exit_code == 2 }
    expect run_command("other shrink")
      == CommandResult { exit_code: 2, stderr: "roads: other holds no store\n" }
  })
}

test "a shrink stops at any damaged page, even an emptied one" with scenarios {
  with_gaps(() => {
    sound = saved("pages")
    for page in 0..sound.size / 512 {
      write_file("map/pages", sound)
      damage_page(page)
      expect_error("shrink", 3, wrong_checksum(page))

      write_file("map/pages", sound[..512 * page])
      expect_error("shrink", 3, "the store is damaged: page {page} is cut short")
    }
  })
}

test "whatever fails, a shrink is whole or absent, in a store of either format" with scenarios {
  set_time_limit(120s)
  has_stamp = each(true, false)
  with_gaps(() => {
    if not has_stamp {
      expect run_command("new create --page-size 512").exit_code == 0
      write_file("map/pages", saved("pages", store: "new")[..512] + saved("pages")[512..])
    }

    check_all_or_nothing("map shrink", reads: state_reads + ["map show 16"])
  })
}

test "the next change cuts the file for a shrink that was killed" with scenarios {
  with_gaps(() => {
    shrunk = pages_after("shrink")
    stop_at_journal("shrink")
    expect output_of("shrink") == "bytes: {shrunk.size} -> {shrunk.size}\n"
    expect saved("pages") == shrunk
  })
}

test "no command sees a part of a shrink" with scenarios {
  set_time_limit(120s)
  other = each("map route 0 23", "map sample journeys", "map import branch", "map shrink")
  with_gaps(() => check_concurrent("map shrink", other, reads: state_reads))
}
