// These tests run the real main on a simulated machine.
import server/scenarios {
  CommandResult, check_all_or_nothing, check_concurrent, main_host, remove_file, run_command,
  start_command, write_file,
}
import ./scenes/actions {
  damage_page, expect_error, has_journal, output_of, pages_after, release_report, saved,
  stop_at_journal, undoing, wrong_checksum,
}
import ./scenes/stores {
  import_street, state_reads, street, with_busy_store, with_grid, with_store,
}

// Runs a scene on a machine that has the program, and no store yet.
pub fn with_machine(scene: fn()) { scenarios.run(main, autostart: false, scene) }

test "roads are added, changed and removed" with scenarios {
  with_store(() => {
    for command in ["add-road 1 2 10 --both-ways", "add-road 1 3 5", "add-road 1 2 7"] {
      expect output_of(command) == ""
    }

    expect output_of("show 1") == """
      junction 1 on page 3
      to 2 on page 3, length 7, trips 0
      to 3 on page 3, length 5, trips 0
      from 2

      """
    expect output_of("remove-road 1 2 --both-ways") == "" and output_of("remove-junction 3") == ""
    expect output_of("show 1") == "junction 1 on page 3\n"
  })
}

test "a route follows one-way roads" with scenarios {
  with_store(() => {
    for road in ["1 2 10", "2 3 0", "1 3 11"] { _ = output_of("add-road {road}") }
    expect output_of("route 1 3")
      == "length: 10\njunctions: 1 2 3\npage crossings: 0\npages searched: 1\n"
    expect output_of("route 2 2").starts_with("length: 0\njunctions: 2\n")
    expect_error("route 3 1", 1, "there is no route from 3 to 1")
    expect_error("route 1 4", 1, "there is no junction 4")
  })
}

test "roads are imported from a file or standard input, and exported in order" with scenarios {
  with_store(() => {
    write_file("in", "# from to length\n10 2 5\r\n\n2 10 6\n10 2 7")
    expect output_of("import in") == "imported 3 roads\n"
    expect output_of("import", "2 2 1\n") == "imported 1 road\n"
    expect output_of("import", "") == "imported 0 roads\n"
    expect output_of("export") == "2 2 1\n2 10 6\n10 2 7\n"
    expect_error("import", 2, "line 2: expected FROM TO LENGTH", input: "5 6 7\n8 9\n")
    expect_error("import missing", 2, "\"missing\": no such file or folder")
  })
}

test "a line may end with CR alone" with scenarios {
  with_store(() => {
    write_file("roads.txt", "# roads\r1 2 5 # High Street\r2 3 7\r\n3 4 1\n1 3 20\r")
    expect output_of("import roads.txt") == "imported 4 roads\n"
    expect_error("import", 2, "line 3: expected FROM TO LENGTH", input: "5 6 1\r\n\r6 7\r8\n")
    expect output_of("export") == "1 2 5\n1 3 20\n2 3 7\n3 4 1\n"
    expect_error("sample", 2, "line 2: expected FROM TO, or FROM TO TRIPS", input: "1 2\r3\r")

    write_file("day.txt", "# Monday\r1 4 10\r4 1 2 # against the one-way roads\r2 3")
    expect output_of("sample day.txt") == "trips: 11\npage crossings: 0\ntrips with no route: 2\n"
    expect output_of("route 1 4")
      == "length: 13\njunctions: 1 2 3 4\npage crossings: 0\npages searched: 1\n"
    expect output_of("import", "# roads\r1 2 5\r2 3 7\r") == "imported 2 roads\n"
  })
}

test "sample routes add to the weight of crossings, until they're forgotten" with scenarios {
  with_store(() => {
    expect output_of("stats").contains("pages of junctions: 0, of 512 bytes, 0% full\n")
    import_street()
    expect output_of("sample", "0 19 8\n0 1\n19 0 3\n0 19\n")
      == "trips: 10\npage crossings: 9\ntrips with no route: 3\n"
    expect output_of("stats") == """
      junctions: 20
      roads: 19
      pages of junctions: 2, of 512 bytes, 77% full
      roads between pages: 1
      sample crossings: 9
      weighted crossings: 10

      """

    _ = output_of("add-road 0 1 5")
    expect output_of("show 0").contains("length 5, trips 10\n")
    expect output_of("forget --keep 50") == "" and output_of("show 1").contains("trips 4\n")
    expect output_of("forget") == "" and output_of("stats").contains("weighted crossings: 1\n")
  })
}

test "a reorganization moves a page boundary off a busy road" with scenarios {
  with_store(() => {
    import_street()
    expect output_of("sample", "5 11 30\n").contains("page crossings: 30\n")
    report = """
      trades: 1
      pages of junctions: 2 -> 2
      roads between pages: 1 -> 1
      sample crossings: 30 -> 0
      weighted crossings: 31 -> 1
      saved: 30

      """

    before = saved("pages")
    expect output_of("reorganize --dry-run") == report + "dry run: nothing changed\n"
    expect saved("pages") == before

    expect output_of("reorganize") == report and output_of("check") == "ok\n"
    expect output_of("route 5 11").contains("page crossings: 0\n")

    settled = saved("pages")
    expect output_of("reorganize").ends_with("saved: 0\n")
    expect saved("pages") == settled
  })
}

test "a bad sample counts nothing" with scenarios {
  with_store(() => {
    import_street()
    expect_error("sample", 1, "there is no junction 20", input: "0 19\n0 20\n")
    expect_error("sample", 2, "line 1: expected FROM TO, or FROM TO TRIPS", input: "0\n")
    too_many = "the road from 1 to 2 can't count so many trips"
    expect_error("sample", 1, too_many, input: "1 2 4294967295\n0 2\n")
  })
}

test "a refused command changes nothing" with scenarios {
  with_store(() => {
    _ = output_of("add-road 1 2 10")
    expect_error("create", 1, "map already holds a store")
    expect_error("show 3", 1, "there is no junction 3")
    expect_error("remove-junction 3", 1, "there is no junction 3")
    expect_error("remove-road 1 2 --both-ways", 1, "there is no road from 2 to 1")

    for to in 3..=25 { _ = output_of("add-road 1 {to} 1") }
    expect_error("add-road 1 99 1", 1, "junction 1 would have more roads than fit on a page")
  })
}

test "numbers are taken up to their limits, and no further" with scenarios {
  with_store(() => {
    _ = output_of("add-road 0 18446744073709551615 4294967295")
    expect output_of("show 0").contains("to 18446744073709551615 on page 3, length 4294967295,")
    for command in [
      "add-road 1 2 4294967296",
      "add-road 1 2 -1",
      "add-road 1 18446744073709551616 1",
      "create --page-size 1000",
      "create --page-size 256",
    ] {
      expect run_command("map {command}").exit_code == 2
    }
  })
}

test "a missing or damaged store is reported" with scenarios {
  with_store(() => {
    expect run_command("other show 1")
      == CommandResult { exit_code: 2, stderr: "roads: other holds no store\n" }

    _ = output_of("add-road 1 2 10")
    expect output_of("check") == "ok\n"
    damage_page(3, at: 40)
    for command in ["show 1", "add-road 1 3 5", "check"] {
      expect_error(command, 3, wrong_checksum(3))
    }
  })
}

test "a store's name may end in /." with scenarios {
  with_machine(() => {
    expect run_command("new/. create") == CommandResult {}
    expect run_command("new/. import", "1 2 10\n2 5 10\n3 4 20\n4 5 20\n5 6 30\n6 5 30\n")
      == CommandResult { stdout: "imported 6 roads\n" }
    expect run_command("new/. sample", "1 3 2\n3 1 3\n2 4 5\n2 1 13\n1 2 7\n3 6 11\n")
      == CommandResult { stdout: "trips: 18\npage crossings: 0\ntrips with no route: 23\n" }
    expect run_command("new/. create")
      == CommandResult { exit_code: 1, stderr: "roads: new/. already holds a store\n" }
    expect run_command("new show 4") == CommandResult {
      stdout: "junction 4 on page 3\nto 5 on page 3, length 20, trips 11\nfrom 3\n",
    }

    expect run_command("new/./. route 1 6") == CommandResult {
      stdout: "length: 50\njunctions: 1 2 5 6\npage crossings: 0\npages searched: 1\n",
    }

    expect run_command("new//. check") == CommandResult { stdout: "ok\n" }
    expect run_command("absent/. check")
      == CommandResult { exit_code: 2, stderr: "roads: absent/. holds no store\n" }
  })
}

test "every spelling of a folder's name is the same store" with scenarios {
  endings = ["", "/", "/.", "/../map"]
  name = "{each("", "./", "/here/")}map{endings[each(0..4)]}{endings[each(0..4)]}"
  with_machine(() => {
    write_file("map/other", "")  // `..` needs a folder to come out of.
    expect run_command("{name} create") == CommandResult {}
    stop_at_journal("add-road 1 2 10")
    expect run_command("{name} export") == CommandResult { stdout: "1 2 10\n" }
    expect run_command("{name} add-road 2 3 5") == CommandResult {}
    expect output_of("export") == "1 2 10\n2 3 5\n" and not has_journal()
  })
}

test "a backup that's copied beside a later journal is refused until that's removed"
    with scenarios {
  junctions_move = each(true, false)
  with_grid(() => {
    (backup, roads) = (saved("pages"), output_of("export"))
    if junctions_move {
      _ = output_of("sample", List.filled_by(30, row => "{30 * row} {30 * row + 29} 10\n").join(""))
      expect output_of("reorganize").ends_with("saved: 2772\n")
    } else {
      _ = output_of("add-road 898 899 50")
    }

    stop_at_journal("add-road 0 1 7")
    write_file("map/pages", backup)
    message = "the journal doesn't belong to these pages, "
      + "and removing it (map/journal) keeps the pages as they are"
    for command in [
      "export",
      "stats",
      "route 0 29",
      "check",
      "add-road 898 899 100",
      "reorganize",
    ] {
      expect_error(command, 3, message)
    }

    remove_file("map/journal")
    expect output_of("check") == "ok\n" and output_of("export") == roads
    expect roads.count("\n") == 3480 and output_of("route 0 29").starts_with("length: 2900\n")
  })
}

test "a folder that's copied with its own journal recovers in its new place" with scenarios {
  with_grid(() => {
    stop_at_journal("add-road 0 1 7")
    for file in ["pages", "journal"] { write_file("moved/{file}", saved(file)) }
    expect run_command("moved route 0 1").stdout.starts_with("length: 7\n")
    expect run_command("moved check") == CommandResult { stdout: "ok\n" }
  })
}

test "half a release is refused without its journal, and recovers with it" with scenarios {
  with_grid(() => {
    (before, release) = (saved("pages"), "add-road 0 1 5\nadd-road 898 899 5\n")
    after = pages_after("apply", release)
    last_changed = List
        .filled_by(before.size / 4096, page => page)
        .find_last_where(page => before.chunk(page, 4096) != after.chunk(page, 4096))
      else panic("the release changed some pages")

    // The disk refuses the second of its two pages, which leaves the files as a kill there would.
    main_host().edit_disk((edit disk) => { disk.max_file_size = 4096 * last_changed })
    _ = run_command("map apply", release)
    main_host().edit_disk((edit disk) => { disk.max_file_size = before.size })
    journal = saved("journal")
    remove_file("map/journal")
    for command in [
      "route 0 1",
      "route 898 899",
      "check",
      "show 0",
      "export",
      "stats",
      "add-road 0 1 7",
      "remove-road 0 1",
      "remove-junction 0",
      "import",
      "apply",
      "apply --dry-run",
      "sample",
      "forget",
      "reorganize",
      "reorganize --dry-run",
      "shrink",
    ] {
      expect_error(command, 3, "a change is unfinished, and its journal is missing (map/journal)")
    }

    write_file("map/journal", journal)
    for ends in ["0 1", "898 899"] { expect output_of("route {ends}").starts_with("length: 5\n") }
    expect output_of("apply") == release_report([0; 5]) and saved("pages") == after
  })
}

test "a large sample stops at a damaged page that its journeys don't need" with scenarios {
  with_grid(() => {
    page = output_of("show 899").lines()[0].trim_prefix("junction 899 on page ").to_int()
      else panic("show names the page")
    undoing(() => {
      damage_page(page, page_size: 4096)
      expect_error("sample", 3, wrong_checksum(page), input: "0 1\n".repeat(100))
      expect_error("check", 3, wrong_checksum(page))
    })

    expect output_of("show 0")
      .lines()
      .any(line => line.starts_with("to 1 ") and line.ends_with("trips 0"))
  })
}

test "a reader that goes away ends the tool with 141" with scenarios {
  with_store(() => {
    process = start_command("--help")
    process.close_output()
    expect process.wait_for_exit(1m) == 141
  })
}

test "whichever page is damaged, a command reports it or else gives its usual answer"
    with scenarios {
  command = each(
    "export",
    "stats",
    "show 5",
    "route 0 23",
    "route 3 4",
    "sample journeys",
    "reorganize",
    "forget",
    "import branch",
    "apply release",
    "apply release --dry-run",
    "remove-junction 5",
    "shrink",
  )
  with_busy_store(() => {
    sound = saved("pages")
    usual = CommandResult { stdout: output_of(command) }
    for page in 0..sound.size / 512 {
      write_file("map/pages", sound)
      damage_page(page)
      (damaged, message) = (saved("pages"), wrong_checksum(page))
      outcome = run_command("map {command}")
      if outcome != usual {
        expect outcome == CommandResult { exit_code: 3, stderr: "roads: {message}\n" }
        expect saved("pages") == damaged
      }

      // No command gives damaged bytes a new checksum.
      expect_error("check", 3, message)
    }
  })
}

test "whatever fails, a reorganization is whole or absent" with scenarios {
  set_time_limit(120s)
  with_busy_store(() => check_all_or_nothing("map reorganize", reads: state_reads))
}

test "whatever fails, a reorganization of several batches is whole or absent" with scenarios {
  set_time_limit(300s)
  with_machine(() => {
    // A batch is four of these pages. Junctions with many roads fill them at the least cost.
    _ = output_of("create --page-size 65536")
    lines = List.filled_by(7000, at => "{at / 50} {(at / 50 + 1 + at % 50) % 140} 1\n")
    _ = output_of("import", lines.join(""))
    (before, after) = (saved("pages"), pages_after("reorganize"))
    expect before.chunks(65_536).filter(page => not after.chunks(65_536).has(page)).size > 4
    check_all_or_nothing("map reorganize", reads: ["map stats", "map show 0", "map show 70"])
  })
}

test "whatever fails, the pages that a reorganization empties are freed with it" with scenarios {
  set_time_limit(120s)
  with_store(() => {
    import_street()
    for id in [0, 1, 2, 3, 16, 17, 18, 19] { _ = output_of("remove-junction {id}") }
    check_all_or_nothing("map reorganize", reads: state_reads)

    _ = output_of("reorganize")
    expect output_of("stats").contains("pages of junctions: 1,") and output_of("check") == "ok\n"
  })
}

test "whatever fails, an import that splits pages is whole or absent" with scenarios {
  set_time_limit(120s)
  with_busy_store(() => check_all_or_nothing("map import branch", reads: state_reads))
}

test "whatever fails, a store's first import is whole or absent" with scenarios {
  set_time_limit(120s)
  with_store(() => {
    write_file("street", street(0, 23))
    check_all_or_nothing("map import street", reads: state_reads)
  })
}

test "whatever fails, a sample is counted once or not at all" with scenarios {
  set_time_limit(120s)
  with_busy_store(() => check_all_or_nothing("map sample journeys", reads: state_reads))
}

test "whatever fails, a junction is removed with all of its roads or none" with scenarios {
  set_time_limit(120s)
  with_busy_store(() => check_all_or_nothing("map remove-junction 5", reads: state_reads))
}

test "whatever fails, a new store is whole or absent" with scenarios {
  set_time_limit(120s)
  with_machine(() => check_all_or_nothing("map create", reads: ["map stats"]))
}

table Concurrent | arguments: Str {
  reorganize     | "map reorganize"
  import         | "map import branch"
  sample         | "map sample journeys"
  route          | "map route 0 23"
}

test "two commands at once act as if one ran after the other" with scenarios {
  set_time_limit(120s)
  (first, second) = (each(Concurrent.all), each(Concurrent.all))
  with_busy_store(() => check_concurrent(first.arguments, second.arguments, reads: state_reads))
}

test "only one of two commands at once creates the store" with scenarios {
  with_machine(() => {
    check_concurrent("map create", "map create --page-size 512", reads: ["map stats"])
  })
}
