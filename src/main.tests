// These tests run the real main on a simulated machine.
import server/scenarios {
  CommandResult, check_concurrent, main_host, remove_file, run_command, start_command, write_file,
}
import ./scenes/actions {
  damage_page, expect_error, has_journal, output_of, pages_after, release_report, saved,
  stop_at_journal, undoing, wrong_checksum,
}
import ./scenes/stores { state_reads, with_busy_store, with_grid, with_store }

// Runs a scene on a machine that has the program, and no store yet.
pub fn with_machine(scene: fn()) { scenarios.run(main, autostart: false, scene) }

test "numbers are taken up to their limits, and no further" with scenarios {
  with_store(() => {
    _ = output_of("add-road 0 18446744073709551615 4294967295")
    expect output_of("show 0").contains("to 18446744073709551615 on page 3, length 4294967295,")
    for command in [
      "add-road 1 2 4294967296",
      "add-road 1 2 -1",
      "add-road 1 18446744073709551616 1",
      "create --page-size 1000",
      "create --page-size 256",
    ] {
      expect run_command("map {command}").exit_code == 2
    }
  })
}

test "a missing or damaged store is reported" with scenarios {
  with_store(() => {
    expect run_command("other show 1")
      == CommandResult { exit_code: 2, stderr: "roads: other holds no store\n" }

    _ = output_of("add-road 1 2 10")
    expect output_of("check") == "ok\n"
    damage_page(3, at: 40)
    for command in ["show 1", "add-road 1 3 5", "check"] {
      expect_error(command, 3, wrong_checksum(3))
    }
  })
}

test "a store's name may end in /." with scenarios {
  with_machine(() => {
    expect run_command("new/. create") == CommandResult {}
    expect run_command("new/. import", "1 2 10\n2 5 10\n3 4 20\n4 5 20\n5 6 30\n6 5 30\n")
      == CommandResult { stdout: "imported 6 roads\n" }
    expect run_command("new/. sample", "1 3 2\n3 1 3\n2 4 5\n2 1 13\n1 2 7\n3 6 11\n")
      == CommandResult { stdout: "trips: 18\npage crossings: 0\ntrips with no route: 23\n" }
    expect run_command("new/. create")
      == CommandResult { exit_code: 1, stderr: "roads: new/. already holds a store\n" }
    expect run_command("new show 4") == CommandResult {
      stdout: "junction 4 on page 3\nto 5 on page 3, length 20, trips 11\nfrom 3\n",
    }

    expect run_command("new/./. route 1 6") == CommandResult {
      stdout: "length: 50\njunctions: 1 2 5 6\npage crossings: 0\npages searched: 1\n",
    }

    expect run_command("new//. check") == CommandResult { stdout: "ok\n" }
    expect run_command("absent/. check")
      == CommandResult { exit_code: 2, stderr: "roads: absent/. holds no store\n" }
  })
}

test "every spelling of a folder's name is the same store" with scenarios {
  endings = ["", "/", "/.", "/../map"]
  name = "{each("", "./", "/here/")}map{endings[each(0..4)]}{endings[each(0..4)]}"
  with_machine(() => {
    write_file("map/other", "")  // `..` needs a folder to come out of.
    expect run_command("{name} create") == CommandResult {}
    stop_at_journal("add-road 1 2 10")
    expect run_command("{name} export") == CommandResult { stdout: "1 2 10\n" }
    expect run_command("{name} add-road 2 3 5") == CommandResult {}
    expect output_of("export") == "1 2 10\n2 3 5\n" and not has_journal()
  })
}

test "a backup that's copied beside a later journal is refused until that's removed"
    with scenarios {
  junctions_move = each(true, false)
  with_grid(() => {
    (backup, roads) = (saved("pages"), output_of("export"))
    if junctions_move {
      _ = output_of("sample", List.filled_by(30, row => "{30 * row} {30 * row + 29} 10\n").join(""))
      expect output_of("reorganize").ends_with("saved: 2772\n")
    } else {
      _ = output_of("add-road 898 899 50")
    }

    stop_at_journal("add-road 0 1 7")
    write_file("map/pages", backup)
    message = "the journal doesn't belong to these pages, "
      + "and removing it (map/journal) keeps the pages as they are"
    for command in [
      "export",
      "stats",
      "route 0 29",
      "check",
      "add-road 898 899 100",
      "reorganize",
    ] {
      expect_error(command, 3, message)
    }

    remove_file("map/journal")
    expect output_of("check") == "ok\n" and output_of("export") == roads
    expect roads.count("\n") == 3480 and output_of("route 0 29").starts_with("length: 2900\n")
  })
}

test "a folder that's copied with its own journal recovers in its new place" with scenarios {
  with_grid(() => {
    stop_at_journal("add-road 0 1 7")
    for file in ["pages", "journal"] { write_file("moved/{file}", saved(file)) }
    expect run_command("moved route 0 1").stdout.starts_with("length: 7\n")
    expect run_command("moved check") == CommandResult { stdout: "ok\n" }
  })
}

test "half a release is refused without its journal, and recovers with it" with scenarios {
  with_grid(() => {
    (before, release) = (saved("pages"), "add-road 0 1 5\nadd-road 898 899 5\n")
    after = pages_after("apply", release)
    last_changed = List
        .filled_by(before.size / 4096, page => page)
        .find_last_where(page => before.chunk(page, 4096) != after.chunk(page, 4096))
      else panic("the release changed some pages")

    // The disk refuses the second of its two pages, which leaves the files as a kill there would.
    main_host().edit_disk((edit disk) => { disk.max_file_size = 4096 * last_changed })
    _ = run_command("map apply", release)
    main_host().edit_disk((edit disk) => { disk.max_file_size = before.size })
    journal = saved("journal")
    remove_file("map/journal")
    for command in [
      "route 0 1",
      "route 898 899",
      "check",
      "show 0",
      "export",
      "stats",
      "add-road 0 1 7",
      "remove-road 0 1",
      "remove-junction 0",
      "import",
      "apply",
      "apply --dry-run",
      "sample",
      "forget",
      "reorganize",
      "reorganize --dry-run",
      "shrink",
    ] {
      expect_error(command, 3, "a change is unfinished, and its journal is missing (map/journal)")
    }

    write_file("map/journal", journal)
    for ends in ["0 1", "898 899"] { expect output_of("route {ends}").starts_with("length: 5\n") }
    expect output_of("apply") == release_report([0; 5]) and saved("pages") == after
  })
}

test "a large sample stops at a damaged page that its journeys don't need" with scenarios {
  with_grid(() => {
    page = output_of("show 899").lines()[0].trim_prefix("junction 899 on page ").to_int()
      else panic("show names the page")
    undoing(() => {
      damage_page(page, page_size: 4096)
      expect_error("sample", 3, wrong_checksum(page), input: "0 1\n".repeat(100))
      expect_error("check", 3, wrong_checksum(page))
    })

    expect output_of("show 0")
      .lines()
      .any(line => line.starts_with("to 1 ") and line.ends_with("trips 0"))
  })
}

test "a reader that goes away ends the tool with 141" with scenarios {
  with_store(() => {
    process = start_command("--help")
    process.close_output()
    expect process.wait_for_exit(1m) == 141
  })
}

test "whichever page is damaged, a command reports it or else gives its usual answer"
    with scenarios {
  command = each(
    "export",
    "stats",
    "show 5",
    "route 0 23",
    "route 3 4",
    "sample journeys",
    "reorganize",
    "forget",
    "import branch",
    "apply release",
    "apply release --dry-run",
    "remove-junction 5",
    "shrink",
  )
  with_busy_store(() => {
    sound = saved("pages")
    usual = CommandResult { stdout: output_of(command) }
    for page in 0..sound.size / 512 {
      write_file("map/pages", sound)
      damage_page(page)
      (damaged, message) = (saved("pages"), wrong_checksum(page))
      outcome = run_command("map {command}")
      if outcome != usual {
        expect outcome == CommandResult { exit_code: 3, stderr: "roads: {message}\n" }
        expect saved("pages") == damaged
      }

      // No command gives damaged bytes a new checksum.
      expect_error("check", 3, message)
    }
  })
}

table Concurrent | arguments: Str {
  reorganize     | "map reorganize"
  import         | "map import branch"
  sample         | "map sample journeys"
  route          | "map route 0 23"
}

test "two commands at once act as if one ran after the other" with scenarios {
  set_time_limit(120s)
  (first, second) = (each(Concurrent.all), each(Concurrent.all))
  with_busy_store(() => check_concurrent(first.arguments, second.arguments, reads: state_reads))
}

test "only one of two commands at once creates the store" with scenarios {
  with_machine(() => {
    check_concurrent("map create", "map create --page-size 512", reads: ["map stats"])
  })
}
