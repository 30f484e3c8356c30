// Scenes in which a killed command's journal is left, moved or lost.
import server/scenarios { CommandResult, main_host, remove_file, run_command, write_file }
import ./actions { expect_error, output_of, pages_after, release_report, saved, stop_at_journal }
import ./stores { with_grid }

test "a backup that's copied beside a later journal is refused until that's removed"
    with scenarios {
  junctions_move = each(true, false)
  with_grid(() => {
    (backup, roads) = (saved("pages"), output_of("export"))
    if junctions_move {
      _ = output_of("sample", List.filled_by(30, row => "{30 * row} {30 * row + 29} 10\n").join(""))
      expect output_of("reorganize").ends_with("saved: 2772\n")
    } else {
      _ = output_of("add-road 898 899 50")
    }

    stop_at_journal("add-road 0 1 7")
    write_file("map/pages", backup)
    message = "the journal doesn't belong to these pages, "
      + "and removing it (map/journal) keeps the pages as they are"
    for command in [
      "export",
      "stats",
      "route 0 29",
      "check",
      "add-road 898 899 100",
      "reorganize",
    ] {
      expect_error(command, 3, message)
    }

    remove_file("map/journal")
    expect output_of("check") == "ok\n" and output_of("export") == roads
    expect roads.count("\n") == 3480 and output_of("route 0 29").starts_with("length: 2900\n")
  })
}

test "a folder that's copied with its own journal recovers in its new place" with scenarios {
  with_grid(() => {
    stop_at_journal("add-road 0 1 7")
    for file in ["pages", "journal"] { write_file("moved/{file}", saved(file)) }
    expect run_command("moved route 0 1").stdout.starts_with("length: 7\n")
    expect run_command("moved check") == CommandResult { stdout: "ok\n" }
  })
}

test "half a release is refused without its journal, and recovers with it" with scenarios {
  with_grid(() => {
    (before, release) = (saved("pages"), "add-road 0 1 5\nadd-road 898 899 5\n")
    after = pages_after("apply", release)
    last_changed = List
        .filled_by(before.size / 4096, page => page)
        .find_last_where(page => before.chunk(page, 4096) != after.chunk(page, 4096))
      else panic("the release changed some pages")

    // The disk refuses the second of its two pages, which leaves the files as a kill there would.
    main_host().edit_disk((edit disk) => { disk.max_file_size = 4096 * last_changed })
    _ = run_command("map apply", release)
    main_host().edit_disk((edit disk) => { disk.max_file_size = before.size })
    journal = saved("journal")
    remove_file("map/journal")
    for command in [
      "route 0 1",
      "route 898 899",
      "check",
      "show 0",
      "export",
      "stats",
      "add-road 0 1 7",
      "remove-road 0 1",
      "remove-junction 0",
      "import",
      "apply",
      "apply --dry-run",
      "sample",
      "forget",
      "reorganize",
      "reorganize --dry-run",
      "shrink",
    ] {
      expect_error(command, 3, "a change is unfinished, and its journal is missing (map/journal)")
    }

    write_file("map/journal", journal)
    for ends in ["0 1", "898 899"] { expect output_of("route {ends}").starts_with("length: 5\n") }
    expect output_of("apply") == release_report([0; 5]) and saved("pages") == after
  })
}
