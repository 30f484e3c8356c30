// These tests run the real main on a simulated machine. They're about its command line, and those
// in scenes/ are about what its commands do.
import server/scenarios { CommandResult, run_command, start_command, write_file }
import ./scenes/actions { has_journal, output_of, stop_at_journal }
import ./scenes/stores { with_store }

// Runs a scene on a machine that has the program, and no store yet.
pub fn with_machine(scene: fn()) { scenarios.run(main, autostart: false, scene) }

test "numbers are taken up to their limits, and no further" with scenarios {
  with_store(() => {
    _ = output_of("add-road 0 18446744073709551615 4294967295")
    expect output_of("show 0").contains("to 18446744073709551615 on page 3, length 4294967295,")
    for command in [
      "add-road 1 2 4294967296",
      "add-road 1 2 -1",
      "add-road 1 18446744073709551616 1",
      "create --page-size 1000",
      "create --page-size 256",
    ] {
      expect run_command("map {command}").exit_code == 2
    }
  })
}

test "a store's name may end in /." with scenarios {
  with_machine(() => {
    expect run_command("new/. create") == CommandResult {}
    expect run_command("new/. import", "1 2 10\n2 5 10\n3 4 20\n4 5 20\n5 6 30\n6 5 30\n")
      == CommandResult { stdout: "imported 6 roads\n" }
    expect run_command("new/. sample", "1 3 2\n3 1 3\n2 4 5\n2 1 13\n1 2 7\n3 6 11\n")
      == CommandResult { stdout: "trips: 18\npage crossings: 0\ntrips with no route: 23\n" }
    expect run_command("new/. create")
      == CommandResult { exit_code: 1, stderr: "roads: new/. already holds a store\n" }
    expect run_command("new show 4") == CommandResult {
      stdout: "junction 4 on page 3\nto 5 on page 3, length 20, trips 11\nfrom 3\n",
    }

    expect run_command("new/./. route 1 6") == CommandResult {
      stdout: "length: 50\njunctions: 1 2 5 6\npage crossings: 0\npages searched: 1\n",
    }

    expect run_command("new//. check") == CommandResult { stdout: "ok\n" }
    expect run_command("absent/. check")
      == CommandResult { exit_code: 2, stderr: "roads: absent/. holds no store\n" }
  })
}

test "every spelling of a folder's name is the same store" with scenarios {
  endings = ["", "/", "/.", "/../map"]
  name = "{each("", "./", "/here/")}map{endings[each(0..4)]}{endings[each(0..4)]}"
  with_machine(() => {
    write_file("map/other", "")  // `..` needs a folder to come out of.
    expect run_command("{name} create") == CommandResult {}
    stop_at_journal("add-road 1 2 10")
    expect run_command("{name} export") == CommandResult { stdout: "1 2 10\n" }
    expect run_command("{name} add-road 2 3 5") == CommandResult {}
    expect output_of("export") == "1 2 10\n2 3 5\n" and not has_journal()
  })
}

test "a reader that goes away ends the tool with 141" with scenarios {
  with_store(() => {
    process = start_command("--help")
    process.close_output()
    expect process.wait_for_exit(1m) == 141
  })
}
