// Scenes in which a store or one of its pages is spoiled.
import server/scenarios { CommandResult, run_command, write_file }
import ./actions { damage_page, expect_error, output_of, saved, undoing, wrong_checksum }
import ./stores { with_busy_store, with_grid, with_store }

test "a missing or damaged store is reported" with scenarios {
  with_store(() => {
    expect run_command("other show 1")
      == CommandResult { exit_code: 2, stderr: "roads: other holds no store\n" }

    _ = output_of("add-road 1 2 10")
    expect output_of("check") == "ok\n"
    damage_page(3, at: 40)
    for command in ["show 1", "add-road 1 3 5", "check"] {
      expect_error(command, 3, wrong_checksum(3))
    }
  })
}

test "a large sample stops at a damaged page that its journeys don't need" with scenarios {
  with_grid(() => {
    page = output_of("show 899").lines()[0].trim_prefix("junction 899 on page ").to_int()
      else panic("show names the page")
    undoing(() => {
      damage_page(page, page_size: 4096)
      expect_error("sample", 3, wrong_checksum(page), input: "0 1\n".repeat(100))
      expect_error("check", 3, wrong_checksum(page))
    })

    expect output_of("show 0")
      .lines()
      .any(line => line.starts_with("to 1 ") and line.ends_with("trips 0"))
  })
}

test "whichever page is damaged, a command reports it or else gives its usual answer"
    with scenarios {
  command = each(
    "export",
    "stats",
    "show 5",
    "route 0 23",
    "route 3 4",
    "sample journeys",
    "reorganize",
    "forget",
    "import branch",
    "apply release",
    "apply release --dry-run",
    "remove-junction 5",
    "shrink",
  )
  with_busy_store(() => {
    sound = saved("pages")
    usual = CommandResult { stdout: output_of(command) }
    for page in 0..sound.size / 512 {
      write_file("map/pages", sound)
      damage_page(page)
      (damaged, message) = (saved("pages"), wrong_checksum(page))
      outcome = run_command("map {command}")
      if outcome != usual {
        expect outcome == CommandResult { exit_code: 3, stderr: "roads: {message}\n" }
        expect saved("pages") == damaged
      }

      // No command gives damaged bytes a new checksum.
      expect_error("check", 3, message)
    }
  })
}
