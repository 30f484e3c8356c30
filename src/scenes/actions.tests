// What a scene can do to the store `map`. A scene is a test that runs the real main on a simulated
// machine, and this folder has a file of them for each subject.
import server/scenarios { CommandResult, main_host, read_file_bytes, run_command, write_file }

// ## Running commands

// The command has to succeed.
pub fn output_of(command: Str, input: Str = "") -> Text {
  outcome = run_command("map {command}", input)
  expect outcome.exit_code == 0 and outcome.stderr == ""
  outcome.stdout
}

// The command has to fail in this way, and leave the store as it was.
pub fn expect_error(command: Str, exit_code: Int, message: Str, input: Str = "") {
  before = (read_file_bytes("map/pages"), read_file_bytes("map/journal"))
  expect run_command("map {command}", input)
    == CommandResult { exit_code, stderr: "roads: {message}\n" }
  expect (read_file_bytes("map/pages"), read_file_bytes("map/journal")) == before
}

// Junctions added and removed, roads added and removed, and lengths changed.
pub fn release_report(counts: [Int; 5]) -> Text {
  "junctions added: {counts[0]}\njunctions removed: {counts[1]}\n"
    + "roads added: {counts[2]}\nroads removed: {counts[3]}\nlengths changed: {counts[4]}\n"
}

// A dry run has to give the same report first, and save nothing.
pub fn expect_release(lines: Str, counts: [Int; 5]) {
  before = saved("pages")
  expect output_of("apply --dry-run", lines)
    == release_report(counts) + "dry run: nothing changed\n"
  expect saved("pages") == before and not has_journal()
  expect output_of("apply", lines) == release_report(counts) and output_of("check") == "ok\n"
}

// ## The store's files

pub fn saved(file: Str, store: Str = "map") -> List<u8> {
  read_file_bytes("{store}/{file}") else panic("the file is missing")
}

pub fn has_journal() -> Bool { read_file_bytes("map/journal") is not none }

// Runs a trial, and then puts the pages back as they were.
pub fn undoing<T: Owned>(trial: fn() -> T) -> T {
  before = saved("pages")
  found = trial()
  write_file("map/pages", before)
  found
}

// The pages that a command would leave.
pub fn pages_after(command: Str, input: Str = "") -> List<u8> {
  undoing(() => {
    _ = output_of(command, input)
    saved("pages")
  })
}

// Leaves the files as a kill would just after the command has saved its journal.
pub fn stop_at_journal(command: Str) {
  before = saved("pages")
  var changes_made = 0
  while not has_journal() {
    expect saved("pages") == before
    main_host().edit_disk((edit disk) => { disk.failing_changes = [changes_made] })
    _ = run_command("map {command}")
    changes_made += 1
  }

  expect saved("pages") == before
}

// Flips a bit of a saved page.
pub fn damage_page(page: Int, page_size: Int = 512, at: Int = 60) {
  var pages = saved("pages")
  pages[page_size * page + at] ^= 1
  write_file("map/pages", pages)
}

// What a command then reports.
pub fn wrong_checksum(page: Int) -> Text {
  "the store is damaged: page {page} has a wrong checksum"
}
