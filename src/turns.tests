// Tries the order in which commands get to use a store, with a task for each command.
import system { FakeDisk }
import tasks
import ./page_file { Access }

with Fs, Disk, FileInfo, FileControl = FakeDisk.new()

// A command that starts after `delay`, and keeps the store open for `length`.
data Visit { access: Access, delay: Duration, length: Duration }

// When it had the store open, counted from the start of the test.
data Turn { first: Duration, end: Duration }

fn turns_of(visits: [Visit]) -> List<Turn> {
  page_file.create("store", 512, [])
  start = Clock.monotonic()
  tasks.map(visits, visit => {
    _ = tasks.sleep(visit.delay)
    _pages = page_file.open("store", visit.access)
    first = Clock.monotonic() - start
    _ = tasks.sleep(visit.length)
    Turn { first, end: Clock.monotonic() - start }
  })
}

test "a change gets its turn though there's always a reader" {
  change = Visit { access: :writing, delay: 50ms, length: 1ms }
  readers = List.filled_by(50, at => Visit { access: :reading, delay: 100ms * at, length: 150ms })
  expect turns_of([change] + readers)[0].first < 200ms
}
