// Tries the order in which commands get to use a store, with a task for each command.
import clock { FakeRandom }
import system { FakeDisk }
import tasks
import ./page_file { Access }

// Each try of a lock draws a random delay, and a crowd draws more than a test can generate.
with Fs, Disk, FileInfo, FileControl = FakeDisk.new(), Random = FakeRandom.new()

// A command that starts after `delay`, and keeps the store open for `length`.
data Visit { access: Access, delay: Duration, length: Duration }

// When it asked for the store, and when it had it open, counted from the start of the test.
data Turn { access: Access, asked: Duration, first: Duration, end: Duration }

fn turns_of(visits: [Visit]) -> List<Turn> {
  page_file.create("store", 512, [])
  start = Clock.monotonic()
  tasks.map(visits, visit => {
    _ = tasks.sleep(visit.delay)
    _pages = page_file.open("store", visit.access)
    first = Clock.monotonic() - start
    _ = tasks.sleep(visit.length)
    Turn { access: visit.access, asked: visit.delay, first, end: Clock.monotonic() - start }
  })
}

test "a change gets its turn though there's always a reader" {
  change = Visit { access: :writing, delay: 50ms, length: 1ms }
  readers = List.filled_by(50, at => Visit { access: :reading, delay: 100ms * at, length: 150ms })
  expect turns_of([change] + readers)[0].first < 200ms
}

// A command that's waiting tries its lock again within this time.
const retry_time = 100ms

// The tries of a larger one take too long to simulate.
type Crowd = List<(Access, u8, u8)> where it.size <= 16

test "a change has the store alone, and readers that come later wait for a change" (drawn: Crowd) {
  visits = drawn.map(((access, delay, length)) => {
    Visit { access, delay: 20ms * Int(delay), length: 10ms * (1 + Int(length)) }
  })

  turns = turns_of(visits)
  changes = turns.filter(turn => turn.access is :writing)
  for change in changes {
    expect turns.count(turn => turn.first < change.end and change.first < turn.end) == 1
  }

  for reader in turns.filter(turn => turn.access is :reading) {
    follows_change = changes.any(change => reader.asked - retry_time <= change.end <= reader.first)
    if changes.any(change => change.asked + retry_time < reader.asked < change.first) {
      expect follows_change
    }

    // Nothing else holds a reader up.
    expect follows_change or reader.first < reader.asked + retry_time
  }
}
