// Puts each journal that some stores save beside their pages from every moment.
import system { FakeDisk }
import ./junctions { PageNumber }
import ./page_file { Access, FolderProblem, first_bytes }
import ./page_images { PageSize }

with Fs, Disk, FileInfo, FileControl = FakeDisk.new()

// With so few values, changes often undo or repeat one another, or change nothing.
type Value = u8 where it < 3

// What's written to each of four pages, if anything. A new store has just the first three.
type Change = [Value?; 4] where it.any(value => value is not none)

// Each change is made to one of the stores so far, which may be an old backup.
type History = List<(u8, Change)> where it.size <= 4

// The file of pages, and the first byte of each page's payload.
data Store { file: List<u8>, values: List<u8> }

// `moments` are the file of pages before, during and after the commit.
data Saving { journal: List<u8>, moments: List<List<u8>>, after: Store }

fn lay_out(file: [u8], journal: [u8]?) {
  Fs.files["store/pages"] = file
  if journal is some(bytes) {
    Fs.files["store/journal"] = bytes
  } else {
    _ = Fs.files.swap_remove("store/journal")
  }
}

fn new_store(page_size: PageSize, values: List<u8>) -> Store {
  page_file.create("new", page_size, values.map(value => [value]))
  Store { file: Fs.files.swap_remove("new/pages") else panic("it was created"), values }
}

// Stops the commit at each of its writes and syncs in turn, and at last lets it finish.
fn save(before: Store, change: Change) -> Saving {
  var numbers = List<PageNumber>(), values = copy before.values
  for at, wanted in change {
    value = wanted else continue
    numbers.push(u32(at + 1))
    values.grow_to(at + 1, 0)
    values[at] = value
  }

  var journal = List<u8>(), moments = List<List<u8>>(), changes_made = 0
  loop {
    lay_out(before.file, none)
    Fs.failing_changes = [changes_made]
    _ = page_file.open("store", :writing)
      .commit(numbers, batch => { batch.map(number => [values[number - 1]]) }) catch _ {}

    moments.push_unique(Fs.files["store/pages"])
    if Fs.files.get("store/journal") is some(bytes) { journal = bytes }
    if not Fs.failing_changes.is_empty() { break }
    changes_made += 1
  }

  Fs.failing_changes = []
  Saving { journal, moments, after: Store { file: Fs.files["store/pages"], values } }
}

test "a journal finishes its change on its own pages, and is refused beside any others" (
  history: History,
) {
  var stores =
    [new_store(512, [0, 0, 0]), new_store(512, [0, 0, 1]), new_store(1024, [0, 0, 0])].list()
  var savings = List<Saving>()
  for (choice, change) in history {
    saving = save(stores[stores.size - 1 - Int(choice) % stores.size], change)
    stores.push(saving.after)
    savings.push(saving)
  }

  files = Set.of(stores.map(store => store.file) + savings.flat_map(saving => saving.moments))
  for Saving { journal, moments, after } in savings {
    for file in files {
      lay_out(file, journal)
      if moments.has(file) {
        for access in Access.all {
          expect first_bytes(access, after.values.size) == after.values
        }

        expect Fs.files["store/pages"] == after.file and not Fs.files.has("store/journal")
      } else {
        for access in Access.all {
          expect page_file.open("store", access) fails FolderProblem.foreign_journal
        }

        expect Fs.files["store/pages"] == file and Fs.files["store/journal"] == journal
      }
    }
  }
}
