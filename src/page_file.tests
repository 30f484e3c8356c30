import system { FakeDisk }
import ./page_images { Damage }

with Fs, Disk, FileInfo, FileControl = FakeDisk.new()

fn create_two_pages() { create("store", 512, [[10], [20]]) }

// Changes page 2, and adds page 3.
fn commit_change() -> Commit {
  open("store", :writing).commit([2, 3], batch => batch.map(number => [u8(number)]))
}

// The first byte of each payload in "store", from page 1 on.
pub fn first_bytes(access: Access, count: Size) -> List<u8> {
  pages = open("store", access)
  List.filled_by(count, index => pages.read(u32(index + 1))[0])
}

// The disk has room for the journal, but not for the new page as well.
fn commit_without_copying() {
  Fs.free_bytes = 1600
  expect commit_change() is :left_in_journal(_)
  Fs.free_bytes = 1_000_000
}

test "a commit changes its pages alone, and leaves no journal" {
  create_two_pages()
  expect commit_change() is :finished
  expect first_bytes(:reading, 3) == [10, 2, 3]
  expect not Fs.files.has("store/journal")
}

test "a commit of many batches, with gaps between its pages, changes those alone" {
  create("store", 65_536, List.filled(200, [0]))
  numbers = List.filled_by(200, at => u32(at + 1)).filter(number => number % 7 != 0)
  outcome = open("store", :writing).commit(numbers, batch => batch.map(number => [u8(number)]))
  expect outcome is :finished
  expect first_bytes(:reading, 200)
    == List.filled_by(200, at => if at % 7 == 6 { 0 } else { u8(at + 1) })
}

test "a store is made only once, and isn't made by opening it" {
  expect open("store", :writing) fails FolderProblem.no_store
  create_two_pages()
  expect create_two_pages() fails FolderProblem.store_exists
}

test "a power cut leaves the old pages or the new, for readers and writers alike" {
  create_two_pages()
  has_stamp = each(false, true)
  if has_stamp {
    expect open("store", :writing).commit([1], _ => [[10]]) is :finished
  }

  Disk.power_loss_after = each(0..18)
  was_confirmed = {
    _ = commit_change()
    true
  } catch _ {
    false
  }

  Disk.restart(each(0..10))

  is_new = first_bytes(:reading, 2) != [10, 20]
  expect is_new or not was_confirmed
  for access in Access.all {
    if is_new { expect first_bytes(access, 3) == [10, 2, 3] }
    if not is_new { expect first_bytes(access, 2) == [10, 20] }
  }
}

test "a reader sees a change in the journal, and a writer finishes it" {
  create_two_pages()
  commit_without_copying()
  expect first_bytes(:reading, 3) == [10, 2, 3] and Fs.files.has("store/journal")
  expect first_bytes(:writing, 3) == [10, 2, 3] and not Fs.files.has("store/journal")
}

test "new pages whose sync failed outlast a power cut, once the next writer has finished them" {
  create_two_pages()
  numbers = List.filled_by(20, at => u32(at + 1))
  Fs.syncs_before_failure = each(2..6)
  _ = open("store", :writing).commit(numbers, batch => batch.map(number => [u8(number)]))
  Fs.syncs_before_failure = none

  _ = open("store", :writing)
  Disk.restart(0)
  expect first_bytes(:reading, 20) == numbers.map(number => u8(number))
}

// How many pages each writer adds, and how many of its writes and syncs work before one fails.
type Writers = List<(u8, u8)> where it.size <= 6

test "whatever fails in commits and recoveries, what readers saw outlasts a power cut" (
  writers: Writers,
  seed: u8,
) {
  // Every page starts with the count of pages.
  create("store", 512, [[1]])
  var count: u8 = 1
  for (added, changes_made) in writers {
    wanted = count + added % 20
    Fs.failing_changes = [Int(changes_made % 24)]
    was_confirmed = {
      numbers = List.filled_by(wanted, at => u32(at + 1))
      _ = open("store", :writing).commit(numbers, batch => batch.map(_ => [wanted]))
      true
    } catch io.Error(_) {
      false
    }

    Fs.failing_changes = []
    seen = first_bytes(:reading, 1)[0]
    expect seen == wanted or (seen == count and not was_confirmed)
    count = seen
  }

  _ = open("store", :writing)
  Disk.restart(seed)
  expect first_bytes(:reading, count) == List.filled(count, count)
}

// Of twenty pages, this changes page 2, and drops those after it.
fn commit_cut() -> Commit { open("store", :writing).commit([2], _ => [[2]], cut_to: 3) }

test "a commit can cut the file, and the next one can add to it" {
  create("store", 512, List.filled(20, [10]))
  expect commit_cut() is :finished
  expect first_bytes(:reading, 2) == [10, 2] and Fs.files["store/pages"].size == 3 * 512
  expect commit_change() is :finished
  expect first_bytes(:reading, 3) == [10, 2, 3] and Fs.files["store/pages"].size == 4 * 512
}

test "whatever fails, the file is cut with the rest of the commit or not at all" {
  create("store", 512, List.filled(20, [10]))
  has_stamp = each(false, true)
  if has_stamp {
    expect open("store", :writing).commit([1], _ => [[10]]) is :finished
  }

  (loses_power, changes_made) = (each(true, false), each(0..18))
  if loses_power {
    Disk.power_loss_after = changes_made
  } else {
    Fs.failing_changes = [changes_made]
  }

  was_confirmed = {
    _ = commit_cut()
    true
  } catch io.Error(_) {
    false
  }

  Fs.failing_changes = []
  seed = each(0..10)
  if loses_power { Disk.restart(seed) }
  is_cut = first_bytes(:reading, 2) == [10, 2]
  expect is_cut or not was_confirmed

  // What the next writer recovers has to outlast a power cut too.
  _ = open("store", :writing)
  Disk.restart(seed)
  expected: List<u8> = if is_cut { [10, 2] } else { List.filled(20, 10) }
  expect first_bytes(:reading, expected.size) == expected
  expect Fs.files["store/pages"].size == (expected.size + 1) * 512
}

test "a changed byte in any page is noticed" {
  create_two_pages()
  at = each(0..3 * 512)
  Fs.files["store/pages"][at] ^= 1
  expect first_bytes(:reading, 2) fails Damage { .. }
}

test "a page that was written in the wrong place is noticed" {
  create_two_pages()
  bytes = copy Fs.files["store/pages"]
  Fs.files["store/pages"] = bytes[..1024] + bytes[512..1024]
  expect first_bytes(:reading, 2) fails Damage { detail: "page 2 holds page 1 instead" }
}

test "no part of a damaged journal is used" {
  create_two_pages()
  commit_without_copying()
  before = copy Fs.files["store/pages"]
  if each(true, false) {
    size = each(0, 4, 512, 516, 1000, 1028, 1500)
    Fs.files["store/journal"].truncate(size)
  } else {
    at = each(0..3 * 512 + 4)
    Fs.files["store/journal"][at] ^= 1
  }

  expect open("store", each(Access.all)) fails Damage { .. }
  expect Fs.files["store/pages"] == before
}

test "damage in a journal's last batch keeps its first from being used" {
  create("store", 65_536, [[10]])
  numbers = List.filled_by(9, at => u32(at + 1))
  head = Head { before: open("store", :reading).stamp(), after: 1, kept_size: 2 * 65_536 }
  var journal = concat([
    each(head.image(), []),
    u32(9).le_bytes(),
    page_images.images_of(numbers, List.filled(9, [1]), 65_536),
  ])
  journal[journal.size - 1] ^= 1
  Fs.files["store/journal"] = journal
  before = copy Fs.files["store/pages"]

  expect open("store", each(Access.all)) fails Damage { detail: "the journal has a wrong checksum" }
  expect Fs.files["store/pages"] == before
}

test "a page that's changed or cut short is noticed when it's read in a batch too" {
  create_two_pages()
  is_cut = each(true, false)
  if is_cut { Fs.files["store/pages"].truncate(1500) } else { Fs.files["store/pages"][1500] ^= 1 }

  var visited = List<PageNumber>()
  pages = open("store", :reading)
  expect pages.each_payload(
    Batch { first: 1, end: 3 },
    (number, _) => visited.push(number),
  ) fails Damage { .. }
  expect visited == [1]
}

// Files of format 1 are spelled out here, since stores on disk depend on these bytes.
fn old_image(number: u32, payload: [u8]) -> List<u8> {
  var rest = concat([number.le_bytes(), payload])
  rest.grow_to(508, 0)
  concat([crc.crc32c(0, rest).le_bytes(), rest])
}

fn write_old_pages(second: u8) {
  start = old_image(0, concat(["roads packed by connection, format 1\n", u32(512).le_bytes()]))
  Fs.files["store/pages"] = concat([start, old_image(1, [10]), old_image(2, [second])])
}

fn write_old_journal() {
  Fs.files["store/journal"] = concat([u32(2).le_bytes(), old_image(2, [7]), old_image(3, [8])])
}

test "a store of format 1 recovers from its own journal, and takes changes" {
  write_old_pages(second: each(20, 7))
  write_old_journal()
  for access in Access.all { expect first_bytes(access, 3) == [10, 7, 8] }

  expect commit_change() is :finished and first_bytes(:reading, 3) == [10, 2, 3]
}

test "a store of format 2 recovers from a kill that didn't mark it as unfinished" {
  (before, after) = (u64(5), u64(6))
  stamp = each(before, ~after, after)
  label = concat(["roads packed by connection, format 2\n", u32(512).le_bytes(), stamp.le_bytes()])
  head =
    concat(["roads journal, format 2\n", before.le_bytes(), after.le_bytes(), u64(1536).le_bytes()])
  Fs.files["store/pages"] = concat([old_image(0, label), old_image(1, [10]), old_image(2, [20])])
  Fs.files["store/journal"] = concat([old_image(0, head), u32(1).le_bytes(), old_image(2, [7])])
  for access in Access.all { expect first_bytes(access, 2) == [10, 7] }
}

test "a new journal tells two stores of format 1 apart" {
  write_old_pages(second: 20)
  commit_without_copying()
  write_old_pages(second: 21)
  expect open("store", each(Access.all)) fails FolderProblem.foreign_journal
}

test "a journal of format 1 is refused beside pages that have a stamp" {
  create_two_pages()
  expect commit_change() is :finished
  write_old_journal()
  expect open("store", each(Access.all)) fails FolderProblem.foreign_journal
}

// Changes to a store of five pages.
type Change = rewrite | grow | cut
type Origin = first_commit | later_commit | journal_of_format_1

fn Change.numbers(self) -> List<PageNumber> {
  if self is :grow { [1, 3, 6, 7] } else { [1, 3] }
}

fn Change.prepare(self, folder: Path, origin: Origin) {
  create(folder, 512, List.filled(5, [10]))
  match origin {
    :first_commit => {}
    :later_commit => expect open(folder, :writing).commit([1], _ => [[10]]) is :finished
    :journal_of_format_1 => {
      images = @numbers().map(number => old_image(number, [20]))
      io.save("{folder}/journal", concat([u32(images.size).le_bytes(), images.flatten()]))
    }
  }
}

fn Change.make(self, folder: Path, origin: Origin) {
  pages = open(folder, :writing)
  if origin is :journal_of_format_1 { return }

  cut_to: PageNumber? = if self is :cut { 4 } else { none }
  _ = pages.commit(@numbers(), batch => batch.map(_ => [20]), cut_to)
}

// A copy of the store's pages has to be refused, unless all but its label is one of these files.
fn expect_whole_or_refused(whole: [List<u8>]) {
  left = io.read("store/pages")
  Fs.files["copy/pages"] = left
  for access in Access.all {
    {
      _ = open("copy", access)
      expect whole.any(file => file[512..] == left[512..])
    } catch FolderProblem(:missing_journal) {
      expect io.exists("store/journal")
    }

    expect Fs.files["copy/pages"] == left
  }
}

test "wherever a change and its recovery stop, the pages alone are whole or else refused" {
  (change, origin) = (each(Change.all), each(Origin.all))
  change.prepare("whole", origin)
  before = io.read("whole/pages")
  change.make("whole", origin)
  after = io.read("whole/pages")

  change.prepare("store", origin)
  (first_stop, second_stop) = (each(0..18), each(0..12))
  Fs.failing_changes = [first_stop]
  change.make("store", origin) catch io.Error(_) {}
  expect_whole_or_refused([before, after])

  Fs.failing_changes = [second_stop]
  _ = open("store", :writing) catch io.Error(_) {}
  expect_whole_or_refused([before, after])

  // With their journal they recover, even after a power cut.
  Fs.failing_changes = []
  Disk.restart(first_stop * second_stop)
  has_journal = io.exists("store/journal")
  for access in Access.all { _ = open("store", access) }
  recovered = io.read("store/pages")
  expect recovered == after or (recovered == before and not has_journal)
  expect_whole_or_refused([recovered])
}
