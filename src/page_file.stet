// A file of numbered pages with checksums, which only changes through a journal.
//
// A store is a folder. Its file `pages` starts with a label page. A commit first saves the new
// images of its pages as the file `journal`, which appears whole or not at all, and from then on
// the change counts. It then copies them into `pages`, and removes the journal. After a crash, a
// reader looks in the journal first, and the next writer finishes the copy.
//
// The label has a stamp, which stands for the store's whole history. A journal names the stamps
// that its own pages can have, and is refused beside any others. The label also says if a copy is
// unfinished, and then the pages are refused without a journal.
import cores
import crc
import file_changes
import io
import ./journals { Format, Head, Journal }
import ./junctions { PageNumber }
import ./labels { Label, Stamp }
import ./page_images { Batch, PageSize, frame_bytes, payload_in, put_image, sector_bytes }

pub type Access = reading | writing
pub type FolderProblem = no_store | store_exists | foreign_journal | missing_journal

// A reader keeps any journal that was left, and the position there of each of its pages.
pub type PageFile {
  folder: Path,
  pub readonly page_size: PageSize,
  file: io.File,
  journal: Journal? = none,
  in_journal: Map<PageNumber, Int> = Map(),
  _lock: io.Lock,
}

// Makes a store whose pages, from number 1 on, have these payloads.
pub fn create(folder: Path, page_size: PageSize, payloads: [List<u8>]) {
  io.make_folders(folder)
  _lock = io.lock("{folder}/")

  // A journal that has lost its pages would be replayed over the new ones.
  if io.exists("{folder}/pages") or io.exists("{folder}/journal") {
    fail FolderProblem.store_exists
  }

  var bytes = Label { page_size }.image()
  for index, payload in payloads { put_image(edit bytes, u32(index + 1), payload, page_size) }
  io.save("{folder}/pages", bytes)
}

// Waits for its turn. Any number of readers may have a store open, or else one writer.
pub fn open(folder: Path, access: Access) -> PageFile {
  if not io.exists("{folder}/pages") { fail FolderProblem.no_store }

  lock = wait_for_turn(folder, access)
  file = open_pages(folder, access)
  Label { page_size, is_unfinished, .. } = Label.read(file)
  var pages = PageFile { folder, page_size, file, _lock: lock }
  if io.exists("{folder}/journal") {
    match access {
      :reading => {
        journal = pages.open_journal()
        for index, number in journal.numbers { pages.in_journal[number] = index }
        pages.journal = journal
      }
      :writing => pages.replay_journal()
    }
  } else if is_unfinished {
    fail FolderProblem.missing_journal
  }

  pages
}

fn open_pages(folder: Path, access: Access) -> io.File {
  match access {
    :reading => io.open("{folder}/pages")
    :writing => io.open_to_write("{folder}/pages", create: false)
  }
}

// The folder's lock keeps commands apart, but readers that overlap could hold it forever. So the
// lock on `pages` serves as a gate, which a writer keeps shut while it waits for the folder.
fn wait_for_turn(folder: Path, access: Access) -> io.Lock {
  gate = open_pages(folder, access)
  gate.lock(shared: access is :reading)
  lock = io.lock("{folder}/", shared: access is :reading)
  gate.unlock()
  lock
}

// Pages that have no stamp yet are known by all of their bytes.
fn PageFile.stamp(self) -> Stamp {
  if Label.read(@file).stamp is some(stamp) { return stamp }

  var stamp: Stamp = 0
  @file.read_with(chunk => { stamp = crc.crc64(stamp, chunk) })
  stamp
}

// Only the label's first sector ever changes, so a power cut leaves the old label or the new.
fn PageFile.write_label(self, stamp: Stamp?, is_unfinished: Bool) {
  image = Label { page_size: @page_size, stamp, is_unfinished }.image()
  @file.write_at(0, image[..sector_bytes])
}

// In bytes, and without any change that's still in the journal.
pub fn PageFile.size(self) -> Int { @file.size() }

// The most bytes that a page's payload may have.
pub fn PageFile.payload_bytes(self) -> Size { @page_size - frame_bytes }

// Returns the page's payload, padded with zeros.
pub fn PageFile.read(self, number: PageNumber) -> List<u8> {
  var image = List.filled(@page_size, u8(0))
  @read_image(number, edit image)
  image.remove_range(0, frame_bytes)
  image
}

// Reads and checks a page, whose payload is then `payload_in(image)`.
pub fn PageFile.read_image(self, number: PageNumber, edit image: [u8]) {
  require image.size == @page_size
  claim if succeeds { page_images.is_intact(image, number) }

  if @journal is some(journal) and @in_journal.get(number) is some(index) {
    journal.read_image(index, number, edit image)
  } else {
    page_images.read_image(@file, Int(number) * @page_size, number, edit image)
  }
}

// Reads and checks the pages in a batch, and passes on each one's number and payload.
pub fn PageFile.each_payload<E>(self, batch: Batch, visit: fn(PageNumber, [u8]) fails E) {
  size = (batch.end - batch.first) * @page_size
  if @journal is none and @file.read_exact(batch.first * @page_size, size) is some(images) {
    for index in 0..batch.end - batch.first {
      (number, image) = (u32(batch.first + index), images.chunk(index, @page_size))
      page_images.check_image(number, image)
      visit(number, payload_in(image))
    }
  } else {
    for number in batch.first..batch.end { visit(u32(number), @read(u32(number))) }
  }
}

// The change is safe either way. If it's left in the journal, the next writer finishes it.
pub type Commit = finished | left_in_journal(reason: Text)

// Replaces or adds the pages with these numbers, all or none. `payloads_of` is given the numbers in
// batches, on several cores, and passes on each one's payload. It may read the old pages. With
// `cut_to`, the same change drops the old pages from that number on.
pub fn PageFile.commit<E: Copy>(
  self,
  numbers: [PageNumber],
  payloads_of: concurrent fn([PageNumber]) -> List<List<u8>> fails E,
  cut_to: PageNumber? = none,
) -> Commit {
  // Only a page's image changes the stamp.
  require cut_to is none or not numbers.is_empty()

  // No page is overwritten until the journal has been saved.
  claim before PageFile.replay_journal(_) { file_changes.save_by_writer(durable: true) returned _ }
  claim never uses files except [
    files.read,
    file_changes.save_by_writer,
    file_changes.Writer.add,
    file_changes.Writer.rewrite,
    PageFile.replay_journal,
  ]

  if numbers.is_empty() { return :finished }

  page_size = @page_size
  before = @stamp()
  kept_size = if cut_to is some(count) { Int(count) * page_size } else { @size() }
  file_changes.save_by_writer("{@folder}/journal", (edit journal) => {
    journal.add(journals.opening_bytes(numbers.size))
    (writer, after) = cores.fold(
      numbers.chunks(page_images.pages_in_batch(page_size)).list(),
      :in_order,
      (journal.take(), before),
      batch => page_images.images_of(batch, payloads_of(batch), page_size),
      (edit so_far, take images) => {
        so_far.0.add(images)
        so_far.1 = crc.crc64(so_far.1, images)
      },
    )

    journal = writer
    journal.rewrite(0, Head { before, after, kept_size: u64(kept_size) }.image())
  })

  @replay_journal() catch io.Error(e) { return :left_in_journal("{e}") }
  :finished
}

// Fails unless the journal is for these pages, and is whole.
fn PageFile.open_journal(self) -> Journal {
  file = io.open("{@folder}/journal")
  format = Format.read(file, @page_size)
  belongs = match format {
    // The versions that saved these can't open pages that have a stamp.
    :format_1 => Label.read(@file).stamp is none
    :format_2(head) => [head.before, head.during(), head.after].has(@stamp())
  }

  if not belongs { fail FolderProblem.foreign_journal }

  Journal.read(file, format, @page_size)
}

spec fn is_marked_unfinished() -> Bool {
  PageFile.write_label(is_unfinished: true) returned _
    and PageFile.write_label(is_unfinished: false) never called
}

// Copies the journal into the pages. It does no harm to repeat this, or to stop partway.
fn PageFile.replay_journal(self) {
  // The journal is durable before any page is overwritten, and stays until the pages are durable.
  claim before io.File.write_at(_, _, _) { io.sync_parent returned _ and not io.remove called }
  claim before io.File.resize(_, _) { io.sync_parent returned _ and not io.remove called }
  claim before io.remove(_, _) {
    io.File.sync returned _
      and after io.File.write_at(_, _, _) returned _ { io.File.sync returned _ }
  }

  // The other pages only change while the label says that a change is unfinished.
  claim before io.File.write_at(_, offset, _) { offset == 0 or is_marked_unfinished() }
  claim before io.File.resize(_, _) { is_marked_unfinished() }

  journal = @open_journal()

  // Whoever saved the journal may have been killed before its name reached the disk.
  io.sync_parent("{@folder}/journal")

  match journal.format {
    :format_1 => @copy_format_1(journal)
    :format_2(head) => @copy_format_2(journal, head)
  }

  @file.sync()
  io.remove("{@folder}/journal")
}

// The pages stay in format 1, with no stamp.
fn PageFile.copy_format_1(self, journal: Journal) {
  @write_label(none, is_unfinished: true)
  @copy_images(journal)
  @write_label(none, is_unfinished: false)
}

fn PageFile.copy_format_2(self, journal: Journal, head: Head) {
  old_stamp = Label.read(@file).stamp
  @write_label(head.during(), is_unfinished: true)

  // Pages with no stamp couldn't be known again if a power cut kept a page and lost the stamp.
  if old_stamp != head.before { @file.sync() }

  // This drops the pages that the commit cuts off. It also drops any that an earlier try added,
  // since writing over them won't save them if their sync failed.
  if @file.size() > head.kept_size { @file.resize(Int(head.kept_size)) }

  @copy_images(journal)
  @write_label(head.after, is_unfinished: false)
}

// Writes to one file don't overlap, so the other cores only read ahead.
fn PageFile.copy_images(self, journal: Journal) {
  _ = cores.fold(
    page_images.batches(journal.numbers.size, @page_size),
    :in_order,
    (),
    batch => (runs_in(journal.numbers[batch.first..batch.end]), journal.images(batch)),
    (edit _, take piece) => for Run { at, first, count } in piece.0 {
      @file.write_at(Int(first) * @page_size, piece.1[at * @page_size..(at + count) * @page_size])
    },
  )
}

// Pages that follow one another in the file, and start at position `at` of a list.
data Run { at: Size, first: PageNumber, count: Size }

// The runs follow one another through the list, and put each image on the page of its own number.
spec fn are_runs_of(runs: [Run], numbers: [PageNumber]) -> Bool {
  end_of(runs.last()) == numbers.size and every k, run in runs {
    run.at == end_of(runs.get(k - 1))
      and run.at + run.count <= numbers.size
      and every at in run.at..run.at + run.count { numbers[at] == run.first + at - run.at }
  }
}

spec fn end_of(last: Run?) -> Int {
  if last is some(run) { run.at + run.count } else { 0 }
}

fn runs_in(numbers: [PageNumber]) -> List<Run> {
  claim are_runs_of(result, numbers)

  var runs = List<Run>()
  for at, number in numbers {
    if edit runs.last() is some(run) and Int(run.first) + run.count == number {
      run.count += 1
    } else {
      runs.push(Run { at, first: number, count: 1 })
    }
  }

  runs
}
