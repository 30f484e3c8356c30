// A file of numbered pages with checksums, which only changes through a journal.
//
// A store is a folder. Its file `pages` starts with a label page. A commit first saves the new
// images of its pages as the file `journal`, which appears whole or not at all, and from then on
// the change counts. It then copies them into `pages`, and removes the journal. After a crash, a
// reader looks in the journal first, and the next writer finishes the copy.
//
// The label has a stamp, which stands for the store's whole history. A journal names the stamps
// that its own pages can have, and is refused beside any others. The label also says if a copy is
// unfinished, and then the pages are refused without a journal.
import cores
import crc
import file_changes
import io
import ./junctions { PageNumber }
import ./labels { Label, Stamp }
import ./page_images { Damage, PageSize, damage, frame_bytes, payload_in, put_image, sector_bytes }

pub type Access = reading | writing
pub type FolderProblem = no_store | store_exists | foreign_journal | missing_journal

// The stamps of the pages before and after a commit, and how many bytes of the old file it keeps.
data Step { before: Stamp, after: Stamp, kept_size: u64 }

// Pages that have only a part of the change mustn't pass for either of those.
fn Step.during(self) -> Stamp { ~@after }

// A journal is a head, a count of pages, and then their images. The head is an image of one sector,
// which has this text and the step. Journals of format 1 have no head.
const journal_label = "roads journal, format 2\n"
const count_bytes = 4

// Many pages are read or written in batches of this size, which a core's cache can hold.
const batch_bytes = 256 * 1024

pub data Batch { first: Int, end: Int }

// `numbers` are the pages in the order of their images.
type Journal {
  file: io.File,
  step: Step?,
  numbers: List<PageNumber> = [],
  offsets: Map<PageNumber, Int> = Map(),
}

pub type PageFile {
  folder: Path,
  pub readonly page_size: PageSize,
  file: io.File,
  journal: Journal?,
  _lock: io.Lock,
}

// Makes a store whose pages, from number 1 on, have these payloads.
pub fn create(folder: Path, page_size: PageSize, payloads: [List<u8>]) {
  io.make_folders(folder)
  _lock = io.lock("{folder}/")

  // A journal that has lost its pages would be replayed over the new ones.
  if io.exists("{folder}/pages") or io.exists("{folder}/journal") {
    fail FolderProblem.store_exists
  }

  var bytes = Label { page_size }.image()
  for index, payload in payloads { put_image(edit bytes, u32(index + 1), payload, page_size) }
  io.save("{folder}/pages", bytes)
}

// Waits for its turn. Any number of readers may have a store open, or else one writer.
pub fn open(folder: Path, access: Access) -> PageFile {
  if not io.exists("{folder}/pages") { fail FolderProblem.no_store }

  lock = wait_for_turn(folder, access)
  file = open_pages(folder, access)
  Label { page_size, is_unfinished, .. } = Label.read(file)
  var pages = PageFile { folder, page_size, file, journal: none, _lock: lock }
  if io.exists("{folder}/journal") {
    match access {
      :reading => {
        var journal = pages.open_journal()
        for index, number in journal.numbers {
          journal.offsets[number] = pages.offset_in(journal, index)
        }

        pages.journal = journal
      }
      :writing => pages.replay_journal()
    }
  } else if is_unfinished {
    fail FolderProblem.missing_journal
  }

  pages
}

fn open_pages(folder: Path, access: Access) -> io.File {
  match access {
    :reading => io.open("{folder}/pages")
    :writing => io.open_to_write("{folder}/pages", create: false)
  }
}

// The folder's lock keeps commands apart, but readers that overlap could hold it forever. So the
// lock on `pages` serves as a gate, which a writer keeps shut while it waits for the folder.
fn wait_for_turn(folder: Path, access: Access) -> io.Lock {
  gate = open_pages(folder, access)
  gate.lock(shared: access is :reading)
  lock = io.lock("{folder}/", shared: access is :reading)
  gate.unlock()
  lock
}

// Pages that have no stamp yet are known by all of their bytes.
fn PageFile.stamp(self) -> Stamp {
  if Label.read(@file).stamp is some(stamp) { return stamp }

  var stamp: Stamp = 0
  @file.read_with(chunk => { stamp = crc.crc64(stamp, chunk) })
  stamp
}

// Only the label's first sector ever changes, so a power cut leaves the old label or the new.
fn PageFile.write_label(self, stamp: Stamp?, is_unfinished: Bool) {
  image = Label { page_size: @page_size, stamp, is_unfinished }.image()
  @file.write_at(0, image[..sector_bytes])
}

// In bytes, and without any change that's still in the journal.
pub fn PageFile.size(self) -> Int { @file.size() }

// The most bytes that a page's payload may have.
pub fn PageFile.payload_bytes(self) -> Size { @page_size - frame_bytes }

// Returns the page's payload, padded with zeros.
pub fn PageFile.read(self, number: PageNumber) -> List<u8> {
  var image = List.filled(@page_size, u8(0))
  @read_image(number, edit image)
  image.remove_range(0, frame_bytes)
  image
}

// Reads and checks a page, whose payload is then `payload_in(image)`.
pub fn PageFile.read_image(self, number: PageNumber, edit image: [u8]) {
  require image.size == @page_size
  claim if succeeds { page_images.is_intact(image, number) }

  if @journal is some(journal) and journal.offsets.get(number) is some(offset) {
    page_images.read_image(journal.file, offset, number, edit image)
  } else {
    page_images.read_image(@file, Int(number) * @page_size, number, edit image)
  }
}

// Reads and checks the pages in a batch, and passes on each one's number and payload.
pub fn PageFile.each_payload<E>(self, batch: Batch, visit: fn(PageNumber, [u8]) fails E) {
  size = (batch.end - batch.first) * @page_size
  if @journal is none and @file.read_exact(batch.first * @page_size, size) is some(images) {
    for index in 0..batch.end - batch.first {
      (number, image) = (u32(batch.first + index), images.chunk(index, @page_size))
      page_images.check_image(number, image)
      visit(number, payload_in(image))
    }
  } else {
    for number in batch.first..batch.end { visit(u32(number), @read(u32(number))) }
  }
}

// The change is safe either way. If it's left in the journal, the next writer finishes it.
pub type Commit = finished | left_in_journal(reason: Text)

fn PageFile.pages_in_batch(self) -> Size { batch_bytes / @page_size }

// Replaces or adds the pages with these numbers, all or none. `payloads_of` is given the numbers in
// batches, on several cores, and passes on each one's payload. It may read the old pages. With
// `cut_to`, the same change drops the old pages from that number on.
pub fn PageFile.commit<E: Copy>(
  self,
  numbers: [PageNumber],
  payloads_of: concurrent fn([PageNumber]) -> List<List<u8>> fails E,
  cut_to: PageNumber? = none,
) -> Commit {
  // Only a page's image changes the stamp.
  require cut_to is none or not numbers.is_empty()

  // No page is overwritten until the journal has been saved.
  claim before PageFile.replay_journal(_) { file_changes.save_by_writer(durable: true) returned _ }
  claim never uses files except [
    files.read,
    file_changes.save_by_writer,
    file_changes.Writer.add,
    file_changes.Writer.rewrite,
    PageFile.replay_journal,
  ]

  if numbers.is_empty() { return :finished }

  page_size = @page_size
  before = @stamp()
  kept_size = if cut_to is some(count) { Int(count) * page_size } else { @size() }
  file_changes.save_by_writer("{@folder}/journal", (edit journal) => {
    journal.add([0; sector_bytes])  // Room for the head.
    journal.add(u32(numbers.size).le_bytes())
    (writer, after) = cores.fold(
      numbers.chunks(@pages_in_batch()).list(),
      :in_order,
      (journal.take(), before),
      batch => page_images.images_of(batch, payloads_of(batch), page_size),
      (edit so_far, take images) => {
        so_far.0.add(images)
        so_far.1 = crc.crc64(so_far.1, images)
      },
    )

    journal = writer
    journal.rewrite(0, head_of(Step { before, after, kept_size: u64(kept_size) }))
  })

  @replay_journal() catch io.Error(e) { return :left_in_journal("{e}") }
  :finished
}

fn head_of(step: Step) -> List<u8> {
  payload = concat([
    journal_label,
    step.before.le_bytes(),
    step.after.le_bytes(),
    step.kept_size.le_bytes(),
  ])
  page_images.image_of(0, payload, sector_bytes)
}

// Returns none if the journal has no head.
fn read_step(journal: io.File) -> Step? {
  head = try journal.read_exact(0, sector_bytes)
  numbers = try payload_in(head).strip_prefix(journal_label)
  if page_images.number_in(head) != 0 { fail Damage { detail: "the journal has a wrong checksum" } }

  Step {
    before: numbers.load_le64(0),
    after: numbers.load_le64(8),
    kept_size: numbers.load_le64(16),
  }
}

fn Journal.head_bytes(self) -> Size {
  if @step is none { 0 } else { sector_bytes }
}

fn PageFile.offset_in(self, journal: Journal, index: Int) -> Int {
  journal.head_bytes() + count_bytes + index * @page_size
}

// Divides the first `count` pages of a file.
pub fn PageFile.batches(self, count: Size) -> List<Batch> {
  // Each batch starts where the one before it ends, so no page is left out.
  claim every at, batch in result {
    batch.first == (result.get(at - 1)?.end else 0) and batch.first < batch.end
  }

  claim (result.last()?.end else 0) == count

  step = @pages_in_batch()
  List.filled_by(count.ceil_div(step), at => Batch {
    first: at * step,
    end: min((at + 1) * step, count),
  })
}

fn PageFile.journal_images(self, journal: Journal, batch: Batch) -> List<u8> {
  Batch { first, end } = batch
  journal.file.read_exact(@offset_in(journal, first), (end - first) * @page_size)
    else fail Damage { detail: "the journal shrank" }
}

// Checks that the journal is for these pages, and all of it, so that a damaged one isn't used in
// part.
fn PageFile.open_journal(self) -> Journal {
  file = io.open("{@folder}/journal")
  journal = Journal { step: read_step(file), file }
  if journal.step is some(step) and not [step.before, step.during(), step.after].has(@stamp()) {
    fail FolderProblem.foreign_journal
  }

  size = journal.file.size()
  count = journal.file.read_exact(journal.head_bytes(), count_bytes)?.le32(0)
  if count is not some(pages) or size != @offset_in(journal, pages) {
    fail Damage { detail: "the journal has the wrong size" }
  }

  // The program that saved journals of format 1 can't open pages that have a stamp.
  if journal.step is none and Label.read(@file).stamp is not none {
    fail FolderProblem.foreign_journal
  }

  numbers = cores.map(@batches((size - @offset_in(journal, 0)) / @page_size), batch => {
    @journal_images(journal, batch).chunks(@page_size).map(image => {
      page_images.number_in(image) else fail Damage { detail: "the journal has a wrong checksum" }
    })
  })

  Journal { ..journal, numbers: numbers.flatten() }
}

spec fn is_marked_unfinished() -> Bool {
  PageFile.write_label(is_unfinished: true) returned _
    and PageFile.write_label(is_unfinished: false) never called
}

// Copies the journal into the pages. It does no harm to repeat this, or to stop partway.
fn PageFile.replay_journal(self) {
  // The journal is durable before any page is overwritten, and stays until the pages are durable.
  claim before io.File.write_at(_, _, _) { io.sync_parent returned _ and not io.remove called }
  claim before io.File.resize(_, _) { io.sync_parent returned _ and not io.remove called }
  claim before io.remove(_, _) {
    io.File.sync returned _
      and after io.File.write_at(_, _, _) returned _ { io.File.sync returned _ }
  }

  // The other pages only change while the label says that a change is unfinished.
  claim before io.File.write_at(_, offset, _) { offset == 0 or is_marked_unfinished() }
  claim before io.File.resize(_, _) { is_marked_unfinished() }

  journal = @open_journal()

  // Whoever saved the journal may have been killed before its name reached the disk.
  io.sync_parent("{@folder}/journal")

  old_stamp = Label.read(@file).stamp
  @write_label(journal.step?.during(), is_unfinished: true)
  if journal.step is some(step) {
    // Pages with no stamp couldn't be known again if a power cut kept a page and lost the stamp.
    if old_stamp != step.before { @file.sync() }

    // This drops the pages that the commit cuts off. It also drops any that an earlier try added,
    // since writing over them won't save them if their sync failed.
    if @file.size() > step.kept_size { @file.resize(Int(step.kept_size)) }
  }

  // Writes to one file don't overlap, so the other cores only read ahead.
  _ = cores.fold(
    @batches(journal.numbers.size),
    :in_order,
    (),
    batch => (runs_in(journal.numbers[batch.first..batch.end]), @journal_images(journal, batch)),
    (edit _, take piece) => for Run { at, first, count } in piece.0 {
      @file.write_at(Int(first) * @page_size, piece.1[at * @page_size..(at + count) * @page_size])
    },
  )

  @write_label(journal.step?.after, is_unfinished: false)
  @file.sync()
  io.remove("{@folder}/journal")
}

// Pages that follow one another in the file, and start at position `at` of a list.
data Run { at: Size, first: PageNumber, count: Size }

// The runs follow one another through the list, and put each image on the page of its own number.
spec fn are_runs_of(runs: [Run], numbers: [PageNumber]) -> Bool {
  end_of(runs.last()) == numbers.size and every k, run in runs {
    run.at == end_of(runs.get(k - 1))
      and run.at + run.count <= numbers.size
      and every at in run.at..run.at + run.count { numbers[at] == run.first + at - run.at }
  }
}

spec fn end_of(last: Run?) -> Int {
  if last is some(run) { run.at + run.count } else { 0 }
}

fn runs_in(numbers: [PageNumber]) -> List<Run> {
  claim are_runs_of(result, numbers)

  var runs = List<Run>()
  for at, number in numbers {
    if edit runs.last() is some(run) and Int(run.first) + run.count == number {
      run.count += 1
    } else {
      runs.push(Run { at, first: number, count: 1 })
    }
  }

  runs
}
