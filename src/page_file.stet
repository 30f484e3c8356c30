// A file of numbered pages with checksums, which only changes through a journal.
//
// A store is a folder. Its file `pages` starts with a label page. A commit first saves the new
// images of its pages as the file `journal`, which appears whole or not at all, and from then on
// the change counts. It then copies them into `pages`, and removes the journal. After a crash, a
// reader looks in the journal first, and the next writer finishes the copy.
//
// The modules page_images, labels and journals have the bytes of those files.
part page_file/locks, page_file/commits, page_file/recovery

import cores
import crc
import file_changes
import io
import ./journals { Format, Head, Journal }
import ./junctions { PageNumber }
import ./labels { Label, Stamp }
import ./page_images { Batch, PageSize, frame_bytes, payload_in, put_image, sector_bytes }

pub type Access = reading | writing
pub type FolderProblem = no_store | store_exists | foreign_journal | missing_journal

// A reader keeps any journal that was left, and the position there of each of its pages.
pub type PageFile {
  folder: Path,
  pub readonly page_size: PageSize,
  file: io.File,
  journal: Journal? = none,
  in_journal: Map<PageNumber, Int> = Map(),
  _lock: io.Lock,
}

// Makes a store whose pages, from number 1 on, have these payloads.
pub fn create(folder: Path, page_size: PageSize, payloads: [List<u8>]) {
  io.make_folders(folder)
  _lock = io.lock("{folder}/")

  // A journal that has lost its pages would be replayed over the new ones.
  if io.exists("{folder}/pages") or io.exists("{folder}/journal") {
    fail FolderProblem.store_exists
  }

  var bytes = Label { page_size }.image()
  for index, payload in payloads { put_image(edit bytes, u32(index + 1), payload, page_size) }
  io.save("{folder}/pages", bytes)
}

// Waits for its turn, and takes in any change that a crash left in the journal.
pub fn open(folder: Path, access: Access) -> PageFile {
  if not io.exists("{folder}/pages") { fail FolderProblem.no_store }

  lock = wait_for_turn(folder, access)
  file = open_pages(folder, access)
  Label { page_size, is_unfinished, .. } = Label.read(file)
  var pages = PageFile { folder, page_size, file, _lock: lock }
  if io.exists("{folder}/journal") {
    match access {
      :reading => {
        journal = pages.open_journal()
        for index, number in journal.numbers { pages.in_journal[number] = index }
        pages.journal = journal
      }
      :writing => pages.replay_journal()
    }
  } else if is_unfinished {
    fail FolderProblem.missing_journal
  }

  pages
}

fn open_pages(folder: Path, access: Access) -> io.File {
  match access {
    :reading => io.open("{folder}/pages")
    :writing => io.open_to_write("{folder}/pages", create: false)
  }
}

// Pages that have no stamp yet are known by all of their bytes.
fn PageFile.stamp(self) -> Stamp {
  if Label.read(@file).stamp is some(stamp) { return stamp }

  var stamp: Stamp = 0
  @file.read_with(chunk => { stamp = crc.crc64(stamp, chunk) })
  stamp
}

// In bytes, and without any change that's still in the journal.
pub fn PageFile.size(self) -> Int { @file.size() }

// The most bytes that a page's payload may have.
pub fn PageFile.payload_bytes(self) -> Size { @page_size - frame_bytes }

// Returns the page's payload, padded with zeros.
pub fn PageFile.read(self, number: PageNumber) -> List<u8> {
  var image = List.filled(@page_size, u8(0))
  @read_image(number, edit image)
  image.remove_range(0, frame_bytes)
  image
}

// Reads and checks a page, whose payload is then `payload_in(image)`.
pub fn PageFile.read_image(self, number: PageNumber, edit image: [u8]) {
  require image.size == @page_size
  claim if succeeds { page_images.is_intact(image, number) }

  if @journal is some(journal) and @in_journal.get(number) is some(index) {
    journal.read_image(index, number, edit image)
  } else {
    page_images.read_image(@file, Int(number) * @page_size, number, edit image)
  }
}

// Reads and checks the pages in a batch, and passes on each one's number and payload.
pub fn PageFile.each_payload<E>(self, batch: Batch, visit: fn(PageNumber, [u8]) fails E) {
  size = (batch.end - batch.first) * @page_size
  if @journal is none and @file.read_exact(batch.first * @page_size, size) is some(images) {
    for index in 0..batch.end - batch.first {
      (number, image) = (u32(batch.first + index), images.chunk(index, @page_size))
      page_images.check_image(number, image)
      visit(number, payload_in(image))
    }
  } else {
    for number in batch.first..batch.end { visit(u32(number), @read(u32(number))) }
  }
}
