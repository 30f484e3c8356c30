// The bytes of a journal, which holds the new pages of one commit. It has a head, a count of the
// pages, and then their images.
import cores
import io
import ./junctions { PageNumber }
import ./labels { Stamp }
import ./page_images { Batch, Damage, PageSize, sector_bytes }

// The stamps of the pages before and after the commit, and how many bytes of their file it keeps.
pub data Head { before: Stamp, after: Stamp, kept_size: u64 }

// Earlier versions saved journals of format 1, which have no head. Those are read, but never
// written.
pub type Format = format_1 | format_2(Head)

// `numbers` are the pages in the order of their images.
pub type Journal {
  file: io.File,
  page_size: PageSize,
  pub readonly format: Format,
  pub readonly numbers: List<PageNumber> = [],
}

// The head is an image of one sector, whose payload is this title and then the head's fields.
const title = "roads journal, format 2\n"
pub const head_bytes = sector_bytes
const count_bytes = 4

// The stamp of the pages while the journal is copied in. They mustn't pass for the pages before or
// after it, or the journal of some other change to those would be accepted.
//
// Their label is also marked as unfinished then, which does a different job. This stamp refuses a
// wrong journal, and the mark refuses a missing one. Without its journal, this stamp looks like any
// other, and the mark doesn't say which change it's for.
pub fn Head.during(self) -> Stamp { ~@after }

pub fn Head.image(self) -> List<u8> {
  payload = concat([title, @before.le_bytes(), @after.le_bytes(), @kept_size.le_bytes()])
  page_images.image_of(0, payload, head_bytes)
}

// Returns none if the file doesn't start with a head.
fn Head.read(file: io.File) -> Head? {
  image = try file.read_exact(0, head_bytes)
  fields = try page_images.payload_in(image).strip_prefix(title)
  if page_images.number_in(image) != 0 { fail damage("has a wrong checksum") }

  Head { before: fields.load_le64(0), after: fields.load_le64(8), kept_size: fields.load_le64(16) }
}

// What comes before the images. The head depends on them, so this only leaves room for it.
pub fn opening_bytes(page_count: Size) -> List<u8> {
  concat([[u8(0); head_bytes], u32(page_count).le_bytes()])
}

pub fn Format.read(file: io.File, page_size: PageSize) -> Format {
  if Head.read(file) is some(head) { return :format_2(head) }

  // Only its size tells a journal with no head from one whose head is damaged.
  _ = checked_count(file, :format_1, page_size)
  :format_1
}

table count_offset(format: Format) -> Size {
  :format_1    => 0
  :format_2(_) => head_bytes
}

fn image_offset(format: Format, index: Int, page_size: PageSize) -> Int {
  count_offset(format) + count_bytes + index * page_size
}

// Returns the count of pages, if the file has just that many.
fn checked_count(file: io.File, format: Format, page_size: PageSize) -> Size {
  size = file.size()
  if file.read_exact(count_offset(format), count_bytes)?.le32(0) is some(count)
      and size == image_offset(format, count, page_size) {
    return count
  }

  fail damage("has the wrong size")
}

// Checks all of the journal, so that a damaged one isn't used in part.
pub fn Journal.read(take file: io.File, format: Format, page_size: PageSize) -> Journal {
  count = checked_count(file, format, page_size)
  journal = Journal { file, page_size, format }
  numbers = cores.map(page_images.batches(count, page_size), batch => {
    journal.images(batch).chunks(page_size).map(image => {
      page_images.number_in(image) else fail damage("has a wrong checksum")
    })
  })

  Journal { ..journal, numbers: numbers.flatten() }
}

// The batch is of positions in `numbers`.
pub fn Journal.images(self, batch: Batch) -> List<u8> {
  Batch { first, end } = batch
  @file.read_exact(image_offset(@format, first, @page_size), (end - first) * @page_size)
    else fail damage("shrank")
}

// Reads and checks a page, which is at `index` in `numbers`.
pub fn Journal.read_image(self, index: Int, number: PageNumber, edit image: [u8]) {
  page_images.read_image(@file, image_offset(@format, index, @page_size), number, edit image)
}

fn damage(what: Str) -> Damage { Damage { detail: "the journal {what}" } }
