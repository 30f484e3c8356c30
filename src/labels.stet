// Page 0 of a store, which says what the file is, and what state its other pages are in.
import io
import ./page_images { PageSize, damage, frame_bytes }

// Stands for a store's whole history. It's a CRC-64 of the file as it was before its first stamp,
// and then of each image committed since.
pub type Stamp = u64

// A store is in format 1, and has no stamp, until its first commit. `is_unfinished` marks pages
// that a journal is being copied into, so that they're refused if it's lost.
pub data Label { page_size: PageSize, stamp: Stamp? = none, is_unfinished: Bool = false }

// The payload starts with one of these, which are equally long.
const format_1_title = "roads packed by connection, format 1\n"
const format_2_title = "roads packed by connection, format 2\n"

// Where each field lies after that title. Format 1 has zeros in place of a stamp.
const page_size_at = 0
const stamp_at = page_size_at + 4
const is_unfinished_at = stamp_at + 8
const fields_bytes = is_unfinished_at + 1

pub fn Label.image(self) -> List<u8> {
  var fields = [u8(0); fields_bytes]
  fields.store_le32(page_size_at, u32(@page_size))
  fields.store_le64(stamp_at, @stamp else 0)
  fields[is_unfinished_at] = u8(@is_unfinished)
  title = if @stamp is none { format_1_title } else { format_2_title }
  page_images.image_of(0, concat([title, fields]), @page_size)
}

pub fn Label.read(file: io.File) -> Label {
  start = file.read_exact(frame_bytes, format_2_title.size + fields_bytes)
    else fail damage(0, "is cut short")
  stamped = start.strip_prefix(format_2_title)
  fields = stamped
    else start.strip_prefix(format_1_title)
    else fail damage(0, "isn't the label of a road store")
  page_size = PageSize.of(fields.load_le32(page_size_at)) else fail damage(0, "gives no page size")

  // The checksum can only be tested once the page's size is known.
  var image = List.filled(page_size, u8(0))
  page_images.read_image(file, 0, 0, edit image)
  Label {
    page_size,
    stamp: stamped?.load_le64(stamp_at),
    is_unfinished: fields[is_unfinished_at] != 0,
  }
}
