// A page as it lies on the disk. Its image starts with a frame, which is a checksum of the rest and
// then the page's own number. The payload follows, padded with zeros to the page size.
import crc
import io
import ./junctions { PageNumber }

pub const frame_bytes = 8
pub const sector_bytes = 512

// Pages are whole disk sectors, so a torn write of one can't harm its neighbor.
pub type PageSize = Int
  where 512 <= it <= 65_536 and (it & (it - 1)) == 0, "must be a power of two from 512 to 65536"

// The files aren't as this program would have left them.
pub data Damage { detail: Text }

pub fn damage(number: PageNumber, what: Str) -> Damage { Damage { detail: "page {number} {what}" } }

pub spec fn is_intact(image: [u8], number: PageNumber) -> Bool {
  image.size >= 8
    and image.load_le32(0) == crc.crc32c(0, image[4..])
    and image.load_le32(4) == number
}

pub fn payload_in(image: [u8]) -> edit [u8] { image[frame_bytes..] }

pub fn image_of(number: PageNumber, payload: [u8], page_size: PageSize) -> List<u8> {
  var image = List<u8>()
  put_image(edit image, number, payload, page_size)
  image
}

pub fn images_of(numbers: [PageNumber], payloads: [List<u8>], page_size: PageSize) -> List<u8> {
  require payloads.size == numbers.size

  var images = List<u8>()
  images.reserve_exact(numbers.size * page_size)
  for at, number in numbers { put_image(edit images, number, payloads[at], page_size) }
  images
}

pub fn put_image(edit out: List<u8>, number: PageNumber, payload: [u8], page_size: PageSize) {
  require payload.size <= page_size - frame_bytes
  claim out.size == old out.size + page_size and out[..old out.size] == old out

  // The image passes a reader's check, and has the payload.
  claim is_intact(out[old out.size..], number) and payload.is_prefix_of(out[old out.size + 8..])

  start = out.size
  out.put_le32(0)
  out.put_le32(number)
  out.extend(payload)
  out.grow_to(start + page_size, 0)
  out.store_le32(start, crc.crc32c(0, out[start + 4..]))
}

// Returns the number that the image was written for, or none if its checksum is wrong.
pub fn number_in(image: [u8]) -> PageNumber? {
  number = try image.le32(4)
  if image.le32(0) == crc.crc32c(0, image[4..]) { number } else { none }
}

pub fn read_image(file: io.File, offset: Int, number: PageNumber, edit image: [u8]) {
  if file.read_at(offset, edit image) < image.size { fail damage(number, "is cut short") }
  check_image(number, image)
}

pub fn check_image(number: PageNumber, image: [u8]) {
  claim succeeds == is_intact(image, number)

  found = number_in(image) else fail damage(number, "has a wrong checksum")
  if found != number { fail damage(number, "holds page {found} instead") }
}

// Many pages are read or written in batches of this size, which a core's cache can hold.
const batch_bytes = 256 * 1024

pub data Batch { first: Int, end: Int }

pub fn pages_in_batch(page_size: PageSize) -> Size { batch_bytes / page_size }

// Divides the first `count` pages of a file.
pub fn batches(count: Size, page_size: PageSize) -> List<Batch> {
  // Each batch starts where the one before it ends, so no page is left out.
  claim every at, batch in result {
    batch.first == (result.get(at - 1)?.end else 0) and batch.first < batch.end
  }

  claim (result.last()?.end else 0) == count

  size = pages_in_batch(page_size)
  List.filled_by(count.ceil_div(size), at => Batch {
    first: at * size,
    end: min((at + 1) * size, count),
  })
}
