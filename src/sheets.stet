// A page of junctions in the form that a search reads: a few flat lists, in which a junction is
// known by its position.
import ./junctions { JunctionId, PageNumber, road_bytes }
import ./layout
import ./page_images
import ./pool { Pool }
import ./scans { Scanner }

// A road that stays on the page, and one that leaves it.
pub data Link { from: u16, to: u16, length: u32 }
pub data Exit { from: u16, to: JunctionId, page: PageNumber, length: u32 }

// Junction i has the links from starts[i] up to starts[i + 1].
pub data Sheet { ids: List<JunctionId>, starts: List<u16>, links: List<Link>, exits: List<Exit> }

// Scratch space for reading one sheet after another.
pub type SheetReader { image: List<u8>, scanner: Scanner, links: List<Link>, exits: List<Exit> }

pub fn SheetReader.new(page_size: Size) -> SheetReader {
  most_roads = page_size / road_bytes
  SheetReader {
    image: List.filled(page_size, 0),
    scanner: Scanner(page_size),
    links: List.filled(most_roads, Link { from: 0, to: 0, length: 0 }),
    exits: List.filled(most_roads, Exit { from: 0, to: 0, page: 0, length: 0 }),
  }
}

pub fn SheetReader.read(edit self, pages: Pool, number: PageNumber) -> Frozen<Sheet> {
  pages.read_image(number, edit @image)
  payload = page_images.payload_in(@image)
  count = layout.junction_count(payload) else 0
  var ids = List<JunctionId>()
  var starts = List.filled(Int(count) + 1, u16(0))
  var link_count = 0
  var exit_count = 0
  ids.reserve_exact(count)
  edit links = @links[..]
  edit exits = @exits[..]

  // Each road is written to both lists, and counted in the one where it belongs.
  @scanner.scan(
    number,
    payload,
    record => ids.push(record.id),
    (road, from, to) => {
      links[link_count] = Link { from, to: u16.wrap(to), length: road.length }
      exits[exit_count] = Exit { from, to: road.to, page: road.page, length: road.length }
      link_count += Int(to >= 0)
      exit_count += Int(to < 0)
      starts[Int(from) + 1] = u16(link_count)
    },
  )

  for next in 1..starts.size { starts[next] = max(starts[next], starts[next - 1]) }
  Frozen.of(Sheet { ids, starts, links: copy links[..link_count], exits: copy exits[..exit_count] })
}
