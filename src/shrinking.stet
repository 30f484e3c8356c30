// Gives back the free pages of a store. The other pages move whole, so nothing is repacked.
import ./audit
import ./format
import ./junctions { PageNumber }
import ./layout { Content }
import ./pool { Pool, Rewrite }
import ./renumbering { Renumbering }

// `file_bytes` is the file's new size. `changed` has the new numbers of the pages to write, in
// order.
pub type Shrinking {
  pub readonly file_bytes: Int,
  renumbering: Renumbering,
  changed: List<PageNumber>,
}

// The result has to be saved along with the pool.
pub fn run(edit pages: Pool) -> Shrinking {
  renumbering = Renumbering(pages.header.page_count, audit.free_pages(pages))
  file_bytes = renumbering.origins.size * pages.page_size()
  if file_bytes == pages.file_bytes() { return Shrinking { file_bytes, renumbering, changed: [] } }

  var changed = List<PageNumber>()
  pages.each_page((number, content) => if renumbering.homes[number] is some(home) {
    if renumbering.mended(content) != content or home != number { changed.push(home) }
  })

  pages.cut_to(u32(renumbering.origins.size))
  Shrinking { file_bytes, renumbering, changed: changed.sorted() }
}

pub Shrinking is Rewrite {
  fn numbers(self) -> List<PageNumber> { @changed }

  fn payloads(self, pages: Pool, numbers: [PageNumber]) -> List<List<u8>> {
    numbers.map(number => @payload(pages, number))
  }
}

fn Shrinking.payload(self, pages: Pool, number: PageNumber) -> List<u8> {
  // The bytes hold the old page that gets this number, with only its page numbers changed.
  claim if succeeds {
    any Pool.peek(_, origin) returned before {
      @renumbering.origins.get(number) == origin and any written: Content {
        format.holds(result, written) and @renumbering.keeps(before, written)
      }
    }
  }

  layout.encode(@renumbering.mended(pages.peek(@renumbering.origins[number])))
}
