// Counts what a whole store holds, and how many of its roads cross between pages.
import ./junctions { Page }
import ./pool { Pool }

// `pages` are those that hold junctions, and `roads` those that go from one page to another.
pub data Crossings { pages: Int = 0, roads: Int = 0, weighted: Int = 0 }

pub data Survey {
  junctions: Int = 0,
  roads: Int = 0,
  bytes: Int = 0,
  crossings: Crossings = Crossings {},
}

pub fn of_store(pages: Pool) -> Survey {
  var survey = Survey {}
  pages.each_page((number, content) => {
    if content is :junctions(junctions) { survey.add(Page { number, junctions }) }
  })

  survey
}

fn Survey.add(edit self, page: Page) {
  @crossings.pages += 1
  @bytes += page.bytes()
  @junctions += page.junctions.size
  @crossings.weighted += page.crossings()
  for junction in page.junctions {
    @roads += junction.roads.size
    @crossings.roads += junction.roads.count(road => road.page != page.number)
  }
}

// The crossings that the sample routes would make with the pages as they are now.
pub fn Crossings.sampled(self) -> Int { @weighted - @roads }
