// Counts what a whole store holds, and how many of its roads cross between pages.
import ./junctions { Page }
import ./pool { Pool }

pub data Survey {
  junctions: Int = 0,
  roads: Int = 0,
  pages: Int = 0,  // Only those that hold junctions.
  bytes: Int = 0,
  crossing_roads: Int = 0,
  weighted_crossings: Int = 0,
}

pub fn of_store(pages: Pool) -> Survey {
  var survey = Survey {}
  pages.each_page((number, content) => {
    if content is :junctions(junctions) { survey.add(Page { number, junctions }) }
  })

  survey
}

fn Survey.add(edit self, page: Page) {
  @pages += 1
  @bytes += page.bytes()
  @junctions += page.junctions.size
  @weighted_crossings += page.crossings()
  for junction in page.junctions {
    @roads += junction.roads.size
    @crossing_roads += junction.roads.count(road => road.page != page.number)
  }
}

// The crossings that the sample routes would make with the pages as they are now.
pub fn Survey.sample_crossings(self) -> Int { @weighted_crossings - @crossing_roads }
