// Reads a whole store, and fails with the first thing that's wrong with it.
import ./directory
import ./junctions { JunctionId, PageNumber }
import ./page_images { Damage, damage }
import ./pool { Pool }

type Homes = Map<JunctionId, PageNumber>

// That each page fits needs no test here, since one that didn't couldn't have been read.
pub fn check(edit pages: Pool) {
  homes = find_homes(pages)
  check_roads(pages, homes)
  check_directory(edit pages, homes)
  _ = free_pages(pages)
}

fn find_homes(pages: Pool) -> Homes {
  var homes = Homes()
  pages.each_page((number, content) => if content is :junctions(list) {
    if list.is_empty() { fail damage(number, "is empty, but not free") }
    for junction in list {
      if homes.put(junction.id, number) is not none {
        fail damage(number, "has a second junction {junction.id}")
      }
    }
  })

  homes
}

fn check_roads(pages: Pool, homes: Homes) {
  var by_start = List<(JunctionId, JunctionId)>(), by_end = List<(JunctionId, JunctionId)>()
  pages.each_page((number, content) => if content is :junctions(list) {
    for junction in list {
      for source in junction.sources { by_end.push((source, junction.id)) }
      for road in junction.roads {
        by_start.push((junction.id, road.to))
        if homes.get(road.to) != road.page {
          fail damage(number, "has a road to junction {road.to}, which isn't on page {road.page}")
        }
      }
    }
  })

  by_start.sort()
  for at in 1..by_start.size {
    (from, to) = by_start[at]
    if by_start[at - 1] == (from, to) {
      fail Damage { detail: "there are two roads from {from} to {to}" }
    }
  }

  by_end.sort()
  if by_start != by_end {
    fail Damage { detail: "the two ends of a road disagree about it" }
  }
}

fn check_directory(edit pages: Pool, homes: Homes) {
  for id, home in homes {
    if directory.find(edit pages, id) != home {
      fail Damage { detail: "the directory doesn't say that junction {id} is on page {home}" }
    }
  }

  var entries = 0, nodes = 0
  pages.each_page((_, content) => if content is :directory(node) {
    entries += node.entries.size
    nodes += 1
  })

  // There's an entry for each junction, and one for each node but the root.
  if entries != homes.size + nodes - 1 { fail Damage { detail: "the directory has stray entries" } }
}

// Fails unless the list of free pages has just those that are free.
pub fn free_pages(pages: Pool) -> Set<PageNumber> {
  var unlisted = Map<PageNumber, PageNumber>()
  pages.each_page((number, content) => if content is :free(next) { unlisted[number] = next })

  free = Set.of(unlisted.keys())
  var number = pages.header.first_free
  while number != 0 {
    number = unlisted.swap_remove(number) else fail damage(number, "is wrongly listed as free")
  }

  if not unlisted.is_empty() { fail damage(unlisted.key_at(0), "is free, but not listed") }
  free
}
