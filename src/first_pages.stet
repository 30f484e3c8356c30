// The pages that a new store would have after some roads were added one by one, by the steps of
// `network.set_road`.
//
// What becomes of a page depends only on the roads of its own junctions, since a new junction joins
// a neighbor's page. So the roads are taken a portion at a time, and dealt out to the pages as they
// were at its start. Those then grow and split side by side, and the new pages are numbered last.
part first_pages/growing, first_pages/bookkeeping

import parallel
import ./cuts { Group, Tie }
import ./first_directory { FirstDirectory }
import ./first_roads { Roads }
import ./junctions { PageNumber, bare_junction_bytes, junction_size, road_bytes, source_bytes }
import ./lanes { Board }
import ./pairs
import ./pool { directory_root }
import ./road_lists { NumberedRoad }

const longest_portion = 1 << 17

// A junction, and how many of its roads and sources it has so far.
pub data Member { junction: u32, arcs: u16 = 0, sources: u16 = 0 }

pub spec fn Member.size(self) -> Int { 12 + 20 * @arcs + 8 * @sources }

pub spec fn fit_in(members: [Member], capacity: Int) -> Bool {
  members.sum(member => member.size()) <= capacity
}

// `position` is among the page's members, and then its newcomers.
pub data Place { home: PageNumber, position: u32 }

// Pages of the directory have no members. `node_pages` has the page of each of its nodes, in order.
pub data FirstPages {
  members: List<List<Member>> = [],
  places: List<Place> = [],
  node_pages: List<PageNumber> = [],
}

pub spec fn FirstPages.all_fit(self, capacity: Int) -> Bool {
  every members in @members { fit_in(members, capacity) }
}

// Adding a road has these parts, in this order, and each may allocate pages.
type Phase = origin_entered | origin_placed | end_entered | end_placed | source_added | road_added

// `road` is a position in the portion.
fn time_of(road: u32, phase: Phase) -> Int { Int(road) * Phase.all.size + Int(phase) }

// The adding of a road, with the positions of those of its ends that are on the page. If it isn't
// `is_road`, it only puts the newcomer `to`, from which a walk starts, beside `from`.
data Event { road: u32, from: u32, to: u32, is_road: Bool = true }

const elsewhere = u32.max_value()

// What happens to a page in a portion.
data Job { page: PageNumber, newcomers: List<u32> = [], events: List<Event> = [] }

// A page that a job ends up with, and when it was split off.
data Part { birth: Int, members: List<Member> }

spec fn parts_fit(parts: [Part], capacity: Int) -> Bool {
  every part in parts { fit_in(part.members, capacity) }
}

spec fn outcomes_fit(outcomes: [List<List<Part>>], capacity: Int) -> Bool {
  every batch in outcomes {
    every parts in batch { parts_fit(parts, capacity) }
  }
}

pub fn FirstPages.of(
  listed: [NumberedRoad],
  roads: Roads,
  directory: FirstDirectory,
  capacity: Size,
) -> FirstPages {
  require capacity >= bare_junction_bytes
  claim result.all_fit(capacity)

  var pages = FirstPages {
    members: List.filled(directory_root + 1, []),
    node_pages: [directory_root],
  }

  pages.members.push([Member { junction: 0 }])
  pages.places.reserve_exact(roads.spans.size)
  pages.places.push(Place { home: directory_root + 1, position: 0 })
  var dealer = Dealer {}, done = 0
  while done < listed.size {
    portion = listed[done..].first_items((done / 8).clamp(256, longest_portion))
    dealer.deal(portion, edit pages, directory)
    outcomes =
      parallel.map(dealer.jobs.chunks(8).list(), jobs => run_jobs(jobs, pages, roads, capacity))
    pages.settle(dealer.jobs, outcomes, dealer.node_births)
    done += portion.size
  }

  pages
}

fn run_jobs(jobs: [Job], pages: FirstPages, roads: Roads, capacity: Size) -> List<List<Part>> {
  claim if pages.all_fit(capacity) {
    every parts in result { parts_fit(parts, capacity) }
  }

  var grower = Grower { capacity }
  jobs.map(job => grower.run(job, pages, roads))
}

// `job_of_page` has positions in `jobs`, each plus 1. `origins` and `nodes` count from the first
// road.
type Dealer {
  jobs: List<Job> = [],
  job_of_page: List<u32> = [],
  node_births: List<Int> = [],
  origins: Size = 0,
  nodes: Size = 0,
}

// Gives each new junction a place on the page that it will join, or that one will be split from.
fn Dealer.deal(
  edit self,
  portion: [NumberedRoad],
  edit pages: FirstPages,
  directory: FirstDirectory,
) {
  for job in @jobs { @job_of_page[job.page] = 0 }
  @job_of_page.grow_to(pages.members.size, 0)
  @jobs.clear()
  @node_births.clear()
  for at, NumberedRoad { from, to, .. } in portion {
    road = u32(at)
    if from == pages.places.size and from <= to {
      beside = copy pages.places[directory.nearest[@origins]]
      @origins += 1
      @welcome(beside.home, time_of(road, :origin_entered), edit pages, directory)
      @job(beside.home).events.push(Event {
        road,
        from: beside.position,
        to: pages.places[from].position,
        is_road: false,
      })
    }

    if max(from, to) == pages.places.size {
      @welcome(pages.places[min(from, to)].home, time_of(road, :end_entered), edit pages, directory)
    }

    (start, end) = (pages.places[from], pages.places[to])
    if start.home == end.home {
      @job(start.home).events.push(Event { road, from: start.position, to: end.position })
    } else {
      @job(start.home).events.push(Event { road, from: start.position, to: elsewhere })
      @job(end.home).events.push(Event { road, from: elsewhere, to: end.position })
    }
  }
}

inline fn Dealer.job(edit self, page: PageNumber) -> edit Job {
  if @job_of_page[page] == 0 {
    @jobs.push(Job { page })
    @job_of_page[page] = u32(@jobs.size)
  }

  @jobs[@job_of_page[page] - 1]
}

inline fn Dealer.welcome(
  edit self,
  home: PageNumber,
  time: Int,
  edit pages: FirstPages,
  directory: FirstDirectory,
) {
  junction = u32(pages.places.size)
  edit newcomers = @job(home).newcomers
  pages.places.push(Place { home, position: u32(pages.members[home].size + newcomers.size) })
  newcomers.push(junction)
  while directory.births.get(@nodes) == junction {
    @node_births.push(time)
    @nodes += 1
  }
}

// Numbers the new pages and nodes in the order that they were allocated.
fn FirstPages.settle(
  edit self,
  jobs: [Job],
  take outcomes: List<List<List<Part>>>,
  node_births: [Int],
) {
  claim every capacity: Size {
    if (old self).all_fit(capacity) and outcomes_fit(outcomes, capacity) { @all_fit(capacity) }
  }

  var parts = node_births.map(birth => Part { birth, members: [] }), at = 0
  for batch in take outcomes {
    for outcome in take batch {
      for part in take outcome {
        if part.birth < 0 { @put(jobs[at].page, take part.members) } else { parts.push(part) }
      }

      at += 1
    }
  }

  prove every capacity: Size {
    if (old self).all_fit(capacity) and outcomes_fit(old outcomes, capacity) {
      @all_fit(capacity) and parts_fit(parts, capacity)
    }
  }

  parts.sort_by(part => part.birth)
  for part in take parts {
    page = u32(@members.size)
    @members.push([])
    if part.members.is_empty() { @node_pages.push(page) } else { @put(page, take part.members) }
  }
}

fn FirstPages.put(edit self, home: PageNumber, take members: List<Member>) {
  for at, member in members { @places[member.junction] = Place { home, position: u32(at) } }
  @members[home] = members
}
