// Makes a page's first holding from the atlas.
part of trades

// The trips of the tie that a road makes, if it makes one. The two roads of a two-way street make
// one tie, at the lower junction, if its trips fit.
spec fn tie_for(map: Atlas, from: u32, arc: Arc) -> Int? {
  if arc.to == from { return none }

  back = map.arcs_of(arc.to).last_where(each => each.to == from) else return Int(arc.amount)
  both = arc.amount + back.amount + 1
  if both > u32.max_value() { Int(arc.amount) } else if from < arc.to { both } else { none }
}

spec fn ties_among(map: Atlas, arcs: [Arc], link: Link) -> Int {
  arcs.count(arc => arc.to == link.to and tie_for(map, link.from, arc) == Int(link.trips))
}

// It's the only road from one junction to the other, or else there's none.
spec fn is_the_road(map: Atlas, from: u32, to: u32, road: Arc?) -> Bool {
  (road is not some(found) or (found.to == to and map.arcs_of(from).has(found)))
    and every arc in map.arcs_of(from) { arc.to != to or road == arc }
}

spec fn road_weight(road: Arc?) -> Int {
  if road is some(arc) { 1 + arc.amount } else { 0 }
}

spec fn tie_weight(map: Atlas, from: u32, road: Arc?) -> Int {
  if road is some(arc) and tie_for(map, from, arc) is some(trips) { 1 + trips } else { 0 }
}

// The ties between two junctions weigh just what the roads between them do.
pub proof fn ties_weigh_what_roads_do(map: Atlas, a: u32, b: u32, there: Arc?, back: Arc?) {
  require a != b, is_the_road(map, a, b, there), is_the_road(map, b, a, back)
  claim tie_weight(map, a, there) + tie_weight(map, b, back)
    == road_weight(there) + road_weight(back)
}

// How many times the roads of the junctions from `first` up to `end` make this tie.
spec fn ties_from(map: Atlas, first: Int, end: Int, link: Link) -> Int {
  if first <= link.from < end { ties_among(map, map.arcs_of(link.from), link) } else { 0 }
}

pub fn Holding.of(map: Atlas, page: PageNumber) -> Holding {
  // It has the page's junctions and their sizes, and just the ties that their roads make.
  claim map.has_page(page, result.members)
  claim result.has_sizes(map.bytes) and result.has_true_exits()
  claim every link: Link {
    result.copies_of(link) == ties_from(map, map.page_starts[page], map.page_starts[page + 1], link)
  }

  (first, end) = (map.page_starts[page], map.page_starts[Int(page) + 1])
  members = List.filled_by(end - first, at => first + u32(at))
  var ties = List<Tie>(), exits = List<Exit>()
  ties.reserve_exact(map.arc_starts[end] - map.arc_starts[first])
  for junction in first..end {
    invariant are_within(ties, exits, members.size) and all_leave(exits, members)

    for done, arc in map.arcs_from(junction) {
      invariant every link: Link {
        copies(members, ties, exits, link)
          == if link.from == junction {
            ties_among(map, map.arcs_of(junction)[..done], link)
          } else {
            ties_from(map, first, junction, link)
          }
      }

      trips = tie_trips(map, junction, arc) else continue
      from = u16(junction - first)
      if first <= arc.to < end {
        ties.push(Tie { from, to: u16(arc.to - first), trips })
      } else {
        exits.push(Exit { from, to: arc.to, trips })
      }
    }
  }

  ties.shrink_to_fit()
  Holding { members, bytes: copy map.bytes[first..end], ties, exits }
}

inline fn tie_trips(map: Atlas, junction: u32, arc: Arc) -> u32? {
  spec tie = tie_for(map, junction, arc)
  claim if result is some(trips) { tie == Int(trips) } else { tie is none }

  var both = Int.max_value()
  for back in map.arcs_from(arc.to) {
    both = if back.to == junction { Int(arc.amount) + back.amount + 1 } else { both }
  }

  if arc.to == junction or (arc.to < junction and both <= u32.max_value()) { return none }
  u32.of(both) else arc.amount
}
