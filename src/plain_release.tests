// A release's lines on a plain list of roads, and generated lines to try. It follows the rules in
// README.md and NOTES.md, and shares no logic with the drafts that it checks.
import random
import ./network { Refusal }
import ./release_lines { Change }
import ./releases { Difference }

pub data PlainRoad { from: u64, to: u64, length: Int, trips: Int = 0 }
pub data PlainMap { ids: Set<u64> = Set(), roads: List<PlainRoad> = [] }

pub fn PlainMap.road(self, from: u64, to: u64) -> PlainRoad? {
  @roads.first_where(road => road.from == from and road.to == to)
}

// Two maps are the same if this makes them equal.
pub fn PlainMap.sorted(self) -> PlainMap {
  PlainMap { ids: @ids, roads: @roads.sorted_by(road => (road.from, road.to)) }
}

fn PlainMap.drop_road(edit self, from: u64, to: u64) {
  @roads.retain(road => road.from != from or road.to != to)
}

// A refused change leaves the map as it was.
pub fn PlainMap.apply(edit self, change: Change) -> Refusal? {
  match change {
    :add_road(from, to, length) => {
      trips = @road(from, to)?.trips else 0
      @drop_road(from, to)
      @roads.push(PlainRoad { from, to, length, trips })
      @ids.extend([from, to])
    }
    :remove_road(from, to) => {
      if not @ids.has(from) { return :no_junction(from) }
      if @road(from, to) is none { return :no_road(from, to) }
      @drop_road(from, to)
    }
    :remove_junction(id) => {
      if not @ids.swap_remove(id) { return :no_junction(id) }
      @roads.retain(road => road.from != id and road.to != id)
    }
    :divide(from, to, middle, distance) => {
      forward = @road(from, to) else return :no_road(from, to)
      if from == to { return :road_is_loop(from) }
      if @ids.has(middle) { return :junction_exists(middle) }
      if distance > forward.length { return :road_too_short(from, to, u32(forward.length)) }

      @ids.add(middle)
      @roads.push(PlainRoad { ..forward, to: middle, length: distance })
      @roads.push(PlainRoad { ..forward, from: middle, length: forward.length - distance })
      if @road(to, from) is some(back) {
        near = if forward.length == 0 {
          0
        } else {
          Int(i128(back.length) * distance / forward.length)
        }

        @roads.push(PlainRoad { ..back, from: middle, length: near })
        @roads.push(PlainRoad { ..back, to: middle, length: back.length - near })
      }

      @drop_road(from, to)
      @drop_road(to, from)
    }
    :join(id) => return @join(id)
  }

  none
}

fn PlainMap.join(edit self, id: u64) -> Refusal? {
  if not @ids.has(id) { return :no_junction(id) }

  // Each way through the junction that doesn't turn back.
  own = @sorted().roads.filter(road => road.from == id or road.to == id)
  var ways = List<(PlainRoad, PlainRoad)>()
  for first in own {
    for second in own {
      if first.to == id and second.from == id and Set.of([first.from, id, second.to]).size == 3 {
        ways.push((first, second))
      }
    }
  }

  way = ways.first() else return :not_along_street(id)
  (a, b) = (way.0.from, way.1.to)
  ends = Set.of(own.map(road => (road.from, road.to)))
  if ends != Set.of([(a, id), (id, b)]) and ends != Set.of([(a, id), (id, b), (b, id), (id, a)]) {
    return :not_along_street(id)
  }

  made = ways.map(((first, second)) => PlainRoad {
    from: first.from,
    to: second.to,
    length: first.length + second.length,
    trips: min(first.trips, second.trips),
  })

  for road in made {
    if @road(road.from, road.to) is not none { return :road_exists(road.from, road.to) }
    if road.length >= 1 << 32 { return :road_too_long(road.from, road.to) }
  }

  @roads = @roads.filter(road => not own.has(road)) + made
  @ids.swap_remove(id)
  none
}

// The lowest id whose roads don't fit on a page of 512 bytes.
pub fn PlainMap.first_overfull(self) -> u64? {
  @ids.keys().sorted().first_where(id => {
    12 + 20 * @roads.count(road => road.from == id) + 8 * @roads.count(road => road.to == id) > 500
  })
}

pub fn PlainMap.difference_from(self, before: PlainMap) -> Difference {
  kept = @roads.filter(road => before.road(road.from, road.to) is not none)
  Difference {
    junctions_added: @ids.difference(before.ids).size,
    junctions_removed: before.ids.difference(@ids).size,
    roads_added: @roads.size - kept.size,
    roads_removed: before.roads.size - kept.size,
    lengths_changed: kept.count(road => before.road(road.from, road.to)?.length != road.length),
  }
}

// Most of these name a road that's there, so few are refused. Ids are below `id_count`.
pub fn PlainMap.any_change(self, edit rng: random.Rng, id_count: Size) -> Change {
  (id, other) = (u64(rng.below(id_count)), u64(rng.below(id_count)))
  length = [0, 1, u32(rng.below(200)), u32(rng.below(200)), u32.max_value()][rng.below(5)]
  road = @roads.get(rng.below(@roads.size + 2)) else PlainRoad { from: id, to: other, length }
  match rng.below(14) {
    0..=2 => :add_road(id, other, length)
    3 => :add_road(road.from, road.to, length)
    4..=5 => :add_road(road.to, road.from, length)
    6 => :remove_road(road.from, road.to)
    7..=9 => :divide(road.from, road.to, id, u32.of(rng.below(road.length + 2)) else length)
    10..=12 => :join(road.to)
    else => :remove_junction(id)
  }
}
