// Small networks for tests.
import ./junctions { Junction, Road }

// Few ids, so that generated roads often meet.
pub type SmallId = u64 where it < 10
pub data Sketch { from: SmallId, to: SmallId, trips: u8 = 0 }

// Returns the junctions 0 to 9 with these roads. Every road says that it leads to page 0.
pub fn junctions_of(roads: [Sketch]) -> List<Junction> {
  var all = List.filled_by(10, id => Junction { id: u64(id) })
  for road in roads {
    if all[Int(road.to)].sources.has(road.from) { continue }
    all[Int(road.to)].sources.push(road.from)
    all[Int(road.from)].roads.push(Road { to: road.to, page: 0, length: 1, trips: road.trips })
  }

  all
}

// Two towns, of the even and the odd junctions, with one road between them.
pub fn two_towns() -> List<Junction> {
  var roads: List<Sketch> = [Sketch { from: 0, to: 1 }]
  for from in u64(0)..8 {
    for to in from + 2..10 by 2 { roads.push(Sketch { from, to }) }
  }

  junctions_of(roads)
}
