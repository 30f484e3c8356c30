import ./listings { ListedRoad }
import ./model { Id }
import ./plain_loading
import ./towns { town }

fn expect_plain_order(roads: [ListedRoad]) {
  var list = RoadList.of(roads)
  _ = reorder(edit list)
  expect list == RoadList.of(plain_loading.walking_order(roads).map(at => roads[at]))
}

test "any roads are put in the plain walk's order" (roads: List<(Id, Id, u8)>) {
  expect_plain_order(roads.map(((from, to, length)) => ListedRoad { from, to, length }))
}

test "so are a town's" { expect_plain_order(town(50, :varied, 1)) }
