import system { FakeDisk }
import ./model { Edit, Id, Model, new_pool }
import ./survey

with Fs, Disk, FileInfo, FileControl = FakeDisk.new()

test "the crossings counted along the routes are those that the roads record" (
  edits: List<Edit>,
  wishes: List<(Id, Id, u16)>,
) {
  var pages = new_pool(), expected = Model {}
  for change in edits { expected.apply(edit pages, change) }
  journeys = wishes
    .map(((from, to, trips)) => Journey { from, to, trips })
    .filter(journey => expected.ids.has(journey.from) and expected.ids.has(journey.to))

  tally = sample(edit pages, journeys)
  expect tally.trips + tally.trips_without_route == journeys.sum(journey => Int(journey.trips))
  expect survey.of_store(pages).sample_crossings() == tally.crossings
  expected.expect_same(edit pages)

  forget(edit pages, 0)
  expect survey.of_store(pages).sample_crossings() == 0
}
