import random
import system { FakeDisk }
import ./model { Edit, Id, Model, apply_rewrite, contents, count_sample, new_pool }
import ./survey
import ./towns { Lengths, some_ends, store_of, town }

with Fs, Disk, FileInfo, FileControl = FakeDisk.new()

test "the crossings counted along the routes are those that the roads record" (
  edits: List<Edit>,
  wishes: List<(Id, Id, u16)>,
) {
  var pages = new_pool(), expected = Model {}
  for change in edits { expected.apply(edit pages, change) }
  journeys = wishes
    .map(((from, to, trips)) => Journey { from, to, trips })
    .filter(journey => expected.ids.has(journey.from) and expected.ids.has(journey.to))

  tally = count_sample(edit pages, journeys)
  expect tally.trips + tally.trips_without_route == journeys.sum(journey => Int(journey.trips))
  expect survey.of_store(pages).crossings.sampled() == tally.crossings
  expected.expect_same(edit pages)

  forget(edit pages, 0)
  expect survey.of_store(pages).crossings.sampled() == 0
}

fn plain_sample(edit pages: Pool, journeys: [Journey]) -> Tally {
  var tally = Tally {}
  for journey in journeys {
    if dijkstra.shortest(edit pages, journey.from, journey.to) is some(route) {
      add_trips(edit pages, route, journey.trips)
      tally.trips += journey.trips
      tally.crossings += route.crossings() * journey.trips
    } else {
      tally.trips_without_route += journey.trips
    }
  }

  tally
}

test "a sample of any size counts the same as the plain search, one journey at a time" {
  roads = town(24, each(Lengths.all), 1)
  var fast = store_of("fast", roads), plain = store_of("plain", roads)
  for count in [1, 3, 60] {
    journeys =
      some_ends(roads, count, count).map(((from, to)) => Journey { from, to, trips: u32(to % 5) })
    expect count_sample(edit fast, journeys) == plain_sample(edit plain, journeys)
    expect contents(fast) == contents(plain)
  }
}

test "so does one in any town" (seed: u32, lengths: Lengths) {
  roads = town(10, lengths, seed)
  var fast = store_of("fast", roads), plain = store_of("plain", roads)
  journeys = some_ends(roads, 20, seed).map(((from, to)) => Journey { from, to, trips: 1 })
  expect count_sample(edit fast, journeys) == plain_sample(edit plain, journeys)
  expect contents(fast) == contents(plain)
}

test "counts may reach their limit, and the first journey that fails is the one reported" {
  var pages = new_pool()
  for from in u64(1)..4 { network.set_road(edit pages, from, from + 1, 1) }
  most = Journey { from: 2, to: 3, trips: u32.max_value() }
  expect count_sample(edit pages, [most, Journey { ..most, from: 3, to: 4 }]).crossings == 0

  (too_many, unknown) = (Journey { from: 1, to: 4, trips: 1 }, Journey { from: 1, to: 9, trips: 1 })
  expect sample(edit pages, [unknown, too_many]) fails Refusal.no_junction(9)
  expect sample(edit pages, [too_many, unknown]) fails Refusal.too_many_trips(2, 3)
}

// Taking journeys one at a time is far slower, and shows as changes in the pool.
test "a large sample is counted all at once, though its trips add up to more than a road holds" {
  var pages = new_pool()
  for from in u64(1)..4 { network.set_road(edit pages, from, from + 1, 1) }
  before = contents(pages)
  busy = Journey { from: 1, to: 2, trips: 3_000_000_000 }
  expect sample(edit pages, [busy, Journey { ..busy, from: 3, to: 4 }]).0.trips == 6_000_000_000
  expect contents(pages) == before
}

test "with any trips, large samples are counted or refused at once, just as the plain form would" (
  seed: u32,
  lengths: Lengths,
) {
  roads = town(6, lengths, seed)
  var fast = store_of("fast", roads), plain = store_of("plain", roads), rng = random.new(seed)
  for _ in 0..4 {
    most_trips = [10, 1 << 28, 1 << 30, 1 << 32][rng.below(4)]
    var journeys = some_ends(roads, 12, rng.below(1000))
      .map(((from, to)) => Journey { from, to, trips: u32(rng.below(most_trips)) })

    // No town has a junction 1.
    if edit journeys.get(rng.below(60)) is some(journey) { journey.to = 1 }

    before = contents(fast)
    expected = plain_sample(edit plain, journeys) catch Refusal(reason) {
      _ = sample(edit fast, journeys) catch Refusal(found) {
        expect found == reason and contents(fast) == before
        return
      }

      panic("a bad sample was counted")
    }

    (tally, counts) = sample(edit fast, journeys)
    expect tally == expected and contents(fast) == before
    apply_rewrite(edit fast, counts)
    expect contents(fast) == contents(plain)
  }
}
