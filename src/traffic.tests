import crc
import random
import system { FakeDisk }
import ./audit
import ./model { Edit, Id, Model, apply_rewrite, contents, count_sample, new_pool }
import ./page_images { Damage }
import ./survey
import ./towns { Lengths, some_ends, store_of, town }

with Fs, Disk, FileInfo, FileControl = FakeDisk.new()

test "the crossings counted along the routes are those that the roads record" (
  edits: List<Edit>,
  wishes: List<(Id, Id, u16)>,
) {
  var pages = new_pool(), expected = Model {}
  for change in edits { expected.apply(edit pages, change) }
  journeys = wishes
    .map(((from, to, trips)) => Journey { from, to, trips })
    .filter(journey => expected.ids.has(journey.from) and expected.ids.has(journey.to))

  tally = count_sample(edit pages, journeys)
  expect tally.trips + tally.trips_without_route == journeys.sum(journey => Int(journey.trips))
  expect survey.of_store(pages).crossings.sampled() == tally.crossings
  expected.expect_same(edit pages)

  forget(edit pages, 0)
  expect survey.of_store(pages).crossings.sampled() == 0
}

fn plain_sample(edit pages: Pool, journeys: [Journey]) -> Tally {
  var tally = Tally {}
  for journey in journeys {
    if dijkstra.shortest(edit pages, journey.from, journey.to) is some(route) {
      add_trips(edit pages, route, journey.trips)
      tally.trips += journey.trips
      tally.crossings += route.crossings() * journey.trips
    } else {
      tally.trips_without_route += journey.trips
    }
  }

  tally
}

test "a sample of any size counts the same as the plain search, one journey at a time" {
  roads = town(24, each(Lengths.all), 1)
  var fast = store_of("fast", roads), plain = store_of("plain", roads)
  for count in [1, 3, 60] {
    journeys =
      some_ends(roads, count, count).map(((from, to)) => Journey { from, to, trips: u32(to % 5) })
    expect count_sample(edit fast, journeys) == plain_sample(edit plain, journeys)
    expect contents(fast) == contents(plain)
  }
}

test "so does one in any town" (seed: u32, lengths: Lengths) {
  roads = town(10, lengths, seed)
  var fast = store_of("fast", roads), plain = store_of("plain", roads)
  journeys = some_ends(roads, 20, seed).map(((from, to)) => Journey { from, to, trips: 1 })
  expect count_sample(edit fast, journeys) == plain_sample(edit plain, journeys)
  expect contents(fast) == contents(plain)
}

test "counts may reach their limit, and the first journey that fails is the one reported" {
  var pages = new_pool()
  for from in u64(1)..4 { network.set_road(edit pages, from, from + 1, 1) }
  most = Journey { from: 2, to: 3, trips: u32.max_value() }
  expect count_sample(edit pages, [most, Journey { ..most, from: 3, to: 4 }]).crossings == 0

  (too_many, unknown) = (Journey { from: 1, to: 4, trips: 1 }, Journey { from: 1, to: 9, trips: 1 })
  expect sample(edit pages, [unknown, too_many]) fails Refusal.no_junction(9)
  expect sample(edit pages, [too_many, unknown]) fails Refusal.too_many_trips(2, 3)
}

// Taking journeys one at a time is far slower, and shows as changes in the pool.
test "a large sample is counted all at once, though its trips add up to more than a road holds" {
  var pages = new_pool()
  for from in u64(1)..4 { network.set_road(edit pages, from, from + 1, 1) }
  before = contents(pages)
  busy = Journey { from: 1, to: 2, trips: 3_000_000_000 }
  expect sample(edit pages, [busy, Journey { ..busy, from: 3, to: 4 }]).0.trips == 6_000_000_000
  expect contents(pages) == before
}

test "with any trips, large samples are counted or refused at once, just as the plain form would" (
  seed: u32,
  lengths: Lengths,
) {
  roads = town(6, lengths, seed)
  var fast = store_of("fast", roads), plain = store_of("plain", roads), rng = random.new(seed)
  for _ in 0..4 {
    most_trips = [10, 1 << 28, 1 << 30, 1 << 32][rng.below(4)]
    var journeys = some_ends(roads, 12, rng.below(1000))
      .map(((from, to)) => Journey { from, to, trips: u32(rng.below(most_trips)) })

    // No town has a junction 1.
    if edit journeys.get(rng.below(60)) is some(journey) { journey.to = 1 }

    before = contents(fast)
    expected = plain_sample(edit plain, journeys) catch Refusal(reason) {
      _ = sample(edit fast, journeys) catch Refusal(found) {
        expect found == reason and contents(fast) == before
        return
      }

      panic("a bad sample was counted")
    }

    (tally, counts) = sample(edit fast, journeys)
    expect tally == expected and contents(fast) == before
    apply_rewrite(edit fast, counts)
    expect contents(fast) == contents(plain)
  }
}

// A page of an unknown kind has the right checksum.
type Flaw = changed_byte(at: u16) | zeroed | misplaced | cut_short | unknown_kind

fn spoil(edit file: List<u8>, page: Int, flaw: Flaw) {
  (start, end) = (512 * page, 512 * (page + 1))
  if end > file.size { return }

  match flaw {
    :changed_byte(at) => file[start + Int(at) % 512] +%= 1
    :zeroed => file[start..end].fill(0)
    :misplaced => file[start..end].copy_from(copy file[..512])
    :cut_short => file.truncate(end - 1)
    :unknown_kind => {
      file[start + 8] = 9
      file.store_le32(start, crc.crc32c(0, file[start + 4..end]))
    }
  }
}

test "a sample that reads the whole map reports any damaged page just as check does" (
  seed: u32,
  first: (u8, Flaw),
  others: List<(u8, Flaw)>,
) {
  roads = town(8, :varied, seed)
  page_count = Int(store_of("store", roads).header.page_count)
  for (choice, flaw) in [first] + others.first_items(2) {
    // A store doesn't open without its first two pages.
    spoil(edit Fs.files["store/pages"], 2 + Int(choice) % (page_count - 2), flaw)
  }

  var pages = pool.open("store", :writing)
  journeys = List.filled(page_count, Journey { from: roads[0].from, to: roads[0].to, trips: 1 })
  audit.check(edit pages) catch Damage(expected) {
    expect sample(edit pages, journeys) fails Damage { detail: expected.detail }
    return
  }

  panic("check missed the damage")
}
