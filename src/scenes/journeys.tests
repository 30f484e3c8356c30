// Scenes of `route`, `sample` and `forget`.
import server/scenarios { check_all_or_nothing }
import ./actions { expect_error, output_of }
import ./stores { import_street, state_reads, with_busy_store, with_store }

test "a route follows one-way roads" with scenarios {
  with_store(() => {
    for road in ["1 2 10", "2 3 0", "1 3 11"] { _ = output_of("add-road {road}") }
    expect output_of("route 1 3")
      == "length: 10\njunctions: 1 2 3\npage crossings: 0\npages searched: 1\n"
    expect output_of("route 2 2").starts_with("length: 0\njunctions: 2\n")
    expect_error("route 3 1", 1, "there is no route from 3 to 1")
    expect_error("route 1 4", 1, "there is no junction 4")
  })
}

test "sample routes add to the weight of crossings, until they're forgotten" with scenarios {
  with_store(() => {
    expect output_of("stats").contains("pages of junctions: 0, of 512 bytes, 0% full\n")
    import_street()
    expect output_of("sample", "0 19 8\n0 1\n19 0 3\n0 19\n")
      == "trips: 10\npage crossings: 9\ntrips with no route: 3\n"
    expect output_of("stats") == """
      junctions: 20
      roads: 19
      pages of junctions: 2, of 512 bytes, 77% full
      roads between pages: 1
      sample crossings: 9
      weighted crossings: 10

      """

    _ = output_of("add-road 0 1 5")
    expect output_of("show 0").contains("length 5, trips 10\n")
    expect output_of("forget --keep 50") == "" and output_of("show 1").contains("trips 4\n")
    expect output_of("forget") == "" and output_of("stats").contains("weighted crossings: 1\n")
  })
}

test "a bad sample counts nothing" with scenarios {
  with_store(() => {
    import_street()
    expect_error("sample", 1, "there is no junction 20", input: "0 19\n0 20\n")
    expect_error("sample", 2, "line 1: expected FROM TO, or FROM TO TRIPS", input: "0\n")
    too_many = "the road from 1 to 2 can't count so many trips"
    expect_error("sample", 1, too_many, input: "1 2 4294967295\n0 2\n")
  })
}

test "whatever fails, a sample is counted once or not at all" with scenarios {
  set_time_limit(120s)
  with_busy_store(() => check_all_or_nothing("map sample journeys", reads: state_reads))
}
