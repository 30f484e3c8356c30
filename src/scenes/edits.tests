// Scenes that create a store, and that edit, import and export its roads.
import server/scenarios { check_all_or_nothing, write_file }
import /src/main { with_machine }
import ./actions { expect_error, output_of }
import ./stores { state_reads, street, with_busy_store, with_store }

test "roads are added, changed and removed" with scenarios {
  with_store(() => {
    for command in ["add-road 1 2 10 --both-ways", "add-road 1 3 5", "add-road 1 2 7"] {
      expect output_of(command) == ""
    }

    expect output_of("show 1") == """
      junction 1 on page 3
      to 2 on page 3, length 7, trips 0
      to 3 on page 3, length 5, trips 0
      from 2

      """
    expect output_of("remove-road 1 2 --both-ways") == "" and output_of("remove-junction 3") == ""
    expect output_of("show 1") == "junction 1 on page 3\n"
  })
}

test "roads are imported from a file or standard input, and exported in order" with scenarios {
  with_store(() => {
    write_file("in", "# from to length\n10 2 5\r\n\n2 10 6\n10 2 7")
    expect output_of("import in") == "imported 3 roads\n"
    expect output_of("import", "2 2 1\n") == "imported 1 road\n"
    expect output_of("import", "") == "imported 0 roads\n"
    expect output_of("export") == "2 2 1\n2 10 6\n10 2 7\n"
    expect_error("import", 2, "line 2: expected FROM TO LENGTH", input: "5 6 7\n8 9\n")
    expect_error("import missing", 2, "\"missing\": no such file or folder")
  })
}

test "a line may end with CR alone" with scenarios {
  with_store(() => {
    write_file("roads.txt", "# roads\r1 2 5 # High Street\r2 3 7\r\n3 4 1\n1 3 20\r")
    expect output_of("import roads.txt") == "imported 4 roads\n"
    expect_error("import", 2, "line 3: expected FROM TO LENGTH", input: "5 6 1\r\n\r6 7\r8\n")
    expect output_of("export") == "1 2 5\n1 3 20\n2 3 7\n3 4 1\n"
    expect_error("sample", 2, "line 2: expected FROM TO, or FROM TO TRIPS", input: "1 2\r3\r")

    write_file("day.txt", "# Monday\r1 4 10\r4 1 2 # against the one-way roads\r2 3")
    expect output_of("sample day.txt") == "trips: 11\npage crossings: 0\ntrips with no route: 2\n"
    expect output_of("route 1 4")
      == "length: 13\njunctions: 1 2 3 4\npage crossings: 0\npages searched: 1\n"
    expect output_of("import", "# roads\r1 2 5\r2 3 7\r") == "imported 2 roads\n"
  })
}

test "a refused command changes nothing" with scenarios {
  with_store(() => {
    _ = output_of("add-road 1 2 10")
    expect_error("create", 1, "map already holds a store")
    expect_error("show 3", 1, "there is no junction 3")
    expect_error("remove-junction 3", 1, "there is no junction 3")
    expect_error("remove-road 1 2 --both-ways", 1, "there is no road from 2 to 1")

    for to in 3..=25 { _ = output_of("add-road 1 {to} 1") }
    expect_error("add-road 1 99 1", 1, "junction 1 would have more roads than fit on a page")
  })
}

test "whatever fails, a new store is whole or absent" with scenarios {
  set_time_limit(120s)
  with_machine(() => check_all_or_nothing("map create", reads: ["map stats"]))
}

test "whatever fails, a store's first import is whole or absent" with scenarios {
  set_time_limit(120s)
  with_store(() => {
    write_file("street", street(0, 23))
    check_all_or_nothing("map import street", reads: state_reads)
  })
}

test "whatever fails, an import that splits pages is whole or absent" with scenarios {
  set_time_limit(120s)
  with_busy_store(() => check_all_or_nothing("map import branch", reads: state_reads))
}

test "whatever fails, a junction is removed with all of its roads or none" with scenarios {
  set_time_limit(120s)
  with_busy_store(() => check_all_or_nothing("map remove-junction 5", reads: state_reads))
}
