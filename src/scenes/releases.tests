// Scenes of `apply`.
import server/scenarios { check_all_or_nothing, check_concurrent, write_file }
import /src/layout
import /src/page_images
import /src/main { with_machine }
import ./actions {
  damage_page, expect_error, expect_release, output_of, pages_after, release_report, saved,
}
import ./stores { state_reads, with_busy_store, with_grid, with_store }

fn expect_release_error(lines: Str, exit_code: Int, message: Str) {
  for command in ["apply --dry-run", "apply"] { expect_error(command, exit_code, message, lines) }
}

test "a release reports how the map differs, and not what its lines did" with scenarios {
  with_store(() => {
    expect_release("", [0, 0, 0, 0, 0])
    expect_release("add-road 1 2 5\nadd-road 2 2 1\nadd-road 3 4 1\nremove-road 3 4", [
      4, 0, 2, 0, 0,
    ])
    expect output_of("show 4") == "junction 4 on page 3\n"
    expect_release("remove-junction 2\nadd-road 1 2 6\nremove-junction 3", [0, 1, 0, 1, 1])
    expect output_of("export") == "1 2 6\n"

    before = saved("pages")
    expect_release("add-road 1 9 1\nadd-road 1 2 7\nremove-junction 9\nadd-road 1 2 6", [
      0, 0, 0, 0, 0,
    ])
    expect saved("pages") == before

    additions = List.filled_by(1000, at => "add-road {at + 10} {at + 11} 1\n")
    expect_release(additions.join(""), [1001, 0, 1000, 0, 0])
  })
}

test "a release stops at its first malformed line, or else its first refused one" with scenarios {
  with_store(() => {
    lines = "add-road 1 2 5\n\nremove-road 2 1\nremove-junction 3\n"
    expect_release_error(lines, 1, "line 3: there is no road from 2 to 1")
    expect_release_error(lines + "remove-road 1\nx", 2, "line 5: expected remove-road FROM TO")
    expect_release_error("remove-road 1 2", 1, "line 1: there is no junction 1")
    expect_error("apply missing", 2, "\"missing\": no such file or folder")
  })
}

test "a divide needs a long enough road between two junctions, and a new id" with scenarios {
  with_store(() => {
    _ = output_of("import", "1 2 10\n3 3 10\n")
    expect_release_error("divide 2 1 9 5", 1, "line 1: there is no road from 2 to 1")
    expect_release_error("divide 3 3 9 5", 1, "line 1: the road from 3 to itself can't be divided")
    expect_release_error("divide 1 2 3 5", 1, "line 1: there is already a junction 3")
    expect_release_error("divide 1 2 9 11", 1, "line 1: the road from 1 to 2 only has length 10")
    expect_release("remove-junction 3\ndivide 1 2 3 10", [0, 0, 2, 2, 0])
    expect output_of("export") == "1 3 10\n3 2 0\n"
  })
}

test "a street of the grid keeps its length and trips when it's divided" with scenarios {
  with_grid(() => {
    _ = output_of("sample", "0 29 10")
    expect_release("divide 14 15 900 40", [1, 0, 4, 2, 0])
    expect output_of("route 0 29").starts_with("length: 2900\n")
    expect output_of("show 900").contains("length 60, trips 10\n")
  })
}

test "a join needs a junction along a street, and room for its road" with scenarios {
  with_store(() => {
    words = "add-road, remove-road, remove-junction, divide or join"
    expect_release_error("join 7\nclose 1 2\n", 2, "line 2: expected {words}")
    expect_release_error("join 7\n", 1, "line 1: there is no junction 7")

    _ = output_of("import", "1 2 4294967290\n2 3 5\n1 3 1\n")
    expect_release_error("join 1", 1, "line 1: junction 1 doesn't just lie along a street")
    expect_release_error("join 2", 1, "line 1: there is already a road from 1 to 3")
    expect_release("remove-road 1 3\nadd-road 3 1 1", [0, 0, 1, 1, 0])
    too_long = "line 2: the road from 1 to 3 would be too long"
    expect_release_error("add-road 2 3 6\njoin 2", 1, too_long)
    expect_release("join 2", [0, 1, 1, 2, 0])
    expect output_of("export") == "1 3 4294967295\n3 1 1\n"
  })
}

test "releases open, close, divide and join roads" with scenarios {
  with_machine(() => {
    expect output_of("create") == ""
    roads = ["1 2 100", "2 1 105", "2 3 50", "3 4 20", "4 5 7", "7 8 1", "7 8 40"]
    expect_release(roads.map(road => "add-road {road}\n").join(""), [7, 0, 6, 0, 0])
    expect output_of("sample", "1 4 10\n2 1 3\n2 3 5\n")
      == "trips: 18\npage crossings: 0\ntrips with no route: 0\n"

    dead_end = "remove-road 4 5\r\n# 4 is now a dead end\rdivide 1 2 9 30\njoin 4\n"
    expect_release_error(dead_end, 1, "line 4: junction 4 doesn't just lie along a street")
    trial = "divide 2 1 9 105\njoin 9\nremove-road 1 2\nadd-road 1 2 90\nremove-road 7 8\n"
    expect output_of("apply --dry-run", trial)
      == release_report([0, 0, 0, 1, 1]) + "dry run: nothing changed\n"

    write_file(
      "release.txt",
      "divide 1 2 9 30 # a new estate\nadd-road 9 6 8\n\njoin 3\nremove-junction 5\nadd-road 7 8 45\n",
    )
    expect output_of("apply release.txt") == release_report([2, 2, 6, 5, 1])
    expect output_of("show 1")
      == "junction 1 on page 3\nto 9 on page 3, length 30, trips 10\nfrom 9\n"
    expect output_of("export") == "1 9 30\n2 4 70\n2 9 74\n7 8 45\n9 1 31\n9 2 70\n9 6 8\n"
    expect output_of("show 2").contains("to 4 on page 3, length 70, trips 10\n")
    expect output_of("show 2").contains("to 9 on page 3, length 74, trips 3\n")
    expect output_of("show 9").contains("to 1 on page 3, length 31, trips 3\n")
  })
}

test "only a release's finished map has to fit its pages" with scenarios {
  with_store(() => {
    for hub in [50, 0] {
      spokes = List.filled_by(17, at => "{hub} {at + 1} 1\n{at + 1} {hub} 1\n")
      _ = output_of("import", spokes.join(""))
    }

    too_many = "junction 0 would have more roads than fit on a page"
    expect_release_error("add-road 0 18 5", 1, too_many)
    expect_release_error("add-road 50 18 5\nadd-road 0 18 5", 1, too_many)
    expect_release_error(
      "add-road 0 18 5\nremove-junction 19",
      1,
      "line 2: there is no junction 19",
    )
    expect_release("add-road 0 18 5\nremove-junction 1", [1, 1, 1, 4, 0])
  })
}

test "a small release reads only the pages around it" with scenarios {
  with_grid(() => {
    near = [0, 1, 2, 3, 30, 31, 32].map(id => output_of("show {id}").lines()[0].text())
    sound = saved("pages")
    var count = 0
    for page in 3..sound.size / 4096 {
      content = layout.decode(page_images.payload_in(sound.chunk(page, 4096)))
      if content is some(:junctions(_)) and not near.any(line => line.ends_with(" page {page}")) {
        damage_page(page, page_size: 4096)
        count += 1
      }
    }

    expect count > 40
    expect output_of("apply", "join 0\ndivide 1 2 900 40") == release_report([1, 1, 6, 6, 0])
  })
}

test "whatever fails, a release that splits pages is whole or absent" with scenarios {
  set_time_limit(120s)
  with_busy_store(() => {
    expect pages_after("apply release").size > saved("pages").size
    check_all_or_nothing("map apply release", reads: state_reads)
  })
}

test "no command sees a part of a release" with scenarios {
  set_time_limit(120s)
  other =
    each("map export", "map sample journeys", "map apply release", "map apply release --dry-run")
  with_busy_store(() => check_concurrent("map apply release", other, reads: state_reads))
}
