// The stores that scenes start from, and the lines that build them.
import server/scenarios { write_file }
import /src/main { with_machine }
import ./actions { output_of }

// Lines to import, for a street through the junctions from `first` to `last`.
pub fn street(first: Int, last: Int, both_ways: Bool = false) -> Text {
  var lines = ""
  for id in first..last {
    lines.add("{id} {id + 1} 1\n")
    if both_ways { lines.add("{id + 1} {id} 1\n") }
  }

  lines
}

// A one-way street from 0 to 19, which takes two pages.
pub fn import_street() { _ = output_of("import", street(0, 19)) }

// An empty store, `map`, whose pages are small.
pub fn with_store(scene: fn()) {
  with_machine(() => {
    expect output_of("create --page-size 512") == ""
    scene()
  })
}

// README's grid of 30 by 30 junctions.
pub fn with_grid(scene: fn()) {
  var lines = ""
  for j in 0..900 {
    if j % 30 < 29 { lines.add("{j} {j + 1} 100\n{j + 1} {j} 100\n") }
    if j < 870 { lines.add("{j} {j + 30} 100\n{j + 30} {j} 100\n") }
  }

  with_machine(() => {
    expect output_of("create") == "" and output_of("import", lines) == "imported 3,480 roads\n"
    scene()
  })
}

// A street over four pages with some busy roads, so that a reorganization has junctions to move,
// and roads on other pages to mend.
pub fn with_busy_store(scene: fn()) {
  with_store(() => {
    _ = output_of("import", street(0, 23, both_ways: true))
    _ = output_of("sample", "3 6 20\n8 12 9\n")
    expect not output_of("reorganize --dry-run").contains("saved: 0\n")
    write_file("branch", "5 30 1\n30 31 1\n31 32 1\n32 33 1\n33 34 1\n34 35 1\n35 36 1\n36 20 1\n")
    write_file("journeys", "0 23\n")
    divides = List.filled_by(6, at => "divide {if at == 0 { 4 } else { 39 + at }} 5 {40 + at} 0\n")
    write_file(
      "release",
      divides.join("") + "join 11\nremove-road 21 20\nadd-road 0 2 1\nremove-junction 1\n",
    )
    scene()
  })
}

// Commands whose answers tell a store's states apart. `check` follows every road to its page, and
// `route` has to find its way along them.
pub const state_reads: List<Text> = ["map check", "map export", "map stats", "map route 0 23"]
