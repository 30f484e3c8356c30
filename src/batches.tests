// Tries faults on a commit of several batches. A map that large would take too long to simulate, so
// these tests run a small program of their own on the real page file.
import crc
import io
import server/scenarios { check_all_or_nothing, check_concurrent, run_command }
import ./junctions { PageNumber }
import ./page_file
import ./page_images

const page_size = 65_536
const old_page_count = 10

// Three batches. There are gaps, a run that goes on into the next batch, and pages past the end.
const changed: List<PageNumber> = [1, 2, 4, 5, 6, 8, 9, 10, 11]

// Page 1 starts with the count of pages. The rest differs in every disk sector from the old page.
fn payload_of(number: PageNumber, page_count: u8) -> List<u8> {
  var payload = List.filled(page_size - 8, u8(number) + 16 * page_count)
  payload[0] = page_count
  payload
}

// The label is left out, since its stamp also tells how far a journal has been copied.
fn print_pages() {
  pages = page_file.open("store", :reading)
  for batch in page_images.batches(pages.read(1)[0], page_size) {
    pages.each_payload(batch, (number, payload) => if number > 0 {
      Console.print("{crc.crc32c(0, payload)}")
    })
  }
}

fn run(command: Str) {
  if command == "create" {
    payloads = List.filled_by(old_page_count - 1, at => payload_of(u32(at + 1), old_page_count))
    page_file.create("store", page_size, payloads)
  } else if command == "commit" {
    pages = page_file.open("store", :writing)
    expect page_images.batches(changed.size, pages.page_size).size == 3
    _ = pages.commit(changed, batch => batch.map(number => payload_of(number, 12)))
  } else {
    print_pages()
  }
}

fn tool() -> u8 {
  [command] = Env.args() else return 2
  run(command) catch e { return io.report(3, "{e}") }
  0
}

fn with_pages(scene: fn()) {
  scenarios.run(tool, autostart: false, () => {
    expect run_command("create").exit_code == 0
    scene()
  })
}

test "whatever fails, a commit of several batches is whole or absent" with scenarios {
  set_time_limit(300s)
  with_pages(() => check_all_or_nothing("commit", reads: ["print"]))
}

test "a reader sees all of those batches or none" with scenarios {
  set_time_limit(120s)
  with_pages(() => check_concurrent("commit", "print", reads: ["print"]))
}
