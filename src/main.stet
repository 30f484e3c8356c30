// roads STORE COMMAND
//
// Reads the command line, runs one command as one transaction, and prints what it returns.
import cli
import io
import system
import ./commands
import ./junctions { JunctionId }
import ./listings
import ./messages { LostOutput }
import ./page_file
import ./page_images { PageSize }
import ./pool { Pool, Rewrite }
import ./release_lines
import ./road_lists { RoadList }
import ./traffic { Percent }

// Keeps a road network in the folder STORE, with well-connected junctions on the same page.
data Options { store: cli.File, command: Command }

type Command =
  | create(Creation)  // make an empty store
  // add a road, or set its length
  | add_road(from: JunctionId, to: JunctionId, length: u32, Directions)
  | remove_road(from: JunctionId, to: JunctionId, Directions)  // remove a road
  | remove_junction(junction: JunctionId)  // remove a junction and its roads
  | import(file: cli.File?)  // add roads from lines of FROM TO LENGTH
  | export  // print every road in that form
  | apply(file: cli.File?, Applying)  // apply the lines of a map release, as one change
  | show(junction: JunctionId)  // print a junction's page and roads
  | route(from: JunctionId, to: JunctionId)  // find a shortest route
  | sample(file: cli.File?)  // count the routes for lines of FROM TO [TRIPS]
  | forget(Forgetting)  // drop or scale down the counts of sample routes
  | reorganize(Reorganizing)  // trade junctions between pages to save crossings
  | shrink  // give back the space of emptied pages
  | stats  // print sizes and page crossings
  | check  // read the whole store, and report any damage

data Creation {
  page_size: PageSize = 4096,  // bytes in a page
}

data Directions {
  both_ways: Bool,  // do the same for the road back
}

data Applying {
  dry_run: Bool,  // only print what it would change
}

data Forgetting {
  keep: Percent = 0,  // the percentage of each count to keep
}

data Reorganizing {
  dry_run: Bool,  // only print what it would save
}

Options is cli.Cli { store as "STORE", command as "COMMAND" }

// No command changes a store but through its journal.
claim never uses files except [
  files.read,
  page_file.create,
  page_file.open,
  page_file.PageFile.commit,
]

fn run(store: Path, command: Command) -> Text {
  // A command's change is one commit, which is what makes it whole or absent.
  claim page_file.PageFile.commit.calls.size <= 1

  // No other command asks for a smaller file.
  claim if command is not :shrink { Pool.cut_to never called }

  match command {
    :create(creation) => {
      pool.create(store, creation.page_size)
      ""
    }
    :add_road(from, to, length, directions) => change(store, (edit pages) => {
      commands.add_road(edit pages, from, to, length, directions.both_ways)
    })
    :remove_road(from, to, directions) => change(store, (edit pages) => {
      commands.remove_road(edit pages, from, to, directions.both_ways)
    })
    :remove_junction(id) => change(store, (edit pages) => commands.remove_junction(edit pages, id))
    :import(file) => {
      var roads = road_lists.read(file?.path())
      change(
        store,
        (edit pages) => commands.import_roads(edit pages, replace(edit roads, RoadList {})),
      )
    }
    :export => inspect(store, (edit pages) => commands.export_roads(pages))
    :apply(file, how) => {
      lines = release_lines.read(file?.path())
      change(store, (edit pages) => commands.apply(edit pages, lines), dry_run: how.dry_run)
    }
    :show(id) => inspect(store, (edit pages) => commands.show(edit pages, id))
    :route(from, to) => inspect(store, (edit pages) => commands.route(edit pages, from, to))
    :sample(file) => {
      journeys = listings.read_journeys(file?.path())
      change(store, (edit pages) => commands.sample(edit pages, journeys))
    }
    :forget(forgetting) =>
      change(store, (edit pages) => commands.forget(edit pages, forgetting.keep))
    :reorganize(how) =>
      change(store, (edit pages) => commands.reorganize(edit pages), dry_run: how.dry_run)
    :shrink => change(store, (edit pages) => commands.shrink(edit pages))
    :stats => inspect(store, (edit pages) => commands.stats(pages))
    :check => inspect(store, (edit pages) => commands.check(edit pages))
  }
}

// Saves what `work` changes in the pool, and the rewrite that it returns, unless it fails.
fn change<R: Rewrite + Owned, E>(
  store: Path,
  work: fn(edit Pool) -> (Text, R) fails E,
  dry_run: Bool = false,
) -> Text {
  claim if dry_run { page_file.PageFile.commit never called }

  if dry_run {
    return inspect(store, (edit pages) => work(edit pages).0) + "dry run: nothing changed\n"
  }

  var pages = pool.open(store, :writing)
  (output, rewrite) = work(edit pages)
  messages.warn_if_left_in_journal(pages.commit(rewrite))
  output
}

// Drops anything that `work` changes.
fn inspect<E>(store: Path, work: fn(edit Pool) -> Text fails E) -> Text {
  var pages = pool.open(store, :reading)
  work(edit pages)
}

// A name such as `map/.` can't be used as it is. Its file of pages would be `map/./pages`, and a
// Path that's built up to contain `/./` is invalid, since Paths reserve that for their own use. But
// a Path that's made from a Setting has each `/./` turned into `/`. So this adds a slash while the
// name is still a Setting, which gives `map/`.
fn folder_path(folder: cli.File) -> Path {
  if not folder.text().ends_with("/.") { return folder.path() }

  with_slash: system.Setting = "{folder.setting()}/"
  "{with_slash}"
}

fn main() -> u8 {
  options = cli.read<Options>("roads") catch e { return cli.report(e) }
  messages.report_failure(options.store.text(), () => {
    output = run(folder_path(options.store), options.command)

    // The store is unlocked by now, so a slow reader of the output holds nobody up.
    io.with_stdout(add => add(output)) catch cause { fail LostOutput { cause } }
  })
}
