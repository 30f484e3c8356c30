# Roads Packed by Connection

A road network store that keeps well-connected junctions on the same page, so that a route search
fetches few pages. A full page is split where it cuts few roads. Sample routes record how the roads
are used, and `reorganize` then trades junctions between neighboring pages to save page crossings.

## Try it
This builds the program, loads a grid of 30 by 30 junctions, and packs it for east-west traffic.

    stet build -o tmp/roads
    cd tmp
    awk 'BEGIN { for (j = 0; j < 900; j++) {
      if (j % 30 < 29) { print j, j + 1, 100; print j + 1, j, 100 }
      if (j < 870) { print j, j + 30, 100; print j + 30, j, 100 } } }' > grid.txt
    ./roads map create
    ./roads map import grid.txt
    seq 0 30 870 | awk '{ print $1, $1 + 29, 10 }' | ./roads map sample
    ./roads map reorganize

The last command prints:

    trades: 120
    pages of junctions: 49 -> 31
    roads between pages: 972 -> 830
    sample crossings: 3130 -> 500
    weighted crossings: 4102 -> 1330
    saved: 2772

## Commands
Each is `roads STORE COMMAND`, where STORE is a folder. A FILE that's left out is standard input.

| Command | What it does |
|-|-|
| `create [--page-size N]` | Makes an empty store. N is a power of two from 512 to 65536, and 4096 by default |
| `add-road FROM TO LENGTH [--both-ways]` | Adds a one-way road and any new junction, or sets the road's length |
| `remove-road FROM TO [--both-ways]` | Removes a road |
| `remove-junction ID` | Removes a junction and all of its roads |
| `import [FILE]`, `export` | Adds or prints roads, as lines of `FROM TO LENGTH` |
| `show ID` | Prints a junction's page and roads |
| `route FROM TO` | Prints a shortest route, its page crossings and the pages searched |
| `sample [FILE]` | For each line of `FROM TO [TRIPS]`, counts trips along the shortest route |
| `forget [--keep PERCENT]` | Drops those counts, or scales them down, when travel patterns change |
| `reorganize [--dry-run]` | Trades junctions between pages, and prints the crossings saved |
| `stats` | Prints sizes and crossings |
| `check` | Reads the whole store, and reports any damage |

Ids are whole numbers below 2^64, and lengths and trips below 2^32. A road between two pages counts
as 1 weighted crossing, plus 1 for each sampled trip. The exit code is 1 for a refusal, such as no
route, 2 for bad input, and 3 for damage or a failed disk. NOTES.md has the finer rules.

## How it works
A junction is stored with its outgoing roads, and each road names the page of its far end, so a
search follows roads without asking the directory (a B+ tree). Divisions are proposed by a
Fiduccia-Mattheyses search and judged by a recount. It's a heuristic, so the packing is good but not
the best possible. Each command saves its changed pages in a journal before it overwrites any
(src/page_file.stet), and the next command recovers by itself.

The heavy jobs each have a plain form, which defines the answer, and a fast one that gives the same
output and the same pages on any number of cores. These are the modules in src/:

| Job | Plain | Fast |
|-|-|-|
| Find a division | cuts | lanes, in vectors |
| Find a route | dijkstra | routes, searches and crews, a page at a time |
| Count a large sample | traffic, one journey at a time | counts and landmarks, by A* |
| Reorganize | pairs, plain_reorganization.tests | reorganization, trades and moves |
| Import into a new store | network, plain_loading.tests | road_lists, walks and first_import |

## Speed
`slow/national.py FOLDER PROGRAM...` times a map of a million junctions and 2.8 million roads
(180 MB), and checks that the programs agree. On four cores:

| | Time | Peak memory |
|-|-|-|
| `import` | 0.7 s | 130 MB |
| `sample` of 2,000 journeys, a tenth of them long | 0.45 s | 135 MB |
| `reorganize`, which removes 58% of the sample's crossings | 0.75 s | 100 MB |
| A short `route`, and a long one | 1.5 ms, 30 ms | under 20 MB |
| An edit | 1.3 ms | under 20 MB |

Some inputs miss the fast forms. An import into a store that has been used is about ten times slower.
A reorganization is far slower with pages of 64 KB or with millions of trips on a road, and so is a
route through a large patch of roads of length 0.

## What's proved, checked and tested
**Proved,** about pages in memory:
- A trade is accepted only if it lowers the weight of the roads between its two pages and both pages
  fit, by the lists of roads and sizes that it's given. The search isn't trusted for this: the proof
  rests on a recount that's made for every trade. Making those lists, and moving the junctions as
  accepted, is only tested.
- A split by an edit, or by an import into a store that has been used, keeps every junction with the
  same roads, lengths and trips. A road that led to one of them still does once it's mended, and the
  two pages' own roads are mended.
- Mending another page after such a split changes nothing but its roads' page numbers, and keeps its
  size and crossings.
- For the pages that those commands write, the size that's used to decide whether junctions fit is
  the size that's written.

The plain form of a trade is proved to save crossings, fit, keep the map and mend its roads, but
`reorganize` doesn't run it.

It's also proved that a commit saves its journal before it overwrites a page, and syncs the pages
before it removes the journal.

**Checked on every call:** both halves of a split fit, a page that's written fits, and a page that's
read has the right checksum and number. Before a reorganization is saved, its saving matches a
recount of the whole map, and each junction is on just one page.

**Only tested:**
- That a reorganization and a store's first import keep the map, and leave every road leading to its
  junction. Their pages are compared byte for byte with the plain forms', as a sample's are.
- Finding the pages whose roads need mending, the directory, and reading a page back. Generated
  edits are compared with a plain model.
- That routes are shortest, are the ones that the plain search picks, and are the same after a
  reorganization.
- That the search finds good divisions.
- That a command is saved whole or not at all, with every road leading to its junction. Simulation
  tries kills, power cuts, disk failures and two commands at once, and a script kills real runs.
