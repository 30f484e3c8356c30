# Roads Packed by Connection

A road network store that keeps well-connected junctions on the same page, so that a route search
fetches few pages. A full page is split where it cuts few roads. Sample routes record how the roads
are used, and `reorganize` then trades junctions between neighboring pages to save page crossings.

## Try it
This builds the program, loads a grid of 30 by 30 junctions, and packs it for east-west traffic.

    stet build -o tmp/roads
    cd tmp
    awk 'BEGIN { for (j = 0; j < 900; j++) {
      if (j % 30 < 29) { print j, j + 1, 100; print j + 1, j, 100 }
      if (j < 870) { print j, j + 30, 100; print j + 30, j, 100 } } }' > grid.txt
    ./roads map create
    ./roads map import grid.txt
    seq 0 30 870 | awk '{ print $1, $1 + 29, 10 }' | ./roads map sample
    ./roads map reorganize

The last command prints:

    trades: 120
    pages of junctions: 49 -> 31
    roads between pages: 972 -> 830
    sample crossings: 3130 -> 500
    weighted crossings: 4102 -> 1330
    saved: 2772

## Commands
Each is `roads STORE COMMAND`, where STORE is a folder. A FILE that's left out is standard input.

| Command | What it does |
|-|-|
| `create [--page-size N]` | Makes an empty store. N is a power of two from 512 to 65536, and 4096 by default |
| `add-road FROM TO LENGTH [--both-ways]` | Adds a one-way road and any new junction, or sets the road's length |
| `remove-road FROM TO [--both-ways]` | Removes a road |
| `remove-junction ID` | Removes a junction and all of its roads |
| `import [FILE]`, `export` | Adds or prints roads, as lines of `FROM TO LENGTH` |
| `show ID` | Prints a junction's page and roads |
| `route FROM TO` | Prints a shortest route, its page crossings and the pages searched |
| `sample [FILE]` | For each line of `FROM TO [TRIPS]`, counts trips along the shortest route |
| `forget [--keep PERCENT]` | Drops those counts, or scales them down, when travel patterns change |
| `reorganize [--dry-run]` | Trades junctions between pages, and prints the crossings saved |
| `stats` | Prints sizes and crossings |
| `check` | Reads the whole store, and reports any damage |

Ids are whole numbers below 2^64, and lengths and trips below 2^32. A road between two pages counts
as 1 weighted crossing, plus 1 for each sampled trip. The exit code is 1 for a refusal, such as no
route, 2 for bad input, and 3 for damage or a failed disk. NOTES.md has the finer rules.

## How it works
A junction is stored with its outgoing roads, and each road names the page of its far end, so a
search only uses the directory (a B+ tree) for its two ends. Divisions are proposed by a
Fiduccia-Mattheyses search (src/cuts.stet) and judged by a recount (src/pairs.stet). It's a
heuristic, so the packing is good but not the best possible. Each command saves its changed pages in
a journal before it overwrites any (src/page_file.stet), and the next command recovers by itself.

A command holds the pages that it uses in memory. On a map of a million junctions and three million
roads (190 MB), none took over 300 MB. An edit took under 10 ms, a long route 0.25 s, the import
14 s and a reorganization 30 s, which removed 65% of the sample's crossings.

## What's proved, checked and tested
**Proved,** about pages in memory:
- A trade is accepted only if it lowers its two pages' weighted crossings and both pages fit. The
  search isn't trusted for this: the proof rests on a recount that's made for every trade.
- A trade or a split keeps every junction of its two pages, with the same roads, lengths and trips.
- A road that led to a junction on those pages still does once it's mended, and the pages' own roads
  are mended.
- Mending another page changes nothing but its roads' page numbers, and keeps its size and crossings.
- The size that's used to decide whether junctions fit is the size that's written.

It's also proved that a commit saves its journal before it overwrites a page, and syncs the pages
before it removes the journal.

**Checked on every call:** both halves of a split fit, a page that's written fits, a page that's read
has the right checksum and number, and a reorganization's saving matches a recount of the whole
store before it's saved.

**Only tested:**
- Finding the pages whose roads need mending, storing a trade, the directory, and reading a page
  back. Generated edits are compared with a plain model.
- That routes are shortest, and are the same after a reorganization.
- That the search finds good divisions.
- That a command is saved whole or not at all, with every road leading to its junction. Simulation
  tries kills, power cuts, disk failures and two commands at once, and a script kills real runs.
